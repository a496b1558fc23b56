// Tells a face that's really sunlit somewhere from one whose cells only pass for it by chance.
//
// Three bundles are enough to make a cell sunlit, and even on a dim face, some cell will get three.
import random
import ./pool { Face, Pool }
import ./probe { Probe, Target }
import ./space { golden_turn }
import ./sunlit { Peak }

// A probe is sure to tell this share of the deck's light from both 2.5% and 5%.
const real_share = 0.03

// No dim face has a cell with this share and this many bundles.
const sure_share = 0.25
const sure_bundles = 12.0

const least_landings = 1024
const spread_places = 128

// A face isn't judged dim by fewer places than this.
const least_probed = 32

// An even selection of the bundles that landed on a face: all of them, or `least_landings` or more.
pub type Selection { pub readonly landings: List<Target> = [], stride: Int = 1, to_skip: Int = 0 }

pub fn Selection.new() -> Selection { Selection {} }

pub fn Selection.offer(edit self, landing: Target) {
  if @to_skip > 0 {
    @to_skip -= 1
    return
  }

  if @landings.size == 2 * least_landings {
    @landings = List.filled_by(least_landings, at => @landings[2 * at])
    @stride *= 2
  }

  @landings.push(landing)
  @to_skip = @stride - 1
}

// Says whether a face's brightest cell may be sunlit by chance.
pub fn is_doubtful(peak: Peak) -> Bool {
  sunlit.is_enough(peak.share) and (peak.share < sure_share or peak.bundles < sure_bundles)
}

// Returns places that are spread over a face, since a thin one may have no bundle where it's lit.
pub fn all_over(pool: Pool, face: Face) -> List<Target> {
  List.filled_by(spread_places, at => {
    (across, along) = ((0.5 + F64(at) * golden_turn) % 1.0, (F64(at) + 0.5) / F64(spread_places))
    Target { face, point: pool.point_on(face, across, along), color: :green }
  })
}

// Steep ripples or a low sun can spend the probe early. So the places are tried by lot, in a way
// that favors the shallow ones, which are the brightest and the quickest.
pub fn is_dim(targets: [Target], take probe: Probe) -> Bool {
  var lots = random.new(0)
  turns = targets.map(target => (target.point.z * lots.float(), target))
  for probed, (_, target) in turns.sorted_by(turn => turn.0) {
    if probe.finds(real_share, target) { return false }
    if probe.is_spent() { return probed >= least_probed }
  }

  true
}
