// The command, which is the only module that touches files.
import cli
import file_details
import file_trees
import io
import json
import parallel
import system
import ./account { Account }
import ./camera { Camera }
import ./contrast
import ./daylight
import ./flipbook
import ./maps
import ./report
import ./scene { Misfit, Scene, most_frames }
import ./strip
import ./study { Study }
import ./view

// Follows sunlight through a rippled surface, draws the net of light below, and finds the depth
// where it's sharpest.
data Options {
  scene: cli.File,   // the pool, the sun and the ripples, as JSON
  folder: cli.File,  // where to save the pictures
}

Options is cli.Cli { scene as "SCENE", folder as "FOLDER" }

// This many frames are traced side by side, and so are held in memory together.
const frames_at_once = 4

// A loop's numbers all have the same width, so that the names sort in order.
fn digits_for(frames: Int) -> Int { max(3, "{frames - 1}".size) }

fn numbered(frame: Int, digits: Int) -> Text { "view-{frame.zero_pad(digits)}.ppm" }

fn view_name(frame: Int, frames: Int) -> Text { numbered(frame, digits_for(frames)) }

fn view_path(folder: Path, frame: Int, frames: Int) -> Path {
  "{folder}/{view_name(frame, frames)}"
}

fn loop_path(folder: Path) -> Path { "{folder}/loop.svg" }

fn strip_path(folder: Path) -> Path { "{folder}/strip.svg" }

fn hours_path(folder: Path) -> Path { "{folder}/hours.svg" }

expect view_name(7, 1000) == "view-007.ppm"
expect view_name(7, 1001) == "view-0007.ppm"

// Saves the pictures, and returns the report.
fn run(study: Study, camera: Camera, folder: Path) -> Text {
  // The strip and the report are made from the contrasts that were measured.
  claim before strip.svg(_, survey) { identical(survey, contrast.measure(study)) }
  claim if succeeds {
    result.ends_with("\n{report.verdict(contrast.measure(study))}\n")
  }

  // The report's counts are those of the whole loop.
  claim before report.text(_, account, _) { account.frames == study.scene.timing.frames }

  io.make_folders(folder)
  account = save_loop(study, camera, folder)
  remove_stale_views(folder, study.water.frames)
  survey = contrast.measure(study)
  io.save(strip_path(folder), strip.svg(study, survey))
  run_day(study, folder) + report.text(study, account, survey)
}

// Saves the maps, and returns the day's part of the report. With no day, there are neither.
fn run_day(study: Study, folder: Path) -> Text {
  // The maps and the tables are made from the same hours.
  claim before io.save(_, bytes, _) {
    study.scene.day is some((site, hours))
      and bytes == maps.svg(study.pool, daylight.follow(study, site, hours)).bytes
  }

  claim if succeeds and study.scene.day is some((site, hours)) {
    io.save.calls.size == 1
      and result == report.of_day(study.pool, daylight.follow(study, site, hours))
  }

  (place, day) = study.scene.day else {
    io.remove(hours_path(folder))
    return ""
  }

  followed = daylight.follow(study, place, day)
  io.save(hours_path(folder), maps.svg(study.pool, followed))
  report.of_day(study.pool, followed)
}

fn save_loop(study: Study, camera: Camera, folder: Path) -> Account {
  spec frames = study.scene.timing.frames

  // The views are saved in order, and each shows the light and the surface of its own frame.
  claim before io.save(path, bytes, _) {
    frame = io.save.calls.size
    frame < frames
      and identical(path, view_path(folder, frame, frames))
      and bytes == view.draw(study, camera, frame, study.expose(frame)).ppm()
  }

  claim if succeeds { io.save.calls.size == frames }

  // So does each page of loop.svg.
  claim before flipbook.page(picture, frame, _) {
    frame == flipbook.page.calls.size
      and identical(picture, view.draw(study, camera, frame, study.expose(frame)))
  }

  claim if succeeds { flipbook.page.calls.size == frames }

  // Each frame's light is added to the account once.
  claim before Account.add(account, exposure) { identical(exposure, study.expose(account.frames)) }

  claim if succeeds { result.frames == frames }

  var account = Account(study.pool)
  io.save_with(loop_path(folder), add => {
    add(flipbook.opening(camera.width, camera.height))
    account = save_frames(study, camera, folder, add)
    add(flipbook.closing)
  })

  account
}

// Saves each frame's view, and passes its page of loop.svg to `add`.
fn save_frames(
  study: Study,
  camera: Camera,
  folder: Path,
  add: fn([u8]) fails io.Error,
) -> Account {
  timing = study.scene.timing
  var account = Account(study.pool)
  for first in 0..timing.frames by frames_at_once {
    invariant account.frames == io.save.calls.size == flipbook.page.calls.size == first

    batch = parallel.filled_by(min(frames_at_once, timing.frames - first), at => {
      exposure = study.expose(first + at)
      picture = view.draw(study, camera, first + at, exposure)
      (exposure, picture)
    })

    for at, (exposure, picture) in batch {
      invariant account.frames == io.save.calls.size == flipbook.page.calls.size == first + at

      account.add(exposure)
      io.save(view_path(folder, first + at, timing.frames), picture.ppm())
      add(flipbook.page(picture, first + at, timing))
    }
  }

  account
}

// Views that an earlier, longer loop left behind would put a jump in this one.
fn remove_stale_views(folder: Path, frames: Int) {
  for name in stale_views(io.list_names(folder), frames) { io.remove("{folder}/{name}") }
}

// A loop's views count up from 0, so a file that comes after a gap is someone else's. The last view
// is listed first, so that a removal that's cut short leaves no gap.
fn stale_views(names: [Text], frames: Int) -> List<Text> {
  present = Set.of(names)
  var stale = List<Text>()
  for digits in digits_for(1)..=digits_for(most_frames) {
    var frame = if digits == digits_for(frames) { frames } else { 0 }
    while present.has(numbered(frame, digits)) {
      stale.push(numbered(frame, digits))
      frame += 1
    }
  }

  stale.reversed()
}

// Returns each file that a run may replace or remove. A save clears away an unfinished one.
fn at_risk(folder: Path, frames: Int) -> List<Path> {
  // No old view is removed from a folder that can't be listed.
  names = io.list_names(folder) catch io.Error { reason: :missing | :not_folder | :denied, .. } {
    List<Text>()
  }

  var paths: List<Path> = [loop_path(folder), strip_path(folder), hours_path(folder)]
  for frame in 0..frames { paths.push(view_path(folder, frame, frames)) }
  for name in stale_views(names, frames) + names.filter(each => file_trees.is_unfinished(each)) {
    paths.push("{folder}/{name}")
  }

  paths
}

fn leads_to(path: Path, file: Path) -> Bool {
  io.is_same_file(path, file) catch io.Error { reason: :denied, .. } {
    // A save would be denied too, so the file is safe. The limits deny any link out of the folder,
    // and if one has the file's name, it's better to refuse now than to fail half way.
    target = file_details.link_target(path) catch _ { return false }
    target.split('/').last() == io.real_path(file).bytes.split('/').last()
  }
}

fn prepare(file: Path, folder: Path) -> (Study, Camera) {
  described = Scene.read(io.read(file))
  for path in at_risk(folder, described.timing.frames) {
    if leads_to(path, file) { fail Misfit { name: file.display(), problem: :in_the_way } }
  }

  study = Study.of(described)
  camera = Camera.of(study)
  (study, camera)
}

fn complain(exit_code: u8, message: Str) -> u8 {
  io.report(exit_code, "poollight: {system.unquoted_line(message)}")
}

fn main() -> u8 {
  options = cli.read<Options>("poollight") catch e { return cli.report(e) }
  (study, camera) = prepare(options.scene.path(), options.folder.path()) catch e {
    return match e {
      io.Error(reason) => complain(2, "{reason}")
      json.Error(reason) => complain(2, reason.public_message())
      Misfit(misfit) => complain(2, "\"{misfit.name}\" {misfit.problem.message}")
    }
  }

  io.write_stdout(run(study, camera, options.folder.path())) catch e {
    return complain(1, "the output is incomplete: {e}")
  }

  0
}
