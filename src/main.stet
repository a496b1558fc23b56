// The command, which is the only module that touches files.
import cli
import io
import json
import parallel
import system
import ./account { Account }
import ./camera { Camera }
import ./contrast
import ./flipbook
import ./report
import ./scene { Misfit, Scene }
import ./strip
import ./study { Study }
import ./view

// Follows sunlight through a rippled surface, draws the net of light below, and finds the depth
// where it's sharpest.
data Options {
  scene: cli.File,   // the pool, the sun and the ripples, as JSON
  folder: cli.File,  // where to save the pictures
}

Options is cli.Cli { scene as "SCENE", folder as "FOLDER" }

// This many frames are traced side by side, and so are held in memory together.
const frames_at_once = 4

// The numbers all have the same width, so that the names sort in order.
fn view_name(frame: Int, frames: Int) -> Text {
  "view-{frame.zero_pad(max(3, "{frames - 1}".size))}.ppm"
}

fn view_path(folder: Path, frame: Int, frames: Int) -> Path {
  "{folder}/{view_name(frame, frames)}"
}

// Returns none for a name that no loop would give a view.
fn view_number(name: Str) -> Int? {
  digits = try (try name.strip_prefix("view-")).strip_suffix(".ppm")
  if 3 <= digits.size <= 6 { digits.parse_digits(10) } else { none }
}

expect view_name(7, 1000) == "view-007.ppm"
expect view_name(7, 1001) == "view-0007.ppm"

// Saves the pictures, and returns the report.
fn run(study: Study, camera: Camera, folder: Path) -> Text {
  io.make_folders(folder)
  account = save_loop(study, camera, folder)
  remove_stale_views(folder, study.water.frames)
  survey = contrast.measure(study)
  io.save("{folder}/strip.svg", strip.svg(study, survey))
  report.text(study, account, survey)
}

fn save_loop(study: Study, camera: Camera, folder: Path) -> Account {
  spec frames = study.scene.timing.frames

  // The views are saved in order, and each shows the light and the surface of its own frame.
  claim before io.save(path, bytes, _) {
    frame = io.save.calls.size
    frame < frames
      and identical(path, view_path(folder, frame, frames))
      and bytes == view.draw(study, camera, frame, study.expose(frame)).ppm()
  }

  claim if succeeds { io.save.calls.size == frames }

  // So does each page of loop.svg.
  claim before flipbook.page(picture, frame, _) {
    frame == flipbook.page.calls.size
      and identical(picture, view.draw(study, camera, frame, study.expose(frame)))
  }

  claim if succeeds { flipbook.page.calls.size == frames }

  // Each frame's light is added to the account once.
  claim before Account.add(account, exposure, _) {
    identical(exposure, study.expose(account.frames))
  }

  claim if succeeds { result.frames == frames }

  var account = Account(study.pool)
  io.save_with("{folder}/loop.svg", add => {
    add(flipbook.opening(camera.width, camera.height))
    account = save_frames(study, camera, folder, add)
    add(flipbook.closing)
  })

  account
}

// Saves each frame's view, and passes its page of loop.svg to `add`.
fn save_frames(
  study: Study,
  camera: Camera,
  folder: Path,
  add: fn([u8]) fails io.Error,
) -> Account {
  timing = study.scene.timing
  var account = Account(study.pool)
  for first in 0..timing.frames by frames_at_once {
    invariant account.frames == io.save.calls.size == flipbook.page.calls.size == first

    batch = parallel.filled_by(min(frames_at_once, timing.frames - first), at => {
      exposure = study.expose(first + at)
      picture = view.draw(study, camera, first + at, exposure)
      (exposure, picture)
    })

    for at, (exposure, picture) in batch {
      invariant account.frames == io.save.calls.size == flipbook.page.calls.size == first + at

      account.add(exposure, study.sunlight.deck_density())
      io.save(view_path(folder, first + at, timing.frames), picture.ppm())
      add(flipbook.page(picture, first + at, timing))
    }
  }

  account
}

// Views that an earlier, longer loop left behind would put a jump in this one.
fn remove_stale_views(folder: Path, frames: Int) {
  for name in io.list_names(folder) {
    frame = view_number(name) else continue
    if frame >= frames or name != view_name(frame, frames) { io.remove("{folder}/{name}") }
  }
}

fn prepare(file: Path) -> (Study, Camera) {
  study = Study.of(Scene.read(io.read(file)))
  camera = Camera.of(study)
  (study, camera)
}

fn complain(exit_code: u8, message: Str) -> u8 {
  io.report(exit_code, "poollight: {system.unquoted_line(message)}")
}

fn main() -> u8 {
  options = cli.read<Options>("poollight") catch e { return cli.report(e) }
  (study, camera) = prepare(options.scene.path()) catch e {
    return match e {
      io.Error(reason) => complain(2, "{reason}")
      json.Error(reason) => complain(2, "{reason}")
      Misfit(misfit) => complain(2, "\"{misfit.name}\" {misfit.problem.message}")
    }
  }

  io.write_stdout(run(study, camera, options.folder.path())) catch e {
    return complain(1, "the output is incomplete: {e}")
  }

  0
}
