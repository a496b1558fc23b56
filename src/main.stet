// The command, which is the only module that touches files.
import cli
import io
import json
import parallel
import system
import ./account { Account }
import ./contrast
import ./report
import ./scene { Misfit, Scene }
import ./study { Study }

// Follows sunlight through a rippled surface into a pool.
data Options {
  scene: cli.File,  // the pool, the sun and the ripples, as JSON
}

Options is cli.Cli { scene as "SCENE" }

// This many frames are traced side by side, and so are held in memory together.
const frames_at_once = 4

fn trace_loop(study: Study) -> Account {
  frames = study.water.frames
  var account = Account(study.pool)
  for first in 0..frames by frames_at_once {
    batch = parallel.filled_by(min(frames_at_once, frames - first), at => study.expose(first + at))
    for exposure in batch { account.add(exposure, study.sunlight.deck_density()) }
  }

  account
}

fn complain(exit_code: u8, message: Str) -> u8 {
  io.report(exit_code, "poollight: {system.unquoted_line(message)}")
}

fn main() -> u8 {
  options = cli.read<Options>("poollight") catch e { return cli.report(e) }
  scene = Scene.read(io.read(options.scene.path())) catch e {
    return match e {
      io.Error(reason) => complain(2, "{reason}")
      json.Error(reason) => complain(2, "{reason}")
      Misfit(misfit) => complain(2, "\"{misfit.name}\" {misfit.problem.message}")
    }
  }

  study = Study.of(scene)
  Console.print(report.text(study, trace_loop(study), contrast.measure(study)).trim_end())
  0
}
