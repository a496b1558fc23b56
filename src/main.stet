// The command, which is the only module that touches files.
import cli
import io
import json
import system
import ./scene { Misfit, Scene }

// Follows sunlight through a rippled surface into a pool.
data Options {
  scene: cli.File,  // the pool, the sun and the ripples, as JSON
}

Options is cli.Cli { scene as "SCENE" }

fn complain(exit_code: u8, message: Str) -> u8 {
  io.report(exit_code, "poollight: {system.unquoted_line(message)}")
}

fn main() -> u8 {
  options = cli.read<Options>("poollight") catch e { return cli.report(e) }
  _ = Scene.read(io.read(options.scene.path())) catch e {
    return match e {
      io.Error(reason) => complain(2, "{reason}")
      json.Error(reason) => complain(2, "{reason}")
      Misfit(misfit) => complain(2, "\"{misfit.name}\" {misfit.problem.message}")
    }
  }

  0
}
