import cli
import io
import ./garden { Garden, Length }
import ./nursery
import ./plan

// Turns the plan of a hedge maze into a short inscription, and back.
type Command =
  | grow(width: Length, height: Length, Grow)  // print the plan of a random maze

data Grow {
  seed: Int?,  // the same seed grows the same maze
}

Command is cli.Cli
Grow is cli.Cli

// Returns what the command prints.
fn run(command: Command) -> Text {
  match command {
    :grow(width, height, options) => {
      garden = Garden.sized(width, height)
        else fail cli.invalid("gatepost", "the garden has too many posts to number")
      plan.write(nursery.grow(garden, options.seed else Random.below(Int.max_value())))
    }
  }
}

fn main() -> u8 {
  io.write_stdout(run(cli.read<Command>("gatepost"))) catch e {
    return match e {
      cli.Error(usage) => cli.report(usage)
      io.Error(reason) => io.report(2, "gatepost: {reason}")
    }
  }

  0
}
