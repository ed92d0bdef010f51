import cli
import io
import ./drawing
import ./garden { Garden, Length }
import ./maze
import ./nursery
import ./plan

// Turns the plan of a hedge maze into a short inscription, and back.
// With no FILE, a command reads standard input.
type Command =
  | grow(width: Length, height: Length, Grow)  // print the plan of a random maze
  | draw(file: cli.File?)                      // print a picture of a plan

data Grow {
  seed: Int?,  // the same seed grows the same maze
}

Command is cli.Cli
Grow is cli.Cli

fn read_input(file: cli.File?) -> List<u8> { io.reader_or_stdin(file?.path()).read_all() }

// Returns what the command prints.
fn run(command: Command) -> Text {
  match command {
    :grow(width, height, options) => {
      garden = Garden.sized(width, height)
        else fail cli.invalid("gatepost", "the garden has too many posts to number")
      plan.write(nursery.grow(garden, options.seed else Random.below(Int.max_value())))
    }
    :draw(file) => drawing.draw(plan.read(read_input(file)))
  }
}

fn main() -> u8 {
  io.write_stdout(run(cli.read<Command>("gatepost"))) catch e {
    return match e {
      plan.Misdrawn(reason) => io.report(1, "gatepost: not a plan: {reason}")
      maze.Flaw(reason) => io.report(1, "gatepost: not a maze: {reason}")
      cli.Error(usage) => cli.report(usage)
      io.Error(reason) => io.report(2, "gatepost: {reason}")
    }
  }

  0
}
