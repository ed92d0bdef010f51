import cli
import io
import ./alphabet
import ./drawing
import ./garden { Garden, Length, size_rule }
import ./gate_names
import ./inscription
import ./maze { Maze }
import ./nursery
import ./pasted
import ./plan
import ./plan_text

// Turns the plan of a hedge maze into a short inscription, and back.
// With no FILE, a command reads standard input.
type Command =
  | grow(width: Length, height: Length, Grow)  // print the plan of a random maze
  | draw(file: cli.File?)                      // print a picture of a plan
  | encode(file: cli.File?)                    // print the inscription for a plan
  | decode(file: cli.File?)                    // print the plan for an inscription

data Grow {
  seed: Int?,                // the same seed grows the same maze
  gates: List<cli.AnyText>,  // gates to open, such as N1,E4, counting cells from the west or north
}

Command is cli.Cli
Grow is cli.Cli { gates as "--gates NAMES" }

fn read_input(file: cli.File?) -> List<u8> {
  pasted.tidy(io.reader_or_stdin(file?.path()).read_all())
}

// The plan's text is freed before any work on the maze begins.
fn read_plan(file: cli.File?) -> Maze { plan.read(read_input(file)) }

fn grow(garden: Garden, options: Grow) -> Maze {
  seed = options.seed else Random.below(Int.max_value())
  if options.gates.is_empty() { return nursery.grow(garden, seed) }

  // The names are read first, so that a wrong one is refused at once.
  gates = gate_names.read(garden, options.gates.map(names => names.text()).join(","))
  nursery.grow(garden, seed).with_gates(gates)
}

// Returns what the command prints.
fn run(command: Command) -> Text {
  match command {
    :grow(width, height, options) => {
      garden = Garden.sized(width, height) else fail cli.invalid("gatepost", size_rule)
      plan.write(grow(garden, options))
    }
    :draw(file) => drawing.draw(read_plan(file))
    :encode(file) => inscription.encode(read_plan(file)) + "\n"
    :decode(file) => plan.write(inscription.decode(read_input(file)))
  }
}

// The library's own message leaves out the limit if a side has too many digits for an Int.
fn with_limit(usage: cli.Error) -> cli.Error {
  if usage.reason != :invalid or usage.name.unquoted() is not "WIDTH" | "HEIGHT" { return usage }
  cli.invalid("gatepost", "{usage.name} must be 1 to {garden.max_cells_shown}")
}

fn main() -> u8 {
  output = run(cli.read<Command>("gatepost")) catch e {
    return match e {
      plan_text.Misdrawn(reason) => io.report(1, "gatepost: not a plan: {reason}")
      maze.Flaw(reason) => io.report(1, "gatepost: not a maze: {reason}")
      alphabet.Illegible(reason) => io.report(1, "gatepost: not an inscription: {reason.message}")
      gate_names.Misnamed(reason) => cli.report(cli.invalid("gatepost", "--gates: {reason}"))
      cli.Error(usage) => cli.report(with_limit(usage))
      io.Error(reason) => io.report(2, "gatepost: {reason}")
    }
  }

  io.with_stdout(add => add(output)) catch e { return io.report(2, "gatepost: {e}") }
  0
}
