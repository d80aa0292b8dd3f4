// The command line, and all that touches the outside world.
import cli
import io
import system
import ./report
import ./scene { Mistake, Scene, max_milliseconds }
import ./session

// Simulates a ball-toss wall that locates each hit by listening at its corners.
type Command =
  | play(scene: cli.File)           // play the scripted throws, and print the scores
  | samples(scene: cli.File, Span)  // print the sensors' samples as CSV

type Millisecond = Int where 0 <= it <= max_milliseconds

data Span {
  from: Millisecond,  // where to start
  to: Millisecond,    // where to stop
} where from <= to, "--from is after --to"

Command is cli.Cli
Span is cli.Cli { from as "--from MS", to as "--to MS" }

fn load(file: cli.File) -> Scene { scene.parse(io.read_text(file.path())) }

fn run(command: Command) {
  match command {
    :play(file) => {
      loaded = load(file)
      io.with_stdout(write => report.scores(loaded, session.play(loaded), write))
    }
    :samples(file, span) => {
      loaded = load(file)
      io.with_stdout(write => report.samples(loaded, span.from, span.to, write))
    }
  }
}

fn main() -> u8 {
  command = cli.read<Command>("tosswall") catch e { return cli.report(e) }
  run(command) catch failure {
    return match failure {
      Mistake(mistake) => io.report(1, "tosswall: {system.unquoted_line(mistake.text())}")
      io.Error(error) => io.report(2, "tosswall: {error}")
    }
  }

  0
}
