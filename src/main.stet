// The command line. It and recording.stet are all that touch the outside world.
import cli
import io
import system
import tasks
import ./cabinet { frame_micros }
import ./calibration { Plan, Refusal }
import ./echoes { Edges }
import ./frame { Film }
import ./game
import ./lights { Show }
import ./live { Live }
import ./locate { Locator }
import ./projector { Projector, project_live }
import ./recording { Recording, WrongLine, max_gap_rows }
import ./referee
import ./report
import ./scene { Draft, Mistake, Purpose, Scene, max_milliseconds }
import ./session { Session }
import ./survey
import ./vibration { Force }

// Every verdict that scores has passed the referee, who takes none that's late or reuses an onset.
claim never uses game.Game.judge except [referee.Referee.judge]

// Simulates a ball-toss wall that locates each hit by listening at its corners.
type Command =
  | play(scene: cli.File, Source)          // play a game, and print the scores
  | watch(scene: cli.File, Span, Source)   // show the light frames in the terminal
  | lights(scene: cli.File, Span, Source)  // write the light frames, as PPM pictures in a row
  | calibrate(scene: cli.File, Tapped)     // measure a real wall's speed, echo and noise
  | map(scene: cli.File, MapOptions)       // map how accurately the cabinet locates hits
  | samples(scene: cli.File, Span)         // print the sensors' samples as CSV

data Source {
  recording: cli.FileOrDash?,  // hear these samples instead of the simulated wall
}

data Tapped {
  recording: cli.FileOrDash,  // 5 ms of stillness, and then a tap at each of the scene's throws
}

type Millisecond = Int where 0 <= it <= max_milliseconds

data Span {
  from: Millisecond = 0,  // where to start
  to: Millisecond?,       // where to stop, if not at the end of the game
} where from <= (to else from), "--from is after --to"

type Throws = Int where it >= 1

data MapOptions {
  force: Force = 30,    // how hard to throw
  throws: Throws = 32,  // how many balls to throw at each square
}

Command is cli.Cli
MapOptions is cli.Cli
Source is cli.Cli { recording as "--recording FILE" }
Tapped is cli.Cli { recording as "--recording FILE" }
Span is cli.Cli { from as "--from MS", to as "--to MS" }

fn Span.end(self, loaded: Scene) -> Int { @to else (session.length(loaded) / 1000) }

fn Span.first_frame(self) -> Int { (@from * 1000).round_up(frame_micros) }

// The time of the first light frame in the span, and how many there are.
fn Span.frames(self, loaded: Scene) -> (Int, Size) {
  first = @first_frame()
  (first, max(@end(loaded) * 1000 - first, 0).ceil_div(frame_micros))
}

fn read_draft(file: cli.File, purpose: Purpose) -> Draft {
  var draft = Draft(purpose)
  io.reader(file.path()).each_line(line => {
    draft.add_line(line.utf8() else fail io.error(file.path(), :not_utf8))
  })

  draft
}

fn load(file: cli.File, purpose: Purpose = :simulation) -> Scene {
  read_draft(file, purpose).finish()
}

fn play(loaded: Scene) {
  var played = Session(loaded)
  io.with_stdout(write => report.scores(loaded, write, announce => {
    while not played.is_over() { played.play_round(announce) }
  }))
}

// Buffered output is flushed before each read, so no call waits for more samples.
fn play_recording(loaded: Scene, file: cli.FileOrDash) {
  var recording = Recording(io.reader_or_stdin(file.path()), max_gap_rows)
  (locator, edges) = (Locator(loaded.cabinet), Edges(loaded.cabinet))
  var live = Live(loaded, locator, edges)
  io.with_stdout(write => {
    report.scores(loaded, write, announce => {
      while recording.next() is some(batch) { live.hear(batch, announce) }
    })

    report.losses(recording.losses, write)
  })
}

fn write_films(films: [Film]) {
  io.with_stdout(write => {
    for film in films { write(film.ppm()) }
  })
}

fn write_frame(film: Film) -> Bool {
  io.with_stdout(write => write(film.ppm()))
  true
}

fn write_lights(loaded: Scene, span: Span) {
  (first, count) = span.frames(loaded)
  var projector = Projector(loaded, first, count), films = projector.blank_films(8)

  // Writing while the next films are drawn costs a handover, which only pays if writing is slow.
  var drawing = 0s, writing = 0s
  while writing <= drawing {
    start = Clock.monotonic()
    if not projector.draw(edit films) { return }
    drawn = Clock.monotonic()
    write_films(films)
    (drawing, writing) = (drawing + (drawn - start), writing + (Clock.monotonic() - drawn))
  }

  half = films.split_off(films.size / 2)
  var halves: List<List<Film>> = [films, half]
  _ = halves.pipeline(
    Int.max_value(),
    (_, edit next) => projector.draw(edit next),
    (_, edit ready) => write_films(ready),
  )
}

// The terminal, which keeps time from its first frame.
type Screen { next_due: MonotonicTime? = none }

// Waits for the frame's turn, and draws it over the last. Returns false if the wait was cut short.
fn Screen.display(edit self, film: Film) -> Bool {
  due = @next_due else Clock.monotonic()
  if tasks.sleep(max(due - Clock.monotonic(), 0s)) is not :woke { return false }
  text = if @next_due is none { film.ansi() } else { film.ansi_rewind() + film.ansi() }
  io.with_stdout(write => write(text))
  @next_due = due + 1us * frame_micros
  true
}

fn watch(loaded: Scene, span: Span) {
  (calls, show, (first, count)) = (session.play(loaded), Show(loaded), span.frames(loaded))
  var film = copy show.backdrop, screen = Screen {}
  for index in 0..count {
    show.draw(edit film, calls, first + index * frame_micros, frames: 1)
    if not screen.display(film) { return }
  }
}

fn project_recording<E>(
  file: cli.File,
  heard: cli.FileOrDash,
  span: Span,
  display: fn(Film) -> Bool fails E,
) {
  (loaded, end) = (load(file, :recording), span.to.map(to => to * 1000))
  var recording = Recording(io.reader_or_stdin(heard.path()), max_gap_rows, stop: end)
  project_live(loaded, edit recording, span.first_frame(), end, display)
}

fn calibrate(file: cli.File, heard: cli.FileOrDash) {
  plan = Plan(read_draft(file, :calibration))
  var recording = Recording(io.reader_or_stdin(heard.path()), max_gap: 0)
  settings = plan.calibrate(() => recording.next())
  io.with_stdout(write => write(settings.lines()))
}

fn write_map(loaded: Scene, options: MapOptions) {
  measured = survey.measure(loaded.cabinet, loaded.acoustics, options.force, options.throws)
  io.with_stdout(write => write(report.accuracy(measured)))
}

fn run(command: Command) {
  match command {
    :play(file, Source { recording: none }) => play(load(file))
    :play(file, Source { recording: some(heard) }) => play_recording(load(file, :recording), heard)
    :watch(file, span, Source { recording: none }) => watch(load(file), span)
    :watch(file, span, Source { recording: some(heard) }) => {
      var screen = Screen {}
      project_recording(file, heard, span, film => screen.display(film))
    }
    :lights(file, span, Source { recording: none }) => write_lights(load(file), span)
    :lights(file, span, Source { recording: some(heard) }) =>
      project_recording(file, heard, span, write_frame)
    :calibrate(file, tapped) => calibrate(file, tapped.recording)
    :map(file, options) => write_map(load(file), options)
    :samples(file, span) => {
      loaded = load(file)
      io.with_stdout(write => report.samples(loaded, span.from, span.end(loaded), write))
    }
  }
}

fn main() -> u8 {
  command = cli.read<Command>("tosswall") catch e { return cli.report(e) }
  run(command) catch failure {
    return match failure {
      Mistake(mistake) => io.report(1, "tosswall: {system.unquoted_line(mistake.text())}")
      WrongLine(wrong) => io.report(1, "tosswall: {system.unquoted_line(wrong.text())}")
      Refusal(refusal) => io.report(1, "tosswall: {system.unquoted_line(refusal.text())}")
      io.Error(error) => io.report(2, "tosswall: {error}")
    }
  }

  0
}
