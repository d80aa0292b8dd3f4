// Draws a game's light frames, and plays only as much of the game as they need.
import ./cabinet { frame_micros }
import ./echoes { Edges }
import ./frame { Film }
import ./lights { Show, calls_between }
import ./live { Live }
import ./locate { Locator }
import ./recording { Recording }
import ./referee { Call }
import ./scene { Scene }
import ./session { Session }

// A core draws one film at a time. These are few enough to stay in its cache.
const film_frames = 8

// It draws a simulated game on every core.
pub type Projector {
  show: Show,
  session: Session,
  calls: List<Call> = [],  // Those that later frames may need.
  next: Int,               // The time of the next frame.
  frames_left: Size,
}

pub fn Projector.new(scene: Scene, first: Int, frames: Size) -> Projector {
  Projector { show: Show(scene), session: Session(scene), next: first, frames_left: frames }
}

pub fn Projector.blank_films(self, count: Size) -> List<Film> { List.filled(count, @show.backdrop) }

// Fills the films with the next frames, as far as they go. Returns false if there were none.
pub fn Projector.draw(edit self, edit films: [Film]) -> Bool {
  frames = min(@frames_left, films.size * film_frames)
  if frames == 0 { return false }

  (first, last) = (@next, @next + (frames - 1) * frame_micros)
  while @session.played_until < last {
    forget_before(edit @calls, first)
    @session.play_round(call => @calls.push(call))
  }

  calls = calls_between(@calls, first, last)
  films.parallel_each((index, edit film) => {
    before = index * film_frames
    count = (frames - before).clamp(0, film_frames)
    @show.draw(edit film, calls, first + before * frame_micros, count)
  })

  @next += frames * frame_micros
  @frames_left -= frames
  true
}

// Drops the calls that no frame from this time on needs.
fn forget_before(edit calls: List<Call>, time: Int) {
  calls.remove_range(0, calls.size - calls_between(calls, time, Int.max_value()).size)
}

// Draws a recorded game's frames from `first` on, each as soon as the samples have passed it. They
// stop at `end`, or else with the recording, or when `display` returns false.
pub fn project_live<E>(
  scene: Scene,
  edit recording: Recording,
  first: Int,
  end: Int?,
  display: fn(Film) -> Bool fails E,
) {
  (show, locator, edges) = (Show(scene), Locator(scene.cabinet), Edges(scene.cabinet))
  var live = Live(scene, locator, edges)
  var film = copy show.backdrop, calls = List<Call>(), now = first
  loop {
    while live.played_until <= now and recording.next() is some(batch) {
      live.hear(batch, call => {
        calls.push(call)
        forget_before(edit calls, now)
      })
    }

    if now >= (end else live.played_until) { return }
    show.draw(edit film, calls, now, frames: 1)
    if not display(film) { return }
    now += frame_micros
  }
}
