// Draws a game's light frames on every core, and plays only as much of the game as they need.
import ./cabinet { frame_micros }
import ./frame { Film }
import ./lights { Show, calls_between }
import ./referee { Call }
import ./scene { Scene }
import ./session { Session }

// A core draws one film at a time. These are few enough to stay in its cache.
const film_frames = 8

pub type Projector {
  show: Show,
  session: Session,
  calls: List<Call> = [],  // Those that later frames may need.
  next: Int,               // The time of the next frame.
  frames_left: Size,
}

pub fn Projector.new(scene: Scene, first: Int, frames: Size) -> Projector {
  Projector { show: Show(scene), session: Session(scene), next: first, frames_left: frames }
}

pub fn Projector.blank_films(self, count: Size) -> List<Film> { List.filled(count, @show.backdrop) }

// Fills the films with the next frames, as far as they go. Returns false if there were none.
pub fn Projector.draw(edit self, edit films: [Film]) -> Bool {
  frames = min(@frames_left, films.size * film_frames)
  if frames == 0 { return false }

  (first, last) = (@next, @next + (frames - 1) * frame_micros)
  while @session.played_until < last {
    @calls.remove_range(0, @calls.size - calls_between(@calls, first, Int.max_value()).size)
    @session.play_round(call => @calls.push(call))
  }

  calls = calls_between(@calls, first, last)
  films.parallel_each((index, edit film) => {
    before = index * film_frames
    count = (frames - before).clamp(0, film_frames)
    @show.draw(edit film, calls, first + before * frame_micros, count)
  })

  @next += frames * frame_micros
  @frames_left -= frames
  true
}
