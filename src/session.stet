// Wires the simulated wall to the controller, and the controller to the game.
import ./cabinet { frame_micros, row_micros }
import ./controller { Verdict }
import ./game { Game, Outcome }
import ./listener { Listener }
import ./locate { Locator }
import ./scene { Scene }
import ./vibration { Wall }

// How long a session goes on after its last strike.
const afterglow = 1_000_000

const batch_rows = 125  // This many are a whole number of blocks.

// The cabinet's decision about one throw, and the state of the game after it.
pub data Call { made_at: Int, verdict: Verdict, outcome: Outcome, game: Game }

// Passes each verdict to `announce`, with the time at which the controller gave it.
pub fn listen(locator: Locator, take wall: Wall, until: Int, announce: fn(Int, Verdict)) {
  var listener = Listener(locator)
  for first in 0..until.ceil_div(row_micros) by batch_rows {
    for sensor, rows in wall.rows(first, first + batch_rows) { listener.hear(sensor, rows) }
    listener.decide(min((first + batch_rows) * row_micros, until), announce)
  }
}

pub fn length(scene: Scene) -> Int {
  ((scene.strikes.last()?.moment else 0) + afterglow).round_up(frame_micros)
}

pub fn play(scene: Scene) -> List<Call> {
  wall = Wall(scene.cabinet, scene.acoustics, scene.strikes)
  var game = Game(scene.balls), calls = List<Call>()
  listen(Locator(scene.cabinet), wall, length(scene), (made_at, verdict) => {
    outcome = game.judge(scene.targets, verdict)
    calls.push(Call { made_at, verdict, outcome, game })
  })

  calls
}
