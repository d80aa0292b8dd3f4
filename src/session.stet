// Wires the simulated wall to the controller, and the controller to the game.
import ./cabinet { block_micros, frame_micros, silence }
import ./controller { Controller, Verdict }
import ./game { Game, Outcome }
import ./locate { Locator }
import ./scene { Scene }
import ./vibration { Wall }

// How long a session goes on after its last strike.
const afterglow = 1_000_000

// The cabinet's decision about one throw, and the state of the game after it.
pub data Call { made_at: Int, verdict: Verdict, outcome: Outcome, game: Game }

// Passes each verdict to `announce`, with the time at which the controller gave it.
pub fn listen(locator: Locator, take wall: Wall, until: Int, announce: fn(Int, Verdict)) {
  var controller = Controller(locator), block = silence
  for millisecond in 0..until / block_micros {
    wall.sample(millisecond, edit block)
    controller.hear(block)
    while controller.next_verdict() is some(verdict) { announce(controller.now, verdict) }
  }
}

pub fn length(scene: Scene) -> Int {
  ((scene.strikes.last()?.moment else 0) + afterglow).round_up(frame_micros)
}

pub fn play(scene: Scene) -> List<Call> {
  wall = Wall(scene.cabinet, scene.acoustics, scene.strikes)
  var game = Game(scene.balls), calls = List<Call>()
  listen(Locator(scene.cabinet), wall, length(scene), (made_at, verdict) => {
    outcome = game.judge(scene.targets, verdict)
    calls.push(Call { made_at, verdict, outcome, game })
  })

  calls
}
