// Wires the simulated wall to the controller, and the controller to the game.
import ./cabinet { Cabinet, frame_micros, row_micros }
import ./controller { Verdict }
import ./detector { rows_to_measure }
import ./echoes { Edges }
import ./excerpts { Sampler, Window, headroom, max_rows, reach }
import ./game { Game, Outcome }
import ./listener { Listener }
import ./locate { Locator }
import ./scene { Scene }
import ./vibration { Acoustics, Strike }
import ./waves { Mirrors }

// How long a session goes on after its last strike.
const afterglow = 1_000_000

// The cabinet's decision about one throw, and the state of the game after it.
pub data Call { made_at: Int, verdict: Verdict, outcome: Outcome, game: Game }

// What's worked out once for a cabinet: the controller's tables, and the wall's mirror images.
pub type Setup { locator: Locator, edges: Edges, mirrors: Mirrors, reach: Int }

pub fn Setup.new(cabinet: Cabinet) -> Setup {
  Setup {
    locator: Locator(cabinet),
    edges: Edges(cabinet),
    mirrors: Mirrors(cabinet),
    reach: reach(cabinet),
  }
}

// A wall and its cabinet, with the buffers that one run after another can use.
pub type Rig { setup: read Setup, sampler: Sampler, listener: Listener }

pub fn Rig.new(setup: Setup) -> Rig {
  Rig { setup, sampler: Sampler(setup.mirrors), listener: Listener(setup.locator, setup.edges) }
}

// Starts the clock at 0, and passes each verdict to `announce` with the time at which the
// controller gave it. The strikes are in order of time.
pub fn Rig.run(
  edit self,
  acoustics: Acoustics,
  strikes: [Strike],
  until: Int,
  announce: fn(Int, Verdict),
) {
  @listener.restart()
  is_noisy = headroom(@setup.mirrors.cabinet, acoustics) < 0
  var first: Size = 0, oldest: Size = 0, begun: Size = 0
  loop {
    while oldest < strikes.size
        and strikes[oldest].moment + @setup.reach <= (first - 1) * row_micros {
      oldest += 1
    }

    // Nothing can be heard before the next strike.
    if not is_noisy {
      first = max(first, (strikes.get(oldest) else break).moment / row_micros)
    }

    if first * row_micros >= until { break }

    end = min(first + max_rows, until.ceil_div(row_micros))
    while begun < strikes.size and strikes[begun].moment < (end + rows_to_measure) * row_micros {
      begun += 1
    }

    window = Window { strikes: strikes[oldest..begun], first, end }
    @sampler.excerpt(acoustics, window, (sensor, rows) => @listener.hear(sensor, rows))
    @listener.decide(min(end * row_micros, until), announce)
    first = end
  }

  @listener.decide(until, announce)
}

pub fn length(scene: Scene) -> Int {
  ((scene.strikes.last()?.moment else 0) + afterglow).round_up(frame_micros)
}

pub fn play(scene: Scene) -> List<Call> {
  setup = Setup(scene.cabinet)
  var rig = Rig(setup), game = Game(scene.balls), calls = List<Call>()
  rig.run(scene.acoustics, scene.strikes, length(scene), (made_at, verdict) => {
    outcome = game.judge(scene.targets, verdict)
    calls.push(Call { made_at, verdict, outcome, game })
  })

  calls
}
