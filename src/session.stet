// Wires the simulated wall to the controller, and the controller to the game.
part proofs/session

import parallel
import ./cabinet { Cabinet, before_game, block_micros, frame_micros, row_micros }
import ./controller { Ruling, recovery }
import ./detector { rows_to_measure }
import ./echoes { Edges }
import ./excerpts { Sampler, Window, audible_micros, headroom, max_rows }
import ./listener { Listener }
import ./locate { Locator }
import ./referee { Call, Referee, are_fair, has_given }
import ./scene { Scene }
import ./vibration { Acoustics, Strike }
import ./waves { Mirrors }

// How long a session goes on after its last strike.
const afterglow = 1_000_000

// What's worked out once for a cabinet: the controller's tables, and the wall's mirror images.
pub type Setup { locator: Locator, edges: Edges, mirrors: Mirrors, audible_micros: Int }

pub fn Setup.new(cabinet: Cabinet) -> Setup {
  claim result.locator.cabinet == cabinet

  Setup {
    locator: Locator(cabinet),
    edges: Edges(cabinet),
    mirrors: Mirrors(cabinet),
    audible_micros: audible_micros(cabinet),
  }
}

// A wall and its cabinet, with the buffers that one run after another can use.
pub type Rig { setup: read Setup, sampler: Sampler, listener: Listener }
  claim @listener.dispatcher.controller.locator.cabinet == @setup.locator.cabinet

pub fn Rig.new(setup: Setup) -> Rig {
  Rig { setup, sampler: Sampler(setup.mirrors), listener: Listener(setup.locator, setup.edges) }
}

// Gives the verdicts up to `until`, on the onsets that come after the time `after`. The strikes are
// in order of time.
pub fn Rig.run(
  edit self,
  acoustics: Acoustics,
  strikes: [Strike],
  until: Int,
  after: Int = before_game,
) -> List<Ruling> {
  claim are_fair(result, @setup.locator.cabinet, after, until)

  @listener.restart(after)
  is_noisy = headroom(@setup.mirrors.cabinet, acoustics) < 0
  var first: Size = 0, oldest: Size = 0, begun: Size = 0, rulings = List<Ruling>()
  loop {
    // The controller is done with every onset that a hit has had, so the next can't share one.
    invariant has_given(@listener.dispatcher.controller, rulings, after, until)

    while oldest < strikes.size
        and strikes[oldest].moment + @setup.audible_micros <= (first - 1) * row_micros {
      oldest += 1
    }

    // Nothing can be heard before the next strike.
    if not is_noisy {
      first = max(first, (strikes.get(oldest) else break).moment / row_micros)
    }

    if first * row_micros >= until { break }

    end = min(first + max_rows, until.ceil_div(row_micros))
    while begun < strikes.size and strikes[begun].moment < (end + rows_to_measure) * row_micros {
      begun += 1
    }

    window = Window { strikes: strikes[oldest..begun], first, end }
    @sampler.excerpt(acoustics, window, (sensor, rows) => @listener.hear(sensor, rows))
    while @listener.decide(min(end * row_micros, until)) is some(ruling) { rulings.push(ruling) }

    first = end
  }

  while @listener.decide(until) is some(ruling) {
    invariant has_given(@listener.dispatcher.controller, rulings, after, until)

    rulings.push(ruling)
  }

  rulings
}

pub fn length(scene: Scene) -> Int {
  ((scene.strikes.last()?.moment else 0) + afterglow).round_up(frame_micros)
}

// After this long with no strike, the wall is still and the controller is at rest. Of the three
// blocks, one leads into the next stretch, and the others are spare.
fn Setup.settling(self) -> Int { @audible_micros + recovery(@edges) + 3 * block_micros }

// A round is what's played at once, on every core. Each core takes a stretch of it at a time.
const round_stretches = 64
const stretch_strikes = 16

// Some strikes, and the span of time whose onsets are theirs.
data Stretch { strikes: [Strike], after: Int, until: Int } where after <= until

// A game that's played a round at a time, so that its calls needn't all be kept.
pub type Session {
  pub readonly referee: Referee,
  setup: Setup,
  upcoming: [Strike],
  // Every call that's made by this time has been given.
  pub readonly played_until: Int = before_game,
}
  // Rules 2, 3 and 5 hold for the whole game, whichever controller gave each verdict.
  claim are_fair(@referee.judged, @referee.scene.cabinet, before_game, @played_until)
  claim @setup.locator.cabinet == @referee.scene.cabinet and @played_until >= before_game

pub fn Session.new(scene: Scene) -> Session {
  claim result.referee.game.balls_left == scene.balls and result.referee.game.score == 0

  Session { referee: Referee(scene), setup: Setup(scene.cabinet), upcoming: scene.strikes }
}

pub fn Session.is_over(self) -> Bool { @played_until == Int.max_value() }

pub fn Session.play_round<E>(edit self, announce: fn(Call) fails E) fails E {
  require not @is_over()

  spec earlier = @referee.judged
  rulings = @hear_round()
  for done, ruling in rulings {
    invariant @referee.judged == earlier + rulings[..done]

    announce(@referee.judge(ruling))
  }
}

fn Session.hear_round(edit self) -> List<Ruling> {
  claim @referee.game == old @referee.game
  claim are_fair(result, @referee.scene.cabinet, old @played_until, @played_until)

  var stretches = List<Stretch>(), after = @played_until
  while stretches.is_empty() or (stretches.size < round_stretches and not @upcoming.is_empty()) {
    invariant are_in_turn(stretches, @played_until, after)

    size = @stretch_size()
    until = if @upcoming.get(size) is some(next) {
      next.moment - block_micros
    } else {
      length(@referee.scene)
    }

    stretches.push(Stretch { strikes: @upcoming[..size], after, until })
    (@upcoming, after) = (@upcoming[size..], until)
  }

  heard = parallel.map(stretches, stretch => @setup.hear(@referee.scene.acoustics, stretch))
  spec cabinet = @referee.scene.cabinet
  var rulings = List<Ruling>()
  for done, more in heard {
    invariant are_fair(rulings, cabinet, @played_until, start_of(stretches, done, after))

    proof joining_is_fair(rulings, more, cabinet, @played_until, stretches[done])
    rulings.extend(more)
  }

  @played_until = if @upcoming.is_empty() { Int.max_value() } else { after }
  rulings
}

fn Setup.hear(self, acoustics: Acoustics, stretch: Stretch) -> List<Ruling> {
  claim are_fair(result, @locator.cabinet, stretch.after, stretch.until)

  var rig = Rig(self)
  rulings = rig.run(acoustics, stretch.strikes, stretch.until, stretch.after)
  if headroom(@mirrors.cabinet, acoustics) >= 0 and not rig.listener.dispatcher.is_at_rest() {
    panic("a stretch ends with the wall settled")
  }

  rulings
}

// A stretch can be heard by a controller of its own, because it ends with the wall settled. If the
// noise alone can set off a detector, the wall never settles.
fn Session.stretch_size(self) -> Size {
  if headroom(@referee.scene.cabinet, @referee.scene.acoustics) < 0 { return @upcoming.size }
  for size in stretch_strikes..@upcoming.size {
    if @upcoming[size].moment - @upcoming[size - 1].moment >= @setup.settling() { return size }
  }

  @upcoming.size
}

pub fn play(scene: Scene) -> List<Call> {
  var session = Session(scene), calls = List<Call>()
  while not session.is_over() { session.play_round(call => calls.push(call)) }
  calls
}
