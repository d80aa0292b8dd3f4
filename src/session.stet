// Wires the simulated wall to the controller, and the controller to the game.
part proofs/session

import parallel
import ./cabinet { Cabinet, before_game, block_micros, frame_micros, row_micros, sensor_count }
import ./controller { Controller, Ruling, Verdict, recovery }
import ./detector { rows_to_measure }
import ./echoes { Edges }
import ./excerpts { Sampler, Window, headroom, max_rows, reach }
import ./game { Game, Outcome }
import ./listener { Listener }
import ./locate { Locator }
import ./scene { Scene }
import ./target { Target }
import ./vibration { Acoustics, Strike }
import ./waves { Mirrors }

// How long a session goes on after its last strike.
const afterglow = 1_000_000

// The cabinet's decision about one throw, and the state of the game after it.
pub data Call { made_at: Int, verdict: Verdict, outcome: Outcome, game: Game }

// Whether each is on time and true to its onsets, those are in this span, and no two hits share
// one.
spec fn are_fair(rulings: [Ruling], cabinet: Cabinet, after: Int, until: Int) -> Bool {
  (every ruling in rulings { ruling.is_sound(cabinet) and is_within(ruling, after, until) })
    and every later in 0..rulings.size {
      every earlier in 0..later { are_apart(rulings[earlier], rulings[later]) }
    }
}

spec fn is_within(ruling: Ruling, after: Int, until: Int) -> Bool {
  if ruling.verdict is :hit(hit) {
    every sensor in 0..sensor_count { after < hit.arrivals[sensor] <= until }
  }
}

spec fn are_apart(one: Ruling, other: Ruling) -> Bool {
  if one.verdict is :hit(a) and other.verdict is :hit(b) {
    every sensor in 0..sensor_count { a.arrivals[sensor] != b.arrivals[sensor] }
  }
}

// What's worked out once for a cabinet: the controller's tables, and the wall's mirror images.
pub type Setup { locator: Locator, edges: Edges, mirrors: Mirrors, reach: Int }

pub fn Setup.new(cabinet: Cabinet) -> Setup {
  claim result.locator.cabinet == cabinet

  Setup {
    locator: Locator(cabinet),
    edges: Edges(cabinet),
    mirrors: Mirrors(cabinet),
    reach: reach(cabinet),
  }
}

// A wall and its cabinet, with the buffers that one run after another can use.
pub type Rig { setup: read Setup, sampler: Sampler, listener: Listener }
  claim @listener.controller.locator.cabinet == @setup.locator.cabinet

pub fn Rig.new(setup: Setup) -> Rig {
  Rig { setup, sampler: Sampler(setup.mirrors), listener: Listener(setup.locator, setup.edges) }
}

// Gives the verdicts up to `until`, on the onsets that come after the time `after`. The strikes are
// in order of time.
pub fn Rig.run(
  edit self,
  acoustics: Acoustics,
  strikes: [Strike],
  until: Int,
  after: Int = before_game,
) -> List<Ruling> {
  claim are_fair(result, @setup.locator.cabinet, after, until)

  @listener.restart(after)
  is_noisy = headroom(@setup.mirrors.cabinet, acoustics) < 0
  var first: Size = 0, oldest: Size = 0, begun: Size = 0, rulings = List<Ruling>()
  loop {
    // The controller is done with every onset that a hit has had, so the next can't share one.
    invariant has_given(@listener.controller, rulings, after, until)

    while oldest < strikes.size
        and strikes[oldest].moment + @setup.reach <= (first - 1) * row_micros {
      oldest += 1
    }

    // Nothing can be heard before the next strike.
    if not is_noisy {
      first = max(first, (strikes.get(oldest) else break).moment / row_micros)
    }

    if first * row_micros >= until { break }

    end = min(first + max_rows, until.ceil_div(row_micros))
    while begun < strikes.size and strikes[begun].moment < (end + rows_to_measure) * row_micros {
      begun += 1
    }

    window = Window { strikes: strikes[oldest..begun], first, end }
    @sampler.excerpt(acoustics, window, (sensor, rows) => @listener.hear(sensor, rows))
    while @listener.decide(min(end * row_micros, until)) is some(ruling) { rulings.push(ruling) }

    first = end
  }

  while @listener.decide(until) is some(ruling) {
    invariant has_given(@listener.controller, rulings, after, until)

    rulings.push(ruling)
  }

  rulings
}

pub fn length(scene: Scene) -> Int {
  ((scene.strikes.last()?.moment else 0) + afterglow).round_up(frame_micros)
}

// After this long with no strike, the wall is still and the controller is at rest. Of the three
// blocks, one leads into the next stretch, and the others are spare.
fn Setup.settling(self) -> Int { @reach + recovery(@edges) + 3 * block_micros }

// A round is what's played at once, on every core. Each core takes a stretch of it at a time.
const round_stretches = 64
const stretch_strikes = 16

// Some strikes, and the span of time whose onsets are theirs.
data Stretch { strikes: [Strike], after: Int, until: Int } where after <= until

// A game that's played a round at a time, so that its calls needn't all be kept.
pub type Session {
  scene: read Scene,
  setup: Setup,
  upcoming: [Strike],
  pub readonly game: Game,
  // Every call that's made by this time has been given.
  pub readonly played_until: Int = before_game,
  judged: ProofOnly<List<Ruling>> = proof_only([]),
}
  // Rules 2, 3 and 5 hold for the whole game, whichever controller gave each verdict.
  claim are_fair(@judged, @scene.cabinet, before_game, @played_until)
  claim @setup.locator.cabinet == @scene.cabinet and @played_until >= before_game

pub fn Session.new(scene: Scene) -> Session {
  claim result.game.balls_left == scene.balls and result.game.score == 0

  Session { scene, setup: Setup(scene.cabinet), upcoming: scene.strikes, game: Game(scene.balls) }
}

pub fn Session.is_over(self) -> Bool { @played_until == Int.max_value() }

pub fn Session.play_round<E>(edit self, announce: fn(Call) fails E) fails E {
  require not @is_over()

  spec earlier = @judged
  rulings = @hear_round()
  for done, ruling in rulings {
    invariant @judged == earlier + rulings[..done]

    announce(@judge(ruling))
  }
}

fn Session.judge(edit self, ruling: Ruling) -> Call {
  proved require ruling.is_sound(@scene.cabinet) and is_within(ruling, before_game, @played_until)
  proved require every earlier in @judged { are_apart(earlier, ruling) }
  claim @judged == old @judged + [ruling]
  claim Game.judge.calls.size == 1
  claim before Game.judge(_, targets, verdict) {
    targets == old @scene.targets and verdict == ruling.verdict
  }

  // The call is the game's own answer, and has the totals that followed.
  claim result.made_at == ruling.made_at and result.verdict == ruling.verdict
  claim (result.outcome, result.game) == after_judging(old @game, @scene.targets, ruling.verdict)
  claim @game == result.game

  outcome = @game.judge(@scene.targets, ruling.verdict)
  @judged = proof_only(@judged + [ruling])
  Call { made_at: ruling.made_at, verdict: ruling.verdict, outcome, game: @game }
}

spec fn after_judging(game: Game, targets: [Target], verdict: Verdict) -> (Outcome, Game) {
  var next = game
  outcome = next.judge(targets, verdict)
  (outcome, next)
}

fn Session.hear_round(edit self) -> List<Ruling> {
  claim @game == old @game
  claim are_fair(result, @scene.cabinet, old @played_until, @played_until)

  var stretches = List<Stretch>(), after = @played_until
  while stretches.is_empty() or (stretches.size < round_stretches and not @upcoming.is_empty()) {
    invariant are_in_turn(stretches, @played_until, after)

    size = @stretch_size()
    until = if @upcoming.get(size) is some(next) {
      next.moment - block_micros
    } else {
      length(@scene)
    }

    stretches.push(Stretch { strikes: @upcoming[..size], after, until })
    (@upcoming, after) = (@upcoming[size..], until)
  }

  heard = parallel.map(stretches, stretch => @setup.hear(@scene.acoustics, stretch))
  var rulings = List<Ruling>()
  for done, more in heard {
    invariant are_fair(rulings, @scene.cabinet, @played_until, start_of(stretches, done, after))

    proof joining_is_fair(rulings, more, @scene.cabinet, @played_until, stretches[done])
    rulings.extend(more)
  }

  @played_until = if @upcoming.is_empty() { Int.max_value() } else { after }
  rulings
}

fn Setup.hear(self, acoustics: Acoustics, stretch: Stretch) -> List<Ruling> {
  claim are_fair(result, @locator.cabinet, stretch.after, stretch.until)

  var rig = Rig(self)
  rulings = rig.run(acoustics, stretch.strikes, stretch.until, stretch.after)
  if headroom(@mirrors.cabinet, acoustics) >= 0 and not rig.listener.is_at_rest() {
    panic("a stretch ends with the wall settled")
  }

  rulings
}

// A stretch can be heard by a controller of its own, because it ends with the wall settled. If the
// noise alone can set off a detector, the wall never settles.
fn Session.stretch_size(self) -> Size {
  if headroom(@scene.cabinet, @scene.acoustics) < 0 { return @upcoming.size }
  for size in stretch_strikes..@upcoming.size {
    if @upcoming[size].moment - @upcoming[size - 1].moment >= @setup.settling() { return size }
  }

  @upcoming.size
}

pub fn play(scene: Scene) -> List<Call> {
  var session = Session(scene), calls = List<Call>()
  while not session.is_over() { session.play_round(call => calls.push(call)) }
  calls
}
