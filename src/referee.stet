// Passes the controller's verdicts to the game, whether the wall was simulated or recorded.
import ./cabinet { Cabinet, before_game, sensor_count }
import ./controller { Controller, Ruling, Verdict }
import ./game { Game, Outcome }
import ./scene { Scene }
import ./target { Target }

// The cabinet's decision about one throw, and the state of the game after it.
pub data Call { made_at: Int, verdict: Verdict, outcome: Outcome, game: Game }

// Whether each is on time and true to its onsets, those are in this span, and no two hits share
// one.
pub spec fn are_fair(rulings: [Ruling], cabinet: Cabinet, after: Int, until: Int) -> Bool {
  (every ruling in rulings { ruling.is_sound(cabinet) and is_within(ruling, after, until) })
    and every later in 0..rulings.size {
      every earlier in 0..later { are_apart(rulings[earlier], rulings[later]) }
    }
}

spec fn is_within(ruling: Ruling, after: Int, until: Int) -> Bool {
  if ruling.verdict is :hit(hit) {
    every sensor in 0..sensor_count { after < hit.arrivals[sensor] <= until }
  }
}

spec fn are_apart(one: Ruling, other: Ruling) -> Bool {
  if one.verdict is :hit(a) and other.verdict is :hit(b) {
    every sensor in 0..sensor_count { a.arrivals[sensor] != b.arrivals[sensor] }
  }
}

// Whether these are fair, and the controller can't use their onsets again, or any before the span.
pub spec fn has_given(controller: Controller, rulings: [Ruling], after: Int, until: Int) -> Bool {
  are_fair(rulings, controller.locator.cabinet, after, until)
    and controller.is_done_up_to(after)
    and every ruling in rulings {
      if ruling.verdict is :hit(hit) {
        every sensor in 0..sensor_count { controller.is_done_with(sensor, hit.arrivals[sensor]) }
      }
    }
}

pub type Referee {
  pub readonly scene: read Scene,
  pub readonly game: Game,
  pub readonly judged: ProofOnly<List<Ruling>> = proof_only([]),
}
  // Rules 2, 3 and 5 hold for every verdict that's judged, wherever it came from.
  claim are_fair(@judged, @scene.cabinet, before_game, Int.max_value())

pub fn Referee.new(scene: Scene) -> Referee {
  claim result.game.balls_left == scene.balls and result.game.score == 0

  Referee { scene, game: Game(scene.balls) }
}

pub fn Referee.judge(edit self, ruling: Ruling) -> Call {
  proved require ruling.is_sound(@scene.cabinet) and is_within(ruling, before_game, Int.max_value())
  proved require every earlier in @judged { are_apart(earlier, ruling) }
  claim @judged == old @judged + [ruling]
  claim Game.judge.calls.size == 1
  claim before Game.judge(_, targets, verdict) {
    targets == old @scene.targets and verdict == ruling.verdict
  }

  // The call is the game's own answer, and has the totals that followed.
  claim result.made_at == ruling.made_at and result.verdict == ruling.verdict
  claim (result.outcome, result.game) == after_judging(old @game, @scene.targets, ruling.verdict)
  claim @game == result.game

  outcome = @game.judge(@scene.targets, ruling.verdict)
  @judged = proof_only(@judged + [ruling])
  Call { made_at: ruling.made_at, verdict: ruling.verdict, outcome, game: @game }
}

spec fn after_judging(game: Game, targets: [Target], verdict: Verdict) -> (Outcome, Game) {
  var next = game
  outcome = next.judge(targets, verdict)
  (outcome, next)
}
