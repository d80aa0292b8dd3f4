// The rules of the game: what each of the controller's verdicts means for the player.
import ./controller { Verdict }
import ./locate { Impact }
import ./target { Target, best_struck, covers, is_best_struck, misses_all }

pub type Outcome = scored(target: Size) | missed | free_throw | game_over

pub type Game { pub readonly balls_left: Size, pub readonly score: Int = 0 }

pub fn Game.new(balls: Size) -> Game { Game { balls_left: balls } }

pub fn Game.judge(edit self, targets: [Target], verdict: Verdict) -> Outcome {
  // Readings that fit no location earn a free throw and no score.
  claim (result is :free_throw) == (verdict is :unlocated(_) and old @balls_left > 0)
  claim if verdict is :unlocated(_) or old @balls_left == 0 { self == old self }

  // A hit uses one ball, and earns the best of the targets that it was on at its moment of impact.
  claim if verdict is :hit(hit) and old @balls_left > 0 {
    @balls_left == old @balls_left - 1 and is_due(@score - old @score, targets, hit.impact)
  }

  // The call names the target that earned the points, and is a miss only if the ball was on none.
  claim (result is :game_over) == (old @balls_left == 0)
  claim if result is :scored(target) {
    verdict is :hit(hit)
      and is_best_struck(targets, target, hit.impact)
      and @score == old @score + targets[target].points
  }

  claim if result is :missed { verdict is :hit(hit) and misses_all(targets, hit.impact) }

  if @balls_left == 0 { return :game_over }
  :hit(hit) = verdict else return :free_throw
  @balls_left -= 1
  target = best_struck(targets, hit.impact) else return :missed
  @score += targets[target].points
  :scored(target)
}

spec fn is_due(points: Int, targets: [Target], impact: Impact) -> Bool {
  is_earned = any target in targets {
    covers(target, impact.place, impact.moment) and points == target.points
  }

  is_best = every target in targets {
    if covers(target, impact.place, impact.moment) { points >= target.points }
  }

  (points == 0 or is_earned) and is_best
}
