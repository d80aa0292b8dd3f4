// The moving targets, and which of them an impact strikes.
import ./cabinet { Point, max_length }
import ./locate { Impact }

pub type Points = Int where 1 <= it <= 1_000_000
pub type Radius = Int where 1 <= it <= max_length
pub type Lap = Int where it > 0
pub type Waypoints = List<Point> where it.size > 0

// A disc that visits its waypoints in turn and returns to the first, taking the same time over each
// leg. With two waypoints it goes back and forth, and with one it stands still.
pub data Target { name: Text, points: Points, radius: Radius, lap: Lap, path: Waypoints }

pub fn Target.center_at(self, moment: Int) -> Point {
  claim (result.x, result.y) == position(self, moment)

  progress = moment.floor_mod(@lap) * @path.size
  (leg, along) = (progress / @lap, progress % @lap)
  proof whole_laps_are_ignored(moment, @lap, @path.size)
  (from, to) = (@path[leg], @path[(leg + 1) % @path.size])
  Point { x: between(from.x, to.x, along, @lap), y: between(from.y, to.y, along, @lap) }
}

// Where a target is, to the millimeter. It has gone `legs + part / lap` legs since the clock began.
spec fn position(target: Target, moment: Int) -> (Int, Int) {
  Target { lap, path, .. } = target
  (legs, part) = ((moment * path.size).floor_div(lap), (moment * path.size).floor_mod(lap))
  (from, to) = (path[legs.floor_mod(path.size)], path[(legs + 1).floor_mod(path.size)])
  (from.x + (to.x - from.x) * part / lap, from.y + (to.y - from.y) * part / lap)
}

proof fn whole_laps_are_ignored(moment: Int, lap: Int, count: Int) {
  require lap > 0, count > 0

  spec progress = moment.floor_mod(lap) * count
  spec legs = (moment * count).floor_div(lap)
  claim (moment * count).floor_mod(lap) == progress % lap
  claim legs.floor_mod(count) == progress / lap
  claim (legs + 1).floor_mod(count) == (progress / lap + 1) % count

  laps = moment.floor_div(lap)
  add_multiple(progress, laps * count, lap)
}

proof fn add_multiple(rest: Int, times: Int, divisor: Int) {
  require rest >= 0, divisor > 0
  claim (times * divisor + rest).floor_div(divisor) == times + rest / divisor
  claim (times * divisor + rest).floor_mod(divisor) == rest % divisor
}

fn between(from: Int, to: Int, along: Int, whole: Int) -> Int {
  require 0 <= along < whole
  claim min(from, to) <= result <= max(from, to)

  from + (to - from) * along / whole
}

pub fn Target.is_struck_by(self, impact: Impact) -> Bool {
  claim result == covers(self, impact.place, impact.moment)

  @center_at(impact.moment).squared_distance(impact.place) <= @radius * @radius
}

// Whether a place was on or inside the target's rim at that moment.
pub spec fn covers(target: Target, place: Point, moment: Int) -> Bool {
  (x, y) = position(target, moment)
  (dx, dy) = (x - place.x, y - place.y)
  dx * dx + dy * dy <= target.radius * target.radius
}

// Whether this is the most valuable target that was under the ball, and of equals, the first.
pub spec fn is_best_struck(targets: [Target], best: Size, impact: Impact) -> Bool {
  best < targets.size
    and covers(targets[best], impact.place, impact.moment)
    and every index, other in targets {
      if covers(other, impact.place, impact.moment) {
        other.points < targets[best].points
          or (other.points == targets[best].points and index >= best)
      }
    }
}

pub spec fn misses_all(targets: [Target], impact: Impact) -> Bool {
  every target in targets { not covers(target, impact.place, impact.moment) }
}

pub fn best_struck(targets: [Target], impact: Impact) -> Size? {
  claim if result is some(best) {
    is_best_struck(targets, best, impact)
  } else {
    misses_all(targets, impact)
  }

  var best: Size? = none, best_points = 0
  for index, target in targets {
    invariant best_points == if best is some(at) { targets[at].points } else { 0 }

    if target.is_struck_by(impact) and target.points > best_points {
      best = index
      best_points = target.points
    }
  }

  best
}
