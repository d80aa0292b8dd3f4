// The moving targets, and which of them an impact strikes.
import ./cabinet { Point, max_length }
import ./locate { Impact }

pub type Points = Int where 1 <= it <= 1_000_000
pub type Radius = Int where 1 <= it <= max_length
pub type Lap = Int where it > 0
pub type Waypoints = List<Point> where it.size > 0

// A disc that visits its waypoints in turn and returns to the first, taking the same time over each
// leg. With two waypoints it goes back and forth, and with one it stands still.
pub data Target { name: Text, points: Points, radius: Radius, lap: Lap, path: Waypoints }

pub fn Target.center_at(self, moment: Int) -> Point {
  progress = moment.floor_mod(@lap) * @path.size
  (leg, along) = (progress / @lap, progress % @lap)
  (from, to) = (@path[leg], @path[(leg + 1) % @path.size])
  Point { x: between(from.x, to.x, along, @lap), y: between(from.y, to.y, along, @lap) }
}

fn between(from: Int, to: Int, along: Int, whole: Int) -> Int {
  require 0 <= along < whole
  claim min(from, to) <= result <= max(from, to)

  from + (to - from) * along / whole
}

pub fn Target.is_struck_by(self, impact: Impact) -> Bool {
  @center_at(impact.moment).squared_distance(impact.place) <= @radius * @radius
}

// Whether a place was on or inside the target's rim at that moment.
pub spec fn covers(target: Target, place: Point, moment: Int) -> Bool {
  center = target.center_at(moment)
  (dx, dy) = (center.x - place.x, center.y - place.y)
  dx * dx + dy * dy <= target.radius * target.radius
}

// Returns the index of the most valuable target that was under the ball, and of equals, the first.
pub fn best_struck(targets: [Target], impact: Impact) -> Size? {
  claim if result is some(best) {
    best < targets.size and covers(targets[best], impact.place, impact.moment)
  }

  // The player is never denied a target that the ball was on.
  claim every target in targets {
    if covers(target, impact.place, impact.moment) {
      result is some(best) and targets[best].points >= target.points
    }
  }

  var best: Size? = none, best_points = 0
  for index, target in targets {
    invariant best_points == if best is some(at) { targets[at].points } else { 0 }

    if target.is_struck_by(impact) and target.points > best_points {
      best = index
      best_points = target.points
    }
  }

  best
}
