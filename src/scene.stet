// Reads a scene: a cabinet, its targets and a script of throws. README.md gives the format.
import ./cabinet {
  Cabinet, Coordinate, Percent, Point, Sensitivity, Side, Speed, Threshold, Tolerance, max_crossing,
  max_length, max_speed, min_speed, sensor_count,
}
import ./target { Target }
import ./vibration { Acoustics, Force, Noise, Source, Strike, max_noise }

// The cabinet's clock runs for a day.
pub const max_milliseconds = 86_400_000

pub data Scene {
  cabinet: Cabinet,
  acoustics: Acoustics,
  balls: Size,
  targets: List<Target>,
  strikes: List<Strike>,  // In order of time.
}

pub data Mistake { line: Int?, message: Text }

pub Mistake is Shown {
  fn text(self) -> Text {
    if @line is some(line) { "line {line}: {@message}" } else { @message }
  }
}

table Keyword | form: Str                        | repeats: Bool {
  wall        | "wall WIDTH HEIGHT"              | false
  sensors     | "sensors X,Y X,Y X,Y X,Y"        | false
  speed       | "speed METERS_A_SECOND"          | false
  noise       | "noise LEVEL"                    | false
  echo        | "echo PERCENT"                   | false
  seed        | "seed NUMBER"                    | false
  threshold   | "threshold LEVEL"                | false
  tolerance   | "tolerance MICROSECONDS"         | false
  balls       | "balls COUNT"                    | false
  target      | "target NAME worth POINTS radius MM (at X,Y | lap MS path X,Y X,Y ...)" | true
  throw       | "throw MS at X,Y force FORCE"    | true
  knock       | "knock MS on SENSOR force FORCE" | true
}

// What the scene is read for. With a recording, its throws and knocks make no sound. Calibration
// also skips its lines for the settings.
pub type Purpose = simulation | recording | calibration

// What calibration measures. It can find a speed that no scene could have.
pub data Settings { speed: Int, echo: Percent, noise: Noise }

pub fn Settings.lines(self) -> Text { "speed {@speed}\necho {@echo}\nnoise {@noise}\n" }

// What the lines have said so far. The wall's size may come later, so a place is kept with its line
// if it's farther across or down than all before it. The first that's off the wall will be one.
pub type Draft {
  purpose: Purpose,
  line: Int = 0,
  seen: List<Keyword> = [],
  places: List<(Int, Point)> = [],
  farthest: Point = Point { x: 0, y: 0 },
  first_mistake: Mistake? = none,
  size: (Int, Int)? = none,
  sensors: [Point; sensor_count]? = none,
  speed: Int = 1000,
  echo: Int = 50,
  threshold: Threshold? = none,
  tolerance: Tolerance? = none,
  balls: Int? = none,
  acoustics: Acoustics = Acoustics {},
  targets: List<Target> = [],
  strikes: List<Strike> = [],
}

pub fn Draft.new(purpose: Purpose = :simulation) -> Draft { Draft { purpose } }

pub fn parse(text: Str) -> Scene fails Mistake {
  var draft = Draft()
  for line in text.lines() { draft.add_line(line) }
  draft.finish()
}

// A mistake is kept for `finish`, so that the caller can go on to check the rest of its file.
pub fn Draft.add_line(edit self, line: Str) {
  @line += 1
  if @first_mistake is not none { return }
  if read_usual_throw(line.bytes) is some((moment, place, force)) {
    @note(place)
    @strikes.push(Strike(moment, :ball(place), force))
    return
  }

  words = (if @line == 1 { line.trim_prefix("\u{feff}") } else { line }).cut('#').0.words().list()
  if words.is_empty() { return }
  @read_line(words[0], words[1..]) catch mistake { @first_mistake = mistake }
}

// Nearly every line of a long scene is a valid throw with single spaces. This reads only those.
fn read_usual_throw(line: [u8]) -> (Int, Point, Force)? {
  var at: Size = 0
  var moment = 1000 * (try digits_after("throw ", line, edit at, most: 8))
  point = at
  if digits_after(".", line, edit at, most: 3) is some(fraction) {
    moment += fraction * [100, 10, 1][at - point - 2]
  }

  x = try Coordinate.of(try digits_after(" at ", line, edit at, most: 5))
  y = try Coordinate.of(try digits_after(",", line, edit at, most: 5))
  force = try Force.of(try digits_after(" force ", line, edit at, most: 3))
  if at < line.size or moment > max_milliseconds * 1000 { return none }
  (moment, Point { x, y }, force)
}

// Moves past the prefix and the number after it, if both are there.
inline fn digits_after(prefix: Str, line: [u8], edit at: Size, most: Size) -> Int? {
  digits = (try line[at..].strip_prefix(prefix)).first_items(most)
  var size = 0, number = 0
  while size < digits.size and digits[size].is_digit() {
    number = 10 * number + Int(digits[size] - '0')
    size += 1
  }

  if size == 0 { return none }
  at += prefix.size + size
  number
}

fn Draft.read_line(edit self, first: Str, words: [Str]) {
  keyword = Keyword.from_name(first) else fail @mistake(
    "a line starts with one of {Keyword.all.map(known => known.name).join(", ")}"
  )

  if @purpose is :calibration and keyword is :speed | :echo | :noise { return }
  if not keyword.repeats {
    if @seen.has(keyword) { fail @mistake("there's already a {keyword.name} line") }
    @seen.push(keyword)
  }

  match (keyword, words) {
    (:wall, [width, height]) => @size = (@side(width), @side(height))
    (:sensors, [a, b, c, d]) => @sensors = [@place(a), @place(b), @place(c), @place(d)]
    (:speed, [word]) => @speed = @number("the speed", word, min_speed, max_speed)
    (:noise, [word]) => @acoustics.noise = @number("the noise", word, 0, max_noise)
    (:echo, [word]) => @echo = @number("the echo", word, 0, 100)
    (:seed, [word]) => @acoustics.seed = @number("the seed", word, 0, Int.max_value())
    (:threshold, [word]) => @threshold = @number("the threshold", word, 1, 32_767)
    (:tolerance, [word]) => @tolerance = @number("the tolerance", word, 0, 1000)
    (:balls, [word]) => @balls = @number("the number of balls", word, 0, max_milliseconds)
    (:target, [name, "worth", points, "radius", radius, "at", _]) =>
      @add_target(name, points, radius, lap: 1, path: words[6..])
    (:target, [name, "worth", points, "radius", radius, "lap", lap, "path", _, _, ..]) =>
      @add_target(name, points, radius, lap: @time(lap), path: words[8..])
    (:throw, [time, "at", place, "force", force]) => {
      source = Source.ball(@place(place))
      @add_strike(time, source, force)
    }
    (:knock, [time, "on", sensor, "force", force]) =>
      @add_strike(time, :knock(@number("the sensor", sensor, 1, sensor_count) - 1), force)
    else => fail @mistake("expected {keyword.form}")
  }
}

fn Draft.add_target(edit self, name: Str, points: Str, radius: Str, lap: Int, path: [Str]) {
  if lap == 0 { fail @mistake("a lap has to take some time") }
  if name.chars.any(char => char.is_unsafe_to_print()) {
    fail @mistake("a target's name can't have control characters")
  }

  target = Target {
    name,
    points: @number("a target's worth", points, 1, 1_000_000),
    radius: @number("the radius", radius, 1, max_length),
    lap,
    path: path.map(word => @place(word)),
  }

  @targets.push(target)
}

fn Draft.add_strike(edit self, time: Str, source: Source, force: Str) {
  @strikes.push(Strike(@time(time), source, force: @number("the force", force, 1, 100)))
}

fn Draft.mistake(self, message: Str) -> Mistake { Mistake { line: @line, message } }

fn Draft.number(self, name: Str, word: Str, low: Int, high: Int) -> Int {
  if word.to_int() is some(number) and low <= number <= high { return number }
  fail @mistake(must_be_within(name, low, high))
}

fn must_be_within(name: Str, low: Int, high: Int) -> Text {
  "{name} must be a whole number from {low} to {high}"
}

fn Draft.side(self, word: Str) -> Int { @number("a side of the wall", word, 100, max_length) }

pub type Milliseconds = Decimal(3)

// Reads milliseconds, and returns microseconds.
fn Draft.time(self, word: Str) -> Int {
  if Milliseconds.read(word) is some(time) and 0 <= time.units <= max_milliseconds * 1000 {
    return time.units
  }

  fail @mistake("a time must be from 0 to {max_milliseconds} ms, with up to three decimals")
}

fn Draft.place(edit self, word: Str) -> Point {
  (x, some(y)) = word.cut(',') else fail @mistake("a place is written X,Y")
  place = Point { x: @number("X", x, 0, max_length), y: @number("Y", y, 0, max_length) }
  @note(place)
  place
}

fn Draft.note(edit self, place: Point) {
  if place.x <= @farthest.x and place.y <= @farthest.y { return }
  @places.push((@line, place))
  @farthest = Point { x: max(place.x, @farthest.x), y: max(place.y, @farthest.y) }
}

pub fn Draft.finish(take self) -> Scene fails Mistake {
  // No wall is accepted that would miss the deadline.
  claim if succeeds { result.cabinet.crossing() <= max_crossing }

  settings = Settings { speed: @speed, echo: @echo, noise: @acoustics.noise }
  cabinet = @blueprint().cabinet(settings)
  throws = @strikes.count(strike => strike.source() is :ball(_))
  if @purpose is :recording and throws == 0 and @balls is none {
    fail Mistake { line: none, message: "a recorded game with no throws needs a balls line" }
  }

  @strikes.sort_by(strike => strike.moment)
  Scene {
    cabinet,
    acoustics: @acoustics,
    balls: @balls else throws,
    targets: @targets,
    strikes: @strikes,
  }
}

// Where the scene's balls are thrown, in order of time.
pub fn Draft.throw_places(self) -> List<Point> {
  @strikes.sorted_by(strike => strike.moment).filter_map(strike => strike.place())
}

// All that a scene says of its cabinet, apart from the settings that calibration measures.
pub data Blueprint {
  width: Side,
  height: Side,
  sensors: [Point; sensor_count],
  threshold: Threshold?,
  tolerance: Tolerance?,
}

// Fails for the first mistake that's one at any settings.
pub fn Draft.blueprint(self) -> Blueprint fails Mistake {
  if @first_mistake is some(mistake) { fail mistake }
  (width, height) = @size else fail Mistake { line: none, message: "there's no wall line" }
  sensors = @sensors else fail Mistake { line: none, message: "there's no sensors line" }
  for (line, place) in @places {
    if place.x > width or place.y > height {
      fail Mistake { line, message: "{place} is off the wall" }
    }
  }

  quarters = sensors.map(at => (2 * at.x < width, 2 * at.y < height))
  if Set.of(quarters).size < sensor_count {
    fail Mistake { line: none, message: "each quarter of the wall needs a sensor" }
  }

  Blueprint { width, height, sensors, threshold: @threshold, tolerance: @tolerance }
}

// Fails if no controller could work at this speed.
pub fn Blueprint.cabinet(self, settings: Settings) -> Cabinet fails Mistake {
  speed = Speed.of(settings.speed)
    else fail Mistake { line: none, message: must_be_within("the speed", min_speed, max_speed) }

  Sensitivity { threshold, noise_peak } = @sensitivity(settings.noise)
  cabinet = Cabinet {
    width: @width,
    height: @height,
    sensors: @sensors,
    speed,
    echo: settings.echo,
    noise_peak,
    threshold,
    tolerance: @tolerance else default_tolerance(speed),
  }

  if cabinet.crossing() <= max_crossing { return cabinet }
  message = "a wave takes {cabinet.crossing()} us to cross this wall, "
    + "and above {max_crossing} us a throw can't be resolved within a frame"
  fail Mistake { line: none, message }
}

// Calibration can measure more noise than a scene could have. It still counts the taps then, so
// such noise gets the highest figures that there are.
pub fn Blueprint.sensitivity(self, noise: Size) -> Sensitivity {
  Sensitivity {
    threshold: @threshold else (5 * noise).clamp(50, 32_767),
    noise_peak: Acoustics { noise: min(noise, max_noise) }.noise_peak(),
  }
}

// A microsecond is more millimeters in a faster wall, so there the sensors have to agree better.
fn default_tolerance(speed: Int) -> Int { min(6 + 18_000 / speed, 24) }
