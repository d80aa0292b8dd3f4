import random
import ./fixtures {
  any_acoustics, any_cabinet, any_layout, any_levels, any_place, any_strike, cabinet_of,
  calls_heard, is_hit_of, map_four, point, resting_at, sheet_scene, simulated_batches, tapping_of,
  within_6_cm,
}
import ./scene as scenes
import ./scene { Scene }
import ./vibration { Wall }

const corners = """
  throw 6 at 300,200 force 40
  throw 36 at 2100,250 force 40
  throw 66 at 350,1000 force 40
  throw 96 at 2000,950 force 40

  """

// What a scene's simulated wall sounds like.
fn sound_of(text: Str, until: Int = 120_000) -> List<Batch> {
  scene = scenes.parse(text)
  simulated_batches(Wall(scene.cabinet, scene.acoustics, scene.strikes), until)
}

fn calibrated(text: Str, batches: [Batch]) -> Settings {
  var draft = Draft(:calibration), given = 0
  for line in text.lines() { draft.add_line(line) }
  Plan(draft).calibrate(() => batches.get(replace(edit given, given + 1)))
}

fn refusal(text: Str, batches: [Batch]) -> Text {
  _ = calibrated(text, batches) catch Refusal(refused) { return refused.text() }
  "none"
}

test "calibration ignores the scene's settings, knocks, times and forces" {
  sound = sound_of(sheet_scene + corners + "speed 700\necho 20\nnoise 9")
  lines = """
    throw 9000 at 2000,950 force 1
    throw 0 at 300,200 force 100
    knock 3 on 1 force 9
    throw 7 at 2100,250 force 1
    throw 7 at 350,1000 force 1

    """
  settings = each("", "speed 100\necho 100\nnoise 5000", "speed ?\nspeed 0")
  expect calibrated(sheet_scene + lines + settings, sound)
    == Settings { speed: 700, echo: 20, noise: 9 }
}

test "calibration needs at least one throw, and a tap for each" {
  sound = sound_of(sheet_scene + corners)
  expect refusal(sheet_scene, sound).starts_with("heard 4 taps, and the scene has 0 throws")
  expect refusal(sheet_scene, []).starts_with("heard 0 taps, and the scene has 0 throws")
  expect refusal(sheet_scene + "throw 1 at 1200,600 force 1", sound)
    .starts_with("heard 4 taps, and the scene has 1 throw.")
  expect refusal(sheet_scene + corners.repeat(250), sound).contains("the scene has 1000 throws")
  expect refusal(sheet_scene + corners, sound[..1000])
    .starts_with("heard 2 taps, and the scene has 4")
}

test "taps are heard with the scene's threshold, or else the measured noise's" {
  sound = sound_of(sheet_scene + corners + "noise 300")
  expect refusal(sheet_scene + corners + "threshold 30000", sound).starts_with("heard 0 taps")
  expect refusal(sheet_scene + corners + "threshold 200", sound).starts_with("heard 1 tap,")
  expect refusal(sheet_scene + corners, sound) == "sensor 2 missed tap 1"
}

test "the earliest tap that a sensor missed is named, even if the taps are too central" {
  sound =
    sound_of(sheet_scene + "throw 6 at 1200,600 force 40\nknock 36 on 1 force 9", until: 50_000)
  expect refusal(sheet_scene + "throw 1 at 1200,600 force 1\n".repeat(2), sound)
    == "sensor 2 missed tap 2"
}

test "some tap's distances have to differ by a quarter of the diagonal" {
  central = "throw 6 at 1000,500 force 40\nthrow 36 at 1400,700 force 40\n"
  expect refusal(sheet_scene + central, sound_of(sheet_scene + central))
    .contains("too near the center")
  mixed = central + "throw 66 at 300,200 force 40"
  expect refusal(sheet_scene + mixed, sound_of(sheet_scene + mixed)) == "none"

  // From the first place, they differ by exactly that.
  side = each(800, 20_000)
  sensors = [point(0, 0), point(side, 0), point(0, side), point(side, side)]
  square = Blueprint { width: side, height: side, sensors, threshold: none, tolerance: none }
  expect is_off_center(square, point(3 * side / 8, 3 * side / 8))
  expect not is_off_center(square, point(3 * side / 8 + 1, 3 * side / 8))
}

test "settings that no scene could have are refused" {
  // The same sensors, on a wall that's too large for its speed.
  sound = sound_of(sheet_scene + corners + "speed 500\necho 0\nnoise 0")
  expect refusal(sheet_scene.replace("2400 1200", "4000 2000") + corners, sound)
    == "no scene could have speed 500 on this wall: a wave takes 8944 us to cross this wall, "
      + "and above 6000 us a throw can't be resolved within a frame"

  // A wall of twice the size would have to be twice as fast.
  doubled =
    "wall 4800 2400\nsensors 100,100 4700,100 100,2300 4700,2300\nthrow 1 at 600,400 force 1"
  fast = refusal(doubled, sound_of(sheet_scene + "speed 4000\nthrow 6 at 300,200 force 90", 20_000))
  expect fast.ends_with("on this wall: the speed must be a whole number from 100 to 6000")

  // One sensor buzzes at first.
  var buzzing = sound_of(sheet_scene + "noise 0\necho 0\nthrow 6 at 300,200 force 90", 20_000)
  for edit batch in buzzing[..79] {
    for at, edit sample in batch.rows[0].samples {
      sample = if at % 2 == 0 { 5001 } else { -5001 }
    }
  }

  expect refusal(sheet_scene + "threshold 900\nthrow 1 at 300,200 force 1", buzzing)
    .starts_with("no scene could have noise 5001")
}

test "swapped cables don't fit, in any order" {
  set_time_limit(120s)
  sound = sound_of(sheet_scene + corners + each("speed 1000", "speed 3000"))
  for code in 0..256 {
    cables = [code % 4, code / 4 % 4, code / 16 % 4, code / 64]
    if Set.of(cables).size < 4 { continue }
    swapped = sound.map(batch => Batch { ..batch, rows: map_four(cables, at => batch.rows[at]) })
    expect refusal(sheet_scene + corners, swapped).contains("don't fit") == (cables != [0, 1, 2, 3])
  }
}

test "taps don't fit if playing them would make another call, or leave one out" {
  knocked = sound_of(sheet_scene + corners + "knock 16 on 1 force 50")
  expect refusal(sheet_scene + corners, knocked) == misplaced_message

  // The last tap's call is made at 102 ms.
  expect refusal(sheet_scene + corners, sound_of(sheet_scene + corners, until: 101_996))
    == misplaced_message
  expect refusal(sheet_scene + corners, sound_of(sheet_scene + corners, until: 102_000)) == "none"
  expect refusal(sheet_scene + corners + "tolerance 0", sound_of(sheet_scene + corners))
    == misplaced_message
}

test "taps don't fit if one is located over 6 cm from its place" {
  sound = sound_of(sheet_scene + corners)
  expect refusal(sheet_scene + corners.replace("300,200", "300,250"), sound) == "none"
  expect refusal(sheet_scene + corners.replace("300,200", "300,275"), sound) == misplaced_message
}

// The verdicts that `play` gives for a recording.
fn played(scene: Scene, batches: [Batch]) -> List<Verdict> {
  calls_heard(scene, batches).map(call => call.verdict)
}

// Checks that a recording makes one hit for each of the scene's throws, and no other call.
fn check_each_is_located(scene: Scene, batches: [Batch]) {
  verdicts = played(scene, batches)
  expect verdicts.size == scene.strikes.size
  for at, strike in scene.strikes { expect is_hit_of(strike, verdicts[at], within_6_cm) }
}

test "replaying the taps' onsets gives the verdicts that playing their recording does" {
  set_time_limit(120s)
  var rng = random.new(each(0..24))
  acoustics = any_acoustics(edit rng)
  cabinet = any_layout(edit rng, acoustics)
  strikes = List.filled_by(rng.below(12), _ => any_strike(edit rng, cabinet, before: 150_000))
  sound = simulated_batches(Wall(cabinet, acoustics, strikes), 4 * rng.between(20_000, 40_000))
  batches = resting_at(each([0, 0, 0, 0], any_levels(edit rng, sound)), sound)
  expect replay(cabinet, tapping_of(batches, cabinet, wanted: 99))
    == played(Scene { cabinet, acoustics, balls: 9, targets: [], strikes: [] }, batches)
}

test "on any wall, the lines that are printed locate each tap once, and make no other call" {
  set_time_limit(120s)
  var accepted = 0
  for seed in 0..40 {
    var rng = random.new(seed)
    cabinet = any_cabinet(edit rng)
    places = List.filled_by(rng.between(1, 3), _ => any_place(edit rng, cabinet))
    var text = "wall {cabinet.width} {cabinet.height}\n"
    text.add("sensors {cabinet.sensors.map(at => "{at}").join(" ")}\n")
    for at, place in places {
      text.add("throw {6 + 70 * at} at {place} force {rng.between(5, 100)}\n")
    }

    truth = Settings { speed: cabinet.speed, echo: cabinet.echo, noise: rng.below(60) }
    sound = sound_of(text + truth.lines(), until: 70_000 * places.size)
    settings = calibrated(text, sound) catch Refusal(_) { continue }
    check_each_is_located(scenes.parse(text + settings.lines()), sound)
    accepted += 1
  }

  expect accepted >= 15
}

test "a quiet wall's echo is measured exactly, however weak" {
  set_time_limit(120s)
  echo = each(0, 1, 2, 4, 15, 37)
  taps = corners.replace("force 40", each("force 40", "force 100"))
  sound = sound_of(sheet_scene + taps + "speed 1187\nnoise 4\necho {echo}", until: 130_000)
  expect calibrated(sheet_scene + taps, sound).echo == echo
}

test "a nearby echo is given if the one that's measured leaves some echoes unexplained" {
  // A faint knock adds to one of the first tap's echoes.
  wall = sheet_scene + corners + "noise 4\n"
  sound = sound_of(wall + "echo 20\nknock 8.165 on 1 force 2")
  expect played(scenes.parse(wall + "echo 20"), sound).any(verdict => verdict is :unlocated(_))
  expect calibrated(wall, sound).echo == 23
}

test "the settings are as accurate, and locate each tap, whatever the sensors' levels" {
  set_time_limit(120s)
  var rng = random.new(each(0..12))
  (speed, echo) = (rng.between(700, 3000), rng.between(0, 70))
  sound = sound_of(sheet_scene + corners + "speed {speed}\necho {echo}\nseed {rng.below(1000)}")
  shifted = resting_at(any_levels(edit rng, sound), sound)
  settings = calibrated(sheet_scene + corners, shifted)
  expect 200 * (settings.speed - speed).abs() <= speed and (settings.echo - echo).abs() <= 2
  expect settings.noise == calibrated(sheet_scene + corners, sound).noise

  check_each_is_located(scenes.parse(sheet_scene + corners + settings.lines()), shifted)
}

test "with the lines that are printed, a firm, lone ball is one hit, whatever the wall's echo" {
  set_time_limit(120s)
  (width, height, inset) = each((2400, 1200, 50), (2400, 1200, 300), (600, 600, 20))
  (low, high) = each((0, 0), (1, 3), (4, 9), (11, 19), (20, 100))
  var rng = random.new(inset + low)
  cabinet = cabinet_of(width, height, speed: 1000, inset)
  wall = "wall {width} {height}\nsensors {cabinet.sensors.map(at => "{at}").join(" ")}\n"
  truth = Settings {
    speed: rng.between(900, 1500),
    echo: rng.between(low, high),
    noise: [4, 10, 40][rng.below(3)],
  }

  var taps = "", throws = ""
  for corner in 0..4 {
    (x, y) = (width * [1, 7][corner % 2] / 8, height * [1, 5][corner / 2] / 6)
    taps.add("throw {6 + 45 * corner} at {x},{y} force 50\n")
  }

  for at in 0..15 {
    throws.add(
      "throw {6 + 30 * at} at {any_place(edit rng, cabinet)} force {rng.between(30, 100)}\n"
    )
  }

  settings = calibrated(wall + taps, sound_of(wall + truth.lines() + taps, until: 180_000))
  scene = scenes.parse(wall + settings.lines() + throws)
  check_each_is_located(scene, sound_of(wall + truth.lines() + throws, until: 450_000))
}
