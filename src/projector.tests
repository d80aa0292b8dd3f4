import ./plain_lights { plain_ppm }
import ./scene as scenes

test "the frames go on from one round of the game to the next" {
  set_time_limit(120s)

  // On a small wall with no echo, 1100 throws are quick to play. The first round ends near 20.5 s.
  var text = "wall 300 100\nsensors 0,0 300,0 0,100 300,100\necho 0\n"
  text.add("target dot worth 3 radius 40 lap 700 path 0,50 300,50\n")
  for n in 0..1100 {
    text.add("throw {20 * n} at {n * 7 % 300},{n % 100} force 50\n")
  }

  scene = scenes.parse(text)
  calls = session.play(scene)

  first = each(20_300_000, 22_400_000)
  var projector = Projector(scene, first, frames: 19), films = projector.blank_films(2)
  var drawn = List<u8>()
  while projector.draw(edit films) {
    for film in films { drawn.extend(film.ppm()) }
  }

  plain = List.filled_by(19, frame => plain_ppm(scene, calls, first + frame * frame_micros))
  expect drawn == plain.flatten()
}
