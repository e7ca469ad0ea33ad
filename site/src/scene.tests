import ./samples { stroke_of }

fn example(listener: Spot) -> Sketch {
  Sketch { stroke: stroke_of([(0, 2100), (0, 0)]), seed: 1, listener }
}

test "a thunder that was worked out for the last place is dropped, and the next one is kept" {
  var scene = Scene(example(0))
  stale = scene.record()
  scene.move_listener(50_000)
  scene.accept(stale)
  expect scene.thunder is none

  scene.accept(scene.record())
  expect scene.thunder == Thunder.of(example(50_000).storm(), Voices())
  scene.move_listener(0)
  expect scene == Scene(example(0))
}
