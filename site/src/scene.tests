import ./samples { fork_line, stroke_of, three_lines }
import ./visitor { opening_with }

fn example(listener: Spot) -> Sketch {
  Sketch { stroke: stroke_of([(0, 2100), (0, 0)]), seed: 1, listener }
}

test "a thunder that was worked out for the last place is dropped, and the next one is kept" {
  var scene = Scene(example(0))
  stale = scene.record()
  scene.move_listener(50_000)
  scene.accept(stale)
  expect scene.thunder is none

  scene.accept(scene.record())
  expect scene.thunder == Thunder.of(example(50_000).storm(), Voices())
  scene.move_listener(0)
  expect scene == Scene(example(0))
}

test "adding branches and removing them again leaves the scene as it began, with all of its ink" {
  (bare, full) = (opening_with([]), opening_with(three_lines))
  var scene = Scene(bare)
  for branch in full.branches { scene = scene.with_branch(branch) }

  expect scene == Scene(full)
  expect world.meters(bare.ink_left() - full.ink_left()).is_near(1_046.6 + 824.6 + 1_780.0, 0.1)
  expect scene.without_branch(0).sketch.branches == [full.branches[2]]
  expect scene.without_branch(0).without_branch(0) == Scene(bare)
}

test "turning the forks off and on again gives back the scene, with a branch on a fork too" {
  forked = Scene(opening_with(three_lines + [fork_line]))
  bare = forked.with_forks(false)
  expect bare.storm.bolt.drawn() == forked.storm.bolt.drawn()
  expect bare.storm.bolt.forks().size < 200 and bare.with_forks(true) == forked
}

test "with the forks off, a stem stays until the last of its branches is removed" {
  full = opening_with([fork_line, [(30, 950), (-600, 1300)]])
  [outer, inner] = full.branches else panic("there are two branches")
  one = Scene(opening_with([fork_line])).with_forks(false)
  both = one.with_branch(inner)
  expect both.storm.bolt.segments == one.storm.bolt.segments + inner.segments
  expect both.without_branch(1) == one and both.with_forks(true) == Scene(full)

  stem = both.without_branch(0).storm.bolt.forks()
  expect stem.last() == inner.parent and not stem.has(outer.parent)
  expect stem == one.storm.bolt.forks()[..stem.size]
  expect both.without_branch(0).without_branch(0).storm.bolt.segments.size == 569
}
