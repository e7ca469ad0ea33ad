// A sketch, the storm that it grows and that storm's thunder. The link comes from the first, the
// picture from the second, and the sound and the saved file from the third, so they have to agree.
import ./bolt { Bolt, adds_no_stem, segments_in }
import ./branch { Branch }
import ./sketch { Sketch }
import ./storm { Storm }
import ./thunder { Thunder }
import ./voices { Voices }
import ./world { Spot }

// `thunder` is none until it has been worked out.
pub type Scene {
  pub readonly sketch: Sketch,
  pub readonly storm: Storm,
  pub readonly thunder: Thunder? = none,
}
  claim @storm.bolt == @sketch.bolt() and @storm.bolt.branches == @sketch.branches
  claim @storm.bolt.trunk() == Bolt.grow(@sketch.stroke, @sketch.seed).trunk()
  claim @storm.bolt.grown() == @sketch.grown_from(Bolt.grow(@sketch.stroke, @sketch.seed))
  claim @storm == Storm(@storm.bolt, @sketch.listener)
  claim if @thunder is some(sound) { sound == Thunder.of(@storm, Voices()) }
  // No bolt comes from a line that's under 150 m.
  claim @sketch.stroke.is_long_enough()
  // The trunk's line and the branches share 15 km of ink.
  claim @sketch.ink_used() <= 15_000 * 100

// A thunder takes a while to work out, so it remembers which sketch it's for.
pub type Recording { sketch: Sketch, thunder: Thunder }
  claim @thunder == Thunder.of(Storm(@sketch.bolt(), @sketch.listener), Voices())

pub fn Scene.new(sketch: Sketch) -> Scene {
  require sketch.stroke.is_long_enough() and sketch.ink_left() >= 0
  claim result.sketch == sketch

  Scene { sketch, storm: sketch.storm() }
}

pub fn Scene.with_branch(self, branch: Branch) -> Scene {
  require @storm.bolt.segments.has(branch.parent)
    and branch.line.length <= @sketch.ink_left()
    and branch.gets_away()
  claim result.sketch == Sketch { ..@sketch, branches: result.sketch.branches }
  claim result.sketch.branches == @sketch.branches + [branch]

  // Every other segment is just as it was.
  claim result.storm.bolt.segments == @storm.bolt.segments + branch.segments

  spec whole = Bolt.grow(@sketch.stroke, @sketch.seed)
  proof if not @sketch.has_forks {
    adds_no_stem(whole.trunk(), whole.forks(), @sketch.branches, branch)
  }

  @with_branches(@sketch.branches + [branch])
}

pub fn Scene.without_branch(self, cut: Int) -> Scene {
  require 0 <= cut < @sketch.branches.size
  spec kept = @storm.bolt.branches_without(cut)
  claim result.sketch == Sketch { ..@sketch, branches: kept }

  // The trunk, the forks and each branch that stays are just as they were. If the forks are off, a
  // stem that's no longer needed is left out with the rest.
  claim result.storm.bolt.drawn() == @storm.bolt.trunk() + segments_in(kept)
  claim if @sketch.has_forks {
    result.storm.bolt.segments == @storm.bolt.grown() + segments_in(kept)
  }

  @with_branches(@storm.bolt.branches_without(cut))
}

fn Scene.with_branches(self, branches: [Branch]) -> Scene {
  claim result.sketch == Sketch { ..@sketch, branches }
  claim result.storm.bolt.segments
    == result.sketch.grown_from(Bolt.grow(@sketch.stroke, @sketch.seed)) + segments_in(branches)

  Scene(Sketch { ..@sketch, branches })
}

pub fn Scene.with_forks(self, has_forks: Bool) -> Scene {
  claim result.sketch == Sketch { ..@sketch, has_forks }

  // The trunk, the branches and the listener stay where they are.
  claim result.storm.bolt.drawn() == @storm.bolt.drawn()
    and result.storm.listener == @storm.listener

  Scene(Sketch { ..@sketch, has_forks })
}

// Flipping the forks and flipping them back gives exactly the link, the bolt and the thunder.
pub proof fn flipping_back_restores(before: Scene, flipped: Scene, after: Scene) {
  require flipped.sketch == Sketch { ..before.sketch, has_forks: not before.sketch.has_forks }
  require after.sketch == Sketch { ..flipped.sketch, has_forks: not flipped.sketch.has_forks }
  claim after.sketch == before.sketch and after.storm == before.storm
  claim before.thunder is none or after.thunder is none or after.thunder == before.thunder
}

pub fn Scene.move_listener(edit self, to: Spot) {
  claim @sketch == Sketch { ..old @sketch, listener: to }
  claim @storm.listener == to and identical(@storm.bolt, old @storm.bolt)

  @sketch.listener = to
  @storm.move_listener(to)
  @thunder = none
}

pub fn Scene.record(self) -> Recording {
  claim result.sketch == @sketch

  Recording { sketch: @sketch, thunder: Thunder.of(@storm, Voices()) }
}

// A recording that comes too late, when the scene has moved on, is dropped.
pub fn Scene.accept(edit self, take recording: Recording) {
  claim @sketch == old @sketch
  claim @thunder == if recording.sketch == @sketch { some(recording.thunder) } else { old @thunder }

  if recording.sketch == @sketch { @thunder = recording.thunder }
}
