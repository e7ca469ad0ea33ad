// A sketch, the storm that it grows and that storm's thunder. The link comes from the first, the
// picture from the second, and the sound and the saved file from the third, so they have to agree.
import ./bolt { Bolt }
import ./sketch { Sketch }
import ./storm { Storm }
import ./thunder { Thunder }
import ./voices { Voices }
import ./world { Spot }

// `thunder` is none until it has been worked out.
pub type Scene {
  pub readonly sketch: Sketch,
  pub readonly storm: Storm,
  pub readonly thunder: Thunder? = none,
}
  claim @storm.bolt == Bolt.grow(@sketch.stroke, @sketch.seed)
  claim @storm == Storm(@storm.bolt, @sketch.listener)
  claim if @thunder is some(sound) { sound == Thunder.of(@storm, Voices()) }
  // No bolt comes from a line that's under 150 m.
  claim @sketch.stroke.is_long_enough()

// A thunder takes a while to work out, so it remembers which sketch it's for.
pub type Recording { sketch: Sketch, thunder: Thunder }
  claim @thunder
    == Thunder.of(Storm(Bolt.grow(@sketch.stroke, @sketch.seed), @sketch.listener), Voices())

pub fn Scene.new(sketch: Sketch) -> Scene {
  require sketch.stroke.is_long_enough()
  claim result.sketch == sketch

  Scene { sketch, storm: sketch.storm() }
}

pub fn Scene.move_listener(edit self, to: Spot) {
  claim @sketch == Sketch { ..old @sketch, listener: to }
  claim @storm.listener == to and identical(@storm.bolt, old @storm.bolt)

  @sketch.listener = to
  @storm.move_listener(to)
  @thunder = none
}

pub fn Scene.record(self) -> Recording {
  claim result.sketch == @sketch

  Recording { sketch: @sketch, thunder: Thunder.of(@storm, Voices()) }
}

// A recording that comes too late, when the scene has moved on, is dropped.
pub fn Scene.accept(edit self, take recording: Recording) {
  claim @sketch == old @sketch
  claim @thunder == if recording.sketch == @sketch { some(recording.thunder) } else { old @thunder }

  if recording.sketch == @sketch { @thunder = recording.thunder }
}
