// How the tests measure a sound. They use none of the program's own measures, so that a slip there
// can't change them too. Every level is out of 32,767.
import codec
import sha256
import ./storm { Storm }
import ./thunder { Thunder }
import ./voices { Voices }

pub fn thunder_of(storm: Storm) -> Thunder { Thunder.of(storm, Voices()) }

// The thunder in a saved file.
pub fn thunder_in(file: [u8]) -> Thunder {
  Thunder { left: track_in(file, offset: 0), right: track_in(file, offset: 2) }
}

// After the header, each frame has two bytes for the left ear, and then two for the right.
fn track_in(file: [u8], offset: Int) -> List<i16> {
  file[44..].chunks(4).map(frame => i16.wrap(frame.le16(offset) else panic("a frame has two ears")))
}

// The first 16 hex digits of its SHA-256.
pub fn checksum_of(file: [u8]) -> Text { codec.hex(sha256.sha256(file)[..8]) }

// The first sample that isn't silent.
pub fn first_sound(track: [i16]) -> Int {
  track.find_where(sample => sample != 0) else panic("the track is silent")
}

// The root mean square.
pub fn level(samples: [i16]) -> F64 {
  (F64(samples.sum(sample => Int(sample) * sample)) / F64(samples.size)).sqrt()
}

// The level of each tenth of a second after the flash.
pub fn levels(track: [i16]) -> List<F64> { track.chunks(1_600).map(level) }

// The same, in whichever ear is louder then.
pub fn tenths(thunder: Thunder) -> List<F64> {
  (left, right) = (levels(thunder.left), levels(thunder.right))
  List.filled_by(left.size, i => max(left[i], right[i]))
}

pub fn top(among: [F64]) -> F64 { among.max() else panic("there are no levels") }

// The level of the loudest tenth, in the louder ear.
pub fn loudness(thunder: Thunder) -> F64 { top(tenths(thunder)) }
