// Writes a thunder as a WAV file, in 16-bit stereo.
import ./storm { sample_rate }
import ./thunder { Thunder }

const channels = 2
const bytes_per_frame = 4
const uncompressed = 1

pub fn encode(thunder: Thunder) -> List<u8> {
  // The file has every sample of both ears, in order, at the rate that the delays are counted in.
  claim result.size == 44 + 4 * thunder.left.size and result.le32(24) == 16_000
  claim every i in 0..thunder.left.size { has_frame(result, thunder, i) }

  data_size = u32(thunder.left.size * bytes_per_frame)
  var bytes = concat(["RIFF"])
  bytes.put_le32(36 + data_size)
  bytes.extend("WAVEfmt ")
  bytes.put_le32(16)
  bytes.put_le16(uncompressed)
  bytes.put_le16(channels)
  bytes.put_le32(sample_rate)
  bytes.put_le32(sample_rate * bytes_per_frame)
  bytes.put_le16(bytes_per_frame)
  bytes.put_le16(16)
  bytes.extend("data")
  bytes.put_le32(data_size)
  for i, left in thunder.left {
    invariant every earlier in 0..i { has_frame(bytes, thunder, earlier) }

    bytes.put_le16(u16.wrap(left))
    bytes.put_le16(u16.wrap(thunder.right[i]))
  }

  bytes
}

spec fn has_frame(file: [u8], thunder: Thunder, i: Int) -> Bool {
  0 <= i < min(thunder.left.size, thunder.right.size)
    and file.le16(44 + 4 * i) == u16.wrap(thunder.left[i])
    and file.le16(46 + 4 * i) == u16.wrap(thunder.right[i])
}
