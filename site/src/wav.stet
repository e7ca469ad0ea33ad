// Writes a thunder as a WAV file, in 16-bit stereo.
import ./storm { sample_rate }
import ./thunder { Thunder }

const channels = 2
const bytes_per_frame = 4
const uncompressed = 1

pub fn encode(thunder: Thunder) -> List<u8> {
  data_size = u32(thunder.left.size * bytes_per_frame)
  var bytes = concat(["RIFF"])
  bytes.put_le32(36 + data_size)
  bytes.extend("WAVEfmt ")
  bytes.put_le32(16)
  bytes.put_le16(uncompressed)
  bytes.put_le16(channels)
  bytes.put_le32(sample_rate)
  bytes.put_le32(sample_rate * bytes_per_frame)
  bytes.put_le16(bytes_per_frame)
  bytes.put_le16(16)
  bytes.extend("data")
  bytes.put_le32(data_size)
  for i, left in thunder.left {
    bytes.put_le16(u16.wrap(left))
    bytes.put_le16(u16.wrap(thunder.right[i]))
  }

  bytes
}
