// Sound as WAV files.
import codec

pub fn mono(samples: [i16], per_second: u32) -> List<u8> {
  claim result.size == 44 + 2 * samples.size

  var file = copy "RIFF".bytes
  file.put_le32(u32(36 + 2 * samples.size))
  file.extend("WAVEfmt ")
  file.put_le32(16)  // The size of the next six fields.
  file.put_le16(1)   // Plain PCM.
  file.put_le16(1)   // Channels.
  file.put_le32(per_second)
  file.put_le32(2 * per_second)  // Bytes a second.
  file.put_le16(2)               // Bytes a sample.
  file.put_le16(16)              // Bits a sample.
  file.extend("data")
  file.put_le32(u32(2 * samples.size))
  for sample in samples { file.put_le16(u16.wrap(sample)) }
  file
}

test "a file has a 44-byte header, and then each sample with its low byte first" {
  expect codec.hex(mono([258, -2], 48_000))
    == "524946462800000057415645666d7420100000000100010080bb0000007701000200100064617461"
      + "040000000201feff"
}
