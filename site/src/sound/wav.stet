// Writes a WAV file with one channel of 16-bit samples.

const bytes_per_sample = 2

// Each sample is from -1 to 1.
pub fn encode(samples: [F32], sample_rate: u16) -> List<u8> {
  data_size = u32(samples.size * bytes_per_sample)
  var file = List<u8>()
  file.extend("RIFF")
  file.put_le32(36 + data_size)  // The size of all that follows.
  file.extend("WAVEfmt ")
  file.put_le32(16)  // The size of the next six fields.
  file.put_le16(1)   // The samples aren't compressed.
  file.put_le16(1)   // There's one channel.
  file.put_le32(sample_rate)
  file.put_le32(u32(sample_rate) * bytes_per_sample)
  file.put_le16(bytes_per_sample)
  file.put_le16(8 * bytes_per_sample)
  file.extend("data")
  file.put_le32(data_size)
  for sample in samples {
    file.put_le16(u16.wrap((F64(sample) * 32767.0).to_int_clamped(-32767, 32767)))
  }

  file
}

test "a file has the standard header, and a sample that's too loud doesn't wrap round" {
  file = encode([0.0, -1.0, 2.0], 44100)
  expect file[..4] == "RIFF".bytes and file.le32(4) == u32(file.size - 8)
  expect file[8..44] == concat([
    "WAVEfmt ",
    [16, 0, 0, 0, 1, 0, 1, 0, 0x44, 0xac, 0, 0, 0x88, 0x58, 1, 0, 2, 0, 16, 0],
    "data",
    [6, 0, 0, 0],
  ])
  expect file[44..] == [0, 0, 0x01, 0x80, 0xff, 0x7f]
}
