import system { FakeDisk }

with Fs, Disk, FileInfo, FileControl = FakeDisk.new()

const sample: List<Text> = ["one", "", "three"]

fn written(texts: [Text]) -> List<u8> {
  var writer = Writer()
  for text in texts { writer.add(text) }
  writer.finish()
}

fn opened(bytes: [u8]) -> RecordFile {
  Fs.files["index"] = bytes
  RecordFile.open("index")
}

test "each record reads back, and there are no others" (texts: List<Text>) {
  file = opened(written(texts))
  expect file.count == texts.size
  for number, text in texts { expect file.read(number) == text.bytes }
  for number in [-1, texts.size] { expect file.read(number) fails Damaged {} }
}

test "any flipped bit is noticed, and never gives a wrong record" {
  sound = written(sample)
  for bit in 0..8 * sound.size {
    var bytes = copy sound, refusals = 0
    bytes[bit / 8] ^= u8(1) << (bit % 8)
    for number, text in sample {
      record = opened(bytes).read(number) catch _ {
        refusals += 1
        continue
      }

      expect record == text.bytes
    }

    expect refusals > 0
  }
}

test "a file that's cut short anywhere can't be opened" {
  sound = written(sample)
  for size in 0..prelude_size { expect opened(sound[..size]) fails NotAnIndex {} }
  for size in prelude_size..sound.size { expect opened(sound[..size]) fails Damaged {} }
}

test "a record that's left over from another file is refused" {
  newer = written(["uno", "", "three"])
  mixed = concat([newer[..prelude_size], written(sample)[prelude_size..]])
  expect opened(mixed).read(0) fails Damaged {}
}
