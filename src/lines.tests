import system { FakeDisk }

with Fs, Disk, FileInfo, FileControl = FakeDisk.new()

test "only a newline ends a line, with or without a byte-order mark" {
  ending = each("", "\r", "\n", "\r\n")
  io.save("file", "{each("", byte_order_mark)}text{ending}")
  var input = LineReader.open("file")
  expect input.read()?.has_ending == ending.ends_with("\n")
  expect input.read() is none
  expect input.lines_read == 1
}
