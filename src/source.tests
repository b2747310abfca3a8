import system { FakeDisk }

with Fs, Disk, FileInfo, FileControl = FakeDisk.new()

test "a file that shrinks after it's opened is declined" {
  io.save("in.csv", "units\n1\n2\n")
  var watch = Watch()
  source = Source.open("in.csv", 1000, edit watch)
  io.open_to_write("in.csv").resize("units\n1\n".size)
  var chunks = Chunks(source.start, source.end, 1000)
  expect chunks.fill(source) fails Declined {}
}
