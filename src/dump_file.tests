import system { FakeDisk }

with Fs, Disk, FileInfo, FileControl = FakeDisk.new()

fn DumpFile.text(edit self) -> Text {
  var bytes = List<u8>()
  @read_all(chunk => bytes.extend(chunk))
  bytes.utf8_lossy()
}

test "a file can be read again, but not once it has changed or been replaced" {
  io.save("dump", "one")
  var file = DumpFile("dump")
  expect file.text() == "one" and file.text() == "one"
  text = each("two", "on", "one more")
  if each(true, false) { io.save("dump", text) } else { Fs.files["dump"] = copy text.bytes }
  expect file.text() fails Changed {}
}
