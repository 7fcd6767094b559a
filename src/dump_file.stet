// A dump that's read more than once, and so has to be a regular file that stays the same.
import io
import xxh
import ./refusals { Changed }
import ./statements { Stretch }

pub type DumpFile { path: Path, file: io.File, stat: io.Stat, checksum: u64? = none }

pub data NotRegular {}

// `path` is none for standard input.
pub fn DumpFile.new(take path: Path?) -> DumpFile {
  name = path else fail NotRegular {}
  file = io.open(name)
  stat = file.stat()
  if stat.kind != :file { fail NotRegular {} }
  DumpFile { path: name, file, stat }
}

// Passes on each chunk, and then fails if the file has changed since it was opened. A change can
// leave its size and time alone, so its bytes are compared with the last reading's too.
pub fn DumpFile.read_all<E>(edit self, handle: fn([u8]) fails E) {
  var hash = xxh.Xxh64.new()
  @read_range(0, @stat.size, chunk => {
    hash.add(chunk)
    handle(chunk)
  })

  if @checksum is some(earlier) and earlier != hash.digest() { fail Changed {} }
  if io.stat(@path) != @stat { fail Changed {} }
  @checksum = hash.digest()
}

pub fn DumpFile.read<E>(self, stretch: Stretch, handle: fn([u8]) fails E) {
  @read_range(stretch.start, stretch.end, handle)
}

fn DumpFile.read_range<E>(self, start: Size, end: Int, handle: fn([u8]) fails E) {
  var reader = @file.reader(at: start, max_bytes: end - start)
  loop {
    // That's how a reader says that the file has shrunk.
    next = reader.next() catch io.Error { reason: :busy, .. } { fail Changed {} }
    handle(next else return)
  }
}
