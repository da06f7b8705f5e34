// The file that a record is saved to. A run takes a while, and if someone else saves a record there
// meanwhile, writing over theirs could lose a warning.
import file_changes { Snapshot }
import io

// `found` is none for anything but a plain file or a free name, since a device may have no end.
pub type Destination { path: Path, pub readonly found: Snapshot? }

pub fn Destination.new(take path: Path) -> Destination {
  if io.stat(path) is some(stat) and stat.kind != :file { return Destination { path, found: none } }
  Destination { found: file_changes.snapshot(path), path }
}

// Replaces the file whole, or fails if it has changed since this Destination was made.
pub fn Destination.save(self, contents: [u8]) {
  // It writes only over what was found, or else to something that still isn't a plain file.
  claim never uses files except [files.read, Snapshot.replace_if_unchanged, io.save]
  claim before Snapshot.replace_if_unchanged(expected, path, _, _) {
    path == @path and @found is some(snapshot) and expected.bytes == snapshot.bytes
  }

  claim before io.save(path, _, _) {
    last io.stat(path) returned some(stat) and stat.kind != :file
  }

  found = @found else return io.save(@path, contents)
  found.replace_if_unchanged(@path, contents)
}
