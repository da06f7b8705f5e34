// The file that a record is saved to. Writing over any record but the one that this run followed
// could lose a warning, whether it was there already or someone else saves it during the run.
import file_changes { Snapshot }
import io
import ./invalid { Invalid }

// `found` is none for anything but a plain file or a free name, since a device may have no end.
pub type Destination { path: Path, pub readonly found: Snapshot? }

pub fn Destination.new(take path: Path) -> Destination {
  if is_special(path) { return Destination { path, found: none } }
  Destination { found: file_changes.snapshot(path), path }
}

// Whether something other than a plain file has this name.
fn is_special(path: Path) -> Bool { io.stat(path) is some(stat) and stat.kind != :file }

// Refuses a file that has anything in it but `followed`, the bytes that this run read by --last.
pub fn Destination.check_replaceable(self, followed: List<u8>?) {
  contents = @found?.bytes else return
  if contents.is_empty() or followed == contents { return }

  // Another run may have saved it just before --last was read, which is no mistake of the user's.
  if file_changes.snapshot(@path).bytes != contents { fail io.error(@path, :changed) }
  fail Invalid {
    reason: "--save would replace {@path}, which isn't the record that this run followed. "
      + "Follow it with --last, remove it or choose another name",
  }
}

// Replaces the file whole, or fails if it has changed since this Destination was made.
pub fn Destination.save(self, contents: [u8]) {
  // It writes only over what was found, or else to something that still isn't a plain file.
  claim never uses files except [files.read, Snapshot.replace_if_unchanged, io.save]
  claim before Snapshot.replace_if_unchanged(expected, path, _, _) {
    path == @path and @found is some(snapshot) and expected.bytes == snapshot.bytes
  }

  claim before io.save(path, _, _) {
    last io.stat(path) returned some(stat) and stat.kind != :file
  }

  if @found is some(found) { return found.replace_if_unchanged(@path, contents) }
  if not is_special(@path) { fail io.error(@path, :changed) }
  io.save(@path, contents)
}
