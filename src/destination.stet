// Saves an index where the user asked, in place of nothing but another index or an empty file.
import file_changes
import io
import ./records

pub data Occupied { path: Text }

pub Occupied is Shown {
  fn text(self) -> Text { "the build would overwrite {@path}, which isn't an index" }
}

// Fails if there's a file here that has to be kept. It reads only the start, since that file could
// be a catalog of any size.
pub fn check(path: Path) {
  if io.stat(path)?.kind != :file { return }  // Reading a pipe or a terminal would wait.
  var start = [u8(0); records.magic_size]
  size = io.open(path).read_at(0, edit start)
  check_contents(path, start[..size])
}

fn check_contents(path: Path, contents: [u8]) {
  if not (contents.is_empty() or records.has_magic(contents)) {
    fail Occupied { path: path.display() }
  }
}

pub fn save(path: Path, index: [u8]) {
  claim if succeeds { was_saved(path, index) }

  match io.stat(path)?.kind {
    none => create(path, index)
    some(:file) => overwrite(path, index)
    else => write_directly(path, index)
  }
}

fn create(path: Path, index: [u8]) {
  io.save_new(path, index) catch e {
    match e.reason {
      :exists => overwrite(path, index)  // A file has just arrived, or it's a link to nothing.
      :invalid => write_directly(path, index)  // It's a name in /dev.
      else => fail e
    }
  }
}

// A file can arrive while the index is being written and synced, and `io.save` wouldn't notice.
fn overwrite(path: Path, index: [u8]) {
  claim if succeeds { was_saved(path, index) }

  loop {
    check(path)
    found = file_changes.snapshot(path)
    if found.bytes is some(contents) { check_contents(path, contents) }
    found.replace_if_unchanged(path, index) catch e {
      match e.reason {
        :changed => continue
        :invalid => write_directly(path, index)  // It's a name such as /dev/stdout.
        else => fail e
      }
    }

    return
  }
}

fn write_directly(path: Path, index: [u8]) {
  check(path)
  io.save(path, index)
}

spec fn was_saved(path: Path, index: [u8]) -> Bool {
  io.save_new(path, index) returned _
    or file_changes.Snapshot.replace_if_unchanged(_, path, index) returned _
    or io.save(path, index) returned _
}
