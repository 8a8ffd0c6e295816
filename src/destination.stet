// Saves an index where the user asked, in place of nothing but another index or an empty file.
import file_changes
import io
import ./records

pub data Occupied { path: Text }

pub Occupied is Shown {
  fn text(self) -> Text { "the build would overwrite {@path}, which isn't an index" }
}

// Fails if there's a file here that has to be kept. It reads only the start, since that file could
// be a catalog of any size.
pub fn refuse_if_occupied(path: Path) {
  if io.stat(path)?.kind != :file { return }  // Reading a pipe or a terminal would wait.
  var start = [u8(0); records.magic_size]
  size = io.open(path).read_at(0, edit start)
  refuse_unless_replaceable(path, start[..size])
}

fn refuse_unless_replaceable(path: Path, contents: [u8]) {
  if not (contents.is_empty() or records.has_magic(contents)) {
    fail Occupied { path: path.display() }
  }
}

type Way = create | replace | write_directly

// `io.stat` follows links, and can't tell which names are the system's own, so some outputs turn
// out to need another way once the first has been tried:
//
//   the output                           first            then
//   a free name                          create
//   a file, or a link to one             replace
//   a pipe or a device                   write_directly
//   a link to nothing                    create           replace
//   a file that arrives during the save  create           replace
//   a file that changes during the save  replace          replace
//   a free name in /dev                  create           write_directly
//   a file behind a name like /dev/fd/3  replace          write_directly
fn first_way(path: Path) -> Way {
  match io.stat(path)?.kind {
    none => :create
    some(:file) => :replace
    else => :write_directly
  }
}

fn next_way(tried: Way, failure: io.Error) -> Way {
  match (tried, failure.reason) {
    (:create, :exists) | (:replace, :changed) => :replace
    (:create, :invalid) | (:replace, :invalid) => :write_directly  // The name is in /dev.
    else => fail failure
  }
}

pub fn save(path: Path, index: [u8]) {
  claim if succeeds { was_saved(path, index) }

  var way = first_way(path)
  while attempt(way, path, index) is some(failure) { way = next_way(way, failure) }
}

// Returns why the write failed, or none if it didn't. It fails if the output has to be kept or
// can't be read, since no other way may be tried then.
fn attempt(way: Way, path: Path, index: [u8]) -> io.Error? {
  claim if succeeds and result is none { was_saved(path, index) }

  match way {
    :create => io.save_new(path, index) catch e { return e }
    :replace => {
      // A file can arrive while the index is being written, and `io.save` wouldn't notice.
      found = read_replaceable(path)
      found.replace_if_unchanged(path, index) catch e { return e }
    }
    :write_directly => {
      refuse_if_occupied(path)
      io.save(path, index) catch e { return e }
    }
  }

  none
}

// The first look only saves reading all of a huge catalog. The second is the one that protects the
// file, since it's of the very bytes that would be replaced.
fn read_replaceable(path: Path) -> file_changes.Snapshot {
  refuse_if_occupied(path)
  found = file_changes.snapshot(path)
  if found.bytes is some(contents) { refuse_unless_replaceable(path, contents) }
  found
}

spec fn was_saved(path: Path, index: [u8]) -> Bool {
  io.save_new(path, index) returned _
    or file_changes.Snapshot.replace_if_unchanged(_, path, index) returned _
    or io.save(path, index) returned _
}
