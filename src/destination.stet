// The place that --save names. A run can take minutes, and an artist may edit the file meanwhile.
import file_changes { Snapshot }
import io
import system { Disk }

// The user's umask applies too. Without this, a new file would be private.
const new_file_mode = 0o666

// A path, and what was there when the run began.
pub type Destination { path: Path, seen: Sighting }

type Sighting =
  | file(contents: List<u8>?)  // This is none if the file is missing.
  | stream                     // This is anything that a save doesn't replace, such as a pipe.
  | unreadable(io.Error)

pub type SaveError { cause: io.Error }

SaveError is Shown {
  fn text(self) -> LogLine {
    if @cause.reason != :changed { return "{@cause}" }
    system.unquoted_line("\"{@cause.path}\" changed during the run")
  }
}

pub fn Destination.new(take path: Path) -> Destination {
  claim any look_at(_) returned found { found == result.seen }

  Destination { seen: look_at(path), path }
}

// Writes to a stream, or replaces a file all at once or not at all. Fails, and writes nothing,
// unless the path still holds what was seen.
pub fn Destination.save(self, contents: [u8]) {
  // Only a stream is written to without the library's check, and that's given what was seen.
  claim never uses files except [files.read, Snapshot.replace_if_unchanged, io.save_or_print]
  claim if @seen is not :stream { io.save_or_print never called }
  claim before Snapshot.replace_if_unchanged(expected, _, _, _) { @seen == :file(expected.bytes) }

  @write(contents) catch cause { fail SaveError { cause } }
}

fn Destination.write(self, contents: [u8]) {
  if @seen is :unreadable(error) { fail error }
  if look_at(@path) != @seen { fail io.error(@path, :changed) }

  if @seen is :file(bytes) {
    // This compares again once the new file is ready, and takes turns with other runs.
    Snapshot { bytes }.replace_if_unchanged(@path, contents, mode: new_file_mode)
  } else {
    io.save_or_print(@path, add => add(contents))
  }
}

fn look_at(path: Path) -> Sighting {
  is_written_directly = is_stream(path) catch e { return :unreadable(e) }
  if is_written_directly { return :stream }
  snapshot = file_changes.snapshot(path) catch e { return :unreadable(e) }
  :file(snapshot.bytes)
}

fn is_stream(path: Path) -> Bool {
  found = io.stat(path) else return false
  if found.kind != :file { return true }

  // A name such as /dev/stdout leads to a file if the stream is redirected to one. It's told from
  // an ordinary link by the fact that a save doesn't follow it.
  io.stat_no_follow(path)?.kind == :link and Disk.save_target(path) is :same
}
