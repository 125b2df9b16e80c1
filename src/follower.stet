// Follows a log of JSON lines as it grows, and carries on when it's rotated or truncated.
import io
import json

// One poll reads no more, so that keys still work while a long log is being read.
const chunk_bytes = 1 << 20

// This many of the last bytes read are looked at again, to see whether the file was rewritten.
const remembered_bytes = 256

// A compressed file begins with one of these.
const signatures: List<List<u8>> = [
  [0x1f, 0x8b],                      // gzip
  ['B', 'Z', 'h'],                   // bzip2
  [0xfd, '7', 'z', 'X', 'Z', 0x00],  // xz
  [0x28, 0xb5, 0x2f, 0xfd],          // zstd
  [0x50, 0x2a, 0x4d, 0x18],          // zstd, as pzstd writes it
]

pub data CompressedLog { name: Text }

type Position {
  offset: Int = 0,
  line_count: Int = 0,
  unfinished_line: List<u8> = [],
  last_bytes: List<u8> = [],
}

// A live log is a name, which may lead to one file after another. An old log is just one file, and
// is finished when that loses its name.
pub type Role = live | old_log

pub type Follower { path: Path, role: Role, file: io.File, position: Position = Position {} }

pub type Progress = caught_up | behind | finished

pub fn Follower.open(path: Path, role: Role = :live) -> Follower {
  Follower { path, role, file: open_log(path) }
}

// Reading a pipe would freeze the screen while its writer was quiet, and a compressed log would
// seem to have no records.
fn open_log(path: Path) -> io.File {
  file = io.open(path)
  if file.stat().kind != :file { fail file.error(:not_file) }
  if is_compressed(file) { fail CompressedLog { name: file.name } }
  file
}

fn is_compressed(file: io.File) -> Bool {
  var start = [u8(0); 6]  // This has room for the longest signature.
  size = file.read_at(0, edit start)
  signatures.any(signature => start[..size].starts_with(signature))
}

pub fn Follower.name(self) -> Str { @file.name }

// Calls `handle` with the number and the bytes of each new line that's complete. After a failure,
// the next poll carries on from the same place.
pub fn Follower.poll(edit self, handle: fn(Int, [u8])) -> Progress {
  // It's behind until it has reached the end of its file, by a read that didn't come short.
  claim if succeeds and result != :behind {
    last io.File.read_exact returned some(_)
      and any io.File.stat(_) returned read_from { @position.offset == read_from.size }
  }

  // Only an old log is ever finished, and not while its name leads to its file.
  claim if succeeds and result == :finished {
    @role == :old_log and every io.stat(_) returned named {
      every io.File.stat(_) returned read_from {
        not (named is some(found) and found.kind == :file and found.is_same_file(read_from))
      }
    }
  }

  // It hasn't caught up unless the log's name leads to a plain file, which is this one or is empty.
  claim if succeeds and result == :caught_up {
    any io.stat(_) returned some(found) {
      found.kind == :file
        and (found.size == 0
          or any io.File.stat(_) returned read_from { found.is_same_file(read_from) })
    }
  }

  // The name is looked at first, so that the old file is read to its end after any rotation.
  named = io.stat(@path) catch e {
    is_loop_of_links = e.reason == :invalid
    if @role == :old_log and is_loop_of_links { none } else { fail e }
  }

  opened = @file.stat()
  if opened.size < @position.offset or @was_rewritten() { @position = Position {} }

  size = min(opened.size - @position.offset, chunk_bytes)
  chunk = @file.read_exact(@position.offset, size) else return :behind  // It has just shrunk.

  // This fails until the log's name leads to something that can be read.
  if @role == :live and is_compressed(@file) {
    @position = Position {}
    @file = open_log(@path)
    return :behind
  }

  @position.advance(chunk, handle)
  if @position.offset < opened.size { return :behind }
  @position.read_last_line_if_whole(handle)

  if @role == :old_log {
    if named is some(found) and found.kind == :file and found.is_same_file(opened) {
      return :caught_up
    }

    @position.end_last_line(handle)
    return :finished
  }

  current = named else fail @file.error(:missing)
  if current.kind != :file { fail @file.error(:not_file) }

  // The gateway may go on writing to a rotated file until it has started on the new one.
  if current.is_same_file(opened) or current.size == 0 { return :caught_up }

  @file = open_log(@path)
  @position.end_last_line(handle)
  @position = Position {}
  :behind
}

fn Follower.was_rewritten(self) -> Bool {
  remembered = @position.last_bytes
  @file.read_exact(@position.offset - remembered.size, remembered.size) != remembered
}

fn Position.advance(edit self, chunk: [u8], handle: fn(Int, [u8])) {
  @offset += chunk.size
  @last_bytes = copy (@last_bytes + chunk.last_items(remembered_bytes)).last_items(remembered_bytes)

  var rest = chunk
  while rest.find('\n') is some(end) {
    @unfinished_line.extend(rest[..end])
    @line_count += 1
    handle(@line_count, @unfinished_line)
    @unfinished_line.clear()
    rest = rest[end + 1..]
  }

  @unfinished_line.extend(rest)
}

// A log's last line needn't end with a newline. If one comes later, it finishes a blank line with
// the same number.
fn Position.read_last_line_if_whole(edit self, handle: fn(Int, [u8])) {
  if not is_whole_object(@unfinished_line) { return }
  handle(@line_count + 1, @unfinished_line)
  @unfinished_line.clear()
}

// Once a file is done with, half a line will never be completed.
fn Position.end_last_line(edit self, handle: fn(Int, [u8])) {
  if @unfinished_line.is_empty() { return }
  @line_count += 1
  handle(@line_count, @unfinished_line)
  @unfinished_line.clear()
}

// No part of a JSON object is valid JSON until its last brace has been written.
fn is_whole_object(line: [u8]) -> Bool {
  if not line.trim().ends_with("}") { return false }
  only_syntax = json.Options { allow_duplicates: true, keep_deeper_raw: true }
  _ = json.parse_with(line, only_syntax) catch _ { return false }
  true
}
