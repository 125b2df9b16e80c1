import system { FakeDisk }

with Fs, Disk, FileInfo, FileControl = FakeDisk.new()

fn following(contents: Str) -> Follower {
  io.save("log", contents)
  Follower.open("log")
}

fn append(path: Path, text: Str) { io.open_to_write(path).add(text) }

// Returns the new lines, each after its number.
fn Follower.new_lines(edit self) -> List<Text> {
  var lines = List<Text>()
  while @poll((number, line) => lines.push("{number} {line.utf8_lossy()}")) == :behind {}
  lines
}

test "half a line waits for the rest" {
  var log = following("one\ntw")
  expect log.new_lines() == ["1 one"] and log.new_lines().is_empty()
  append("log", "o\nthree\n")
  expect log.new_lines() == ["2 two", "3 three"]
}

test "however the writes are cut up, each line comes once" (cuts: List<u8>) {
  text = "alpha\nbeta\n\ngamma\n"
  var log = following(""), lines = List<Text>(), written = 0
  for cut in cuts {
    end = min(written + cut % 8, text.size)
    append("log", text[written..end])
    written = end
    lines += log.new_lines()
  }

  append("log", text[written..])
  expect lines + log.new_lines() == ["1 alpha", "2 beta", "3 ", "4 gamma"]
}

test "a long log is read in several polls" {
  line = "x".repeat(chunk_bytes + 10)
  var log = following("{line}\nend\n")
  expect log.poll((_, _) => {}) == :behind
  expect log.new_lines() == ["1 {line}", "2 end"]
}

test "nothing is lost in a rotation" {
  var log = following("one\n")
  expect log.new_lines() == ["1 one"]
  io.rename("log", "log.1")
  expect log.new_lines() fails io.Error { reason: :missing, .. }

  io.save("log", "")
  expect log.new_lines().is_empty()
  append("log.1", "two\nthree")
  append("log", "four\n")
  expect log.new_lines() == ["2 two", "3 three", "1 four"]
}

test "a truncated log is read from its start, even if it has grown again" {
  var log = following("one\ntwo\nthr")
  _ = log.new_lines()
  io.open_to_write("log").resize(0)
  line = each("a", "abcdefghij", "a line that is longer than the old log")
  append("log", "{line}\n")
  expect log.new_lines() == ["1 {line}"]
}

test "a folder isn't a log" {
  io.make_folders("logs")
  expect Follower.open("logs") fails io.Error { reason: :not_file, .. }
}
