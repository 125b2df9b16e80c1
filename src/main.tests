// These tests run the real main on a fake terminal. Time is simulated, so waiting takes no time.
import sockets { FakeSignals }
import system { FakeDisk, FakeEnv, FakeLog, FakeStdin, FakeStdout }
import unix { FakeTerminal }
import ./samples { compressed_starts }

fn disk_with_empty_logs() -> FakeDisk {
  var disk = FakeDisk.new()
  for name in ["sent", "receipts"] { disk.write_file(name, "") }
  disk
}

with Env = FakeEnv { vars: Map(), arguments: ["--sent", "sent", "--receipts", "receipts"] },
  Fs, Disk, FileInfo, FileControl = disk_with_empty_logs(),
  Log = FakeLog.new(),
  Signals = FakeSignals.new(),
  Stdin = FakeStdin { input: [], stays_open: true },
  Stdout, Console = FakeStdout.new(),
  Terminal = FakeTerminal.new()

test "q quits, and the terminal is put back" {
  // If the q were lost, the program would rightly keep running.
  run_as_written()
  Stdin.after(2s, "q")
  expect main() == 0 and Terminal.mode is :normal
  expect Stdout.out.contains("Receipt Watch")
}

test "Ctrl-C isn't a success" {
  run_as_written()
  Stdin.after(1s, "\x03")
  expect main() == 130
}

test "the terminal is put back after SIGTERM" {
  run_as_written()  // If the signal were lost, the program would rightly keep running.
  Signals.after(1s, :term)
  _ = main()
  expect Terminal.mode is :normal and Signals.exit_signal == :term
}

test "it says so if there's no terminal" {
  Terminal.attached = false
  expect main() == 1 and Log.lines.any(line => line.contains("can't use the terminal"))
}

test "a log that isn't there is reported before the screen opens" {
  run_as_written()
  io.remove("receipts")
  expect main() == 1 and Log.lines == [`receipt-watch: "receipts": no such file or folder`]
}

test "an old log has to be a plain file at the start" {
  run_as_written()
  option = each("--old-sent", "--old-receipts")
  if each(false, true) { io.make_folders("log.1") }
  Env.arguments += [option, "log.1"]
  expect main() == 1 and Log.lines[0].starts_with(`receipt-watch: "log.1": `)
}

test "a compressed log stops the watch from starting, whatever it's called" {
  run_as_written()
  name = each("log.gz", "log.jsonl")
  io.save("./{name}", compressed_starts[each(0..compressed_starts.size)])
  Env.arguments += [each("--old-receipts", "--receipts", "--old-sent", "--sent"), name]
  Stdin.after(1s, "q")
  expect main() == 1 and Log.lines[0].contains(name) and Log.lines[0].contains("compressed")
}

test "old logs can't stand in for live ones, or go with the demo" {
  run_as_written()
  command = each(
    "--old-sent sent --receipts receipts",
    "--sent sent --old-receipts receipts",
    "--demo --old-sent sent",
    "--demo --old-receipts receipts",
  )
  Env.arguments = command.words().map(word => copy word)
  expect main() == 2
}

test "a command line that makes no sense is refused" {
  run_as_written()
  logs: List<Text> = ["--sent", "sent", "--receipts", "receipts"]
  Env.arguments = each(logs.first_items(2), logs + ["--grace", "15m"], logs + ["--window", "24h"])
  expect main() == 2
}

test "--least-normal takes a whole number from 0 to 100" {
  run_as_written()
  (percent, code) = each(("0", 0), ("100", 0), ("101", 2), ("-1", 2), ("89.5", 2), ("90%", 2))
  Env.arguments += ["--least-normal", percent]
  Stdin.after(1s, "q")
  expect main() == code
}

test "damaged acknowledgements are reported, and left alone" {
  run_as_written()
  Fs.write_file("watch-data/acknowledged.json", "oops")
  expect main() == 1 and Log.lines[0].contains("acknowledged.json is damaged")
  expect Fs.files["watch-data/acknowledged.json"] == "oops"
}

test "acknowledgements that can't be read aren't taken to be missing" {
  run_as_written()
  io.make_folders("watch-data/acknowledged.json")
  Stdin.after(1s, "q")
  expect main() == 1 and Log.lines[0].contains("acknowledged.json")
}

test "a damaged record of batches is reported, and left alone" {
  run_as_written()
  Fs.write_file("watch-data/batches.json", "oops")
  expect main() == 1 and Log.lines[0].contains("batches.json is damaged")
  expect Fs.files["watch-data/batches.json"] == "oops"
}

test "a record of batches that can't be read isn't taken to be missing" {
  run_as_written()
  io.make_folders("watch-data/batches.json")
  Stdin.after(1s, "q")
  expect main() == 1 and Log.lines[0].contains("batches.json")
}
