// These tests run the whole program on a simulated machine.
import extra/tui
import server/scenarios {
  HostProcess, becomes_true, read_file, remove_file, start_command, wait, write_file,
}
import ./desk { escape, log_lines, receipt_lines, sent_lines }
import ./main
import ./samples { Burst, compressed_starts, receipt, south_is_silent, start }

fn with_silent_route(story: fn()) {
  offset = start - Clock.now()
  (sent, received) =
    log_lines(south_is_silent().map(burst => Burst { ..burst, age: burst.age + offset }))
  scenarios.run(main.main, autostart: false, files: [("sent", sent), ("receipts", received)], story)
}

// Returns a sending log in which these messages are 20 minutes old.
fn overdue_lines(ids: [Str]) -> Text {
  age = start - Clock.now() + 20m
  sent_lines(ids.map(id => samples.sent(id, age)))
}

fn start_watch() -> HostProcess {
  start_command("--sent sent --receipts receipts", has_terminal: true)
}

fn is_showing(watch: HostProcess, text: Str) -> Bool {
  var pane = tui.Pane.new(80, 24, 0)
  _ = pane.push(watch.terminal_output().bytes)
  pane.frame(0).text().contains(text)
}

fn shows(watch: HostProcess, text: Str) -> Bool { becomes_true(5s, () => is_showing(watch, text)) }

fn saved_count() -> Int? {
  (try read_file("watch-data/resend-south.jsonl")).count("}\n")
}

test "two operators can acknowledge and save at the same time" with scenarios {
  with_silent_route(() => {
    watches = [start_watch(), start_watch()]
    for watch in watches { expect shows(watch, "Silent for") }
    simulate(only: [], () => {
      for watch in watches { watch.type_text("\ras") }

      // The simulation may pause one for seconds, and meanwhile the other's remark goes away.
      var saving: List<HostProcess> = copy watches[..]
      expect becomes_true(1m, () => {
        saving.retain(watch => not is_showing(watch, "Saved 20 messages"))
        saving.is_empty()
      })
    })

    expect saved_count() == 20 and shows(start_watch(), "silent ✓")
  })
}

test "whatever fails during a save, the list is whole or absent, and the watch can start again"
    with scenarios {
  set_time_limit(120s)
  with_silent_route(() => {
    watch = start_watch()
    expect shows(watch, "Silent for")
    simulate(() => {
      watch.type_text("\ras")
      wait(1s)
    })

    watch.signal(:kill)
    expect saved_count() is none or saved_count() == 20
    expect shows(start_watch(), "Silent for")
  })
}

test "whatever fails during a handover, its messages are waiting or can be handed over again"
    with scenarios {
  set_time_limit(120s)
  files: List<(Str, [u8])> = [("sent", overdue_lines(["m1", "m2"])), ("receipts", "")]
  scenarios.run(main.main, autostart: false, files: files, () => {
    first = start_watch()
    expect shows(first, "2 messages")

    simulate(() => {
      first.type_text("\rh")
      wait(500ms)
    })

    first.signal(:kill)
    path = "watch-data/outbox/batch-000001.jsonl"
    taken = read_file(path)
    if taken is some(lines) {
      expect lines.count("}\n") == 2
      remove_file(path)
    }

    second = start_watch()
    expect shows(second, "2 messages")
    second.type_text("\r")
    expect shows(second, "Worth resending: ")
    if taken is not none or not is_showing(second, "Worth resending: 2") {
      expect is_showing(second, "Worth resending: 0")
      second.type_text("bry")
      expect shows(second, "Released batch 1")
      second.type_text(escape)
    }

    expect shows(second, "Worth resending: 2")
  })
}

test "every log that's named is read, and judged with the window and grace that were given"
    with scenarios {
  age = each("", "old-")
  offset = start - Clock.now()
  (old_sent, old_received) =
    log_lines([Burst { route: "north", age: 20m + offset, count: 3, confirmed: 2 }])
  (sent, received) = log_lines([Burst { route: "north", age: 8m + offset, count: 4, confirmed: 4 }])
  files: List<(Str, [u8])> = [
    ("sent.1", old_sent),
    ("sent", sent),
    ("receipts.1", old_received),
    ("receipts", received),
  ]
  scenarios.run(main.main, autostart: false, files: files, () => {
    logs = "--{age}sent sent.1 --sent sent --{age}receipts receipts.1 --receipts receipts"
    watch = start_command("{logs} --window 30m --grace 5m", has_terminal: true)
    expect shows(watch, "6 of 7 messages confirmed in the last 30m")
    expect shows(watch, "Judged from 5m old")
  })
}

test "the least normal is 90%, unless another is given" with scenarios {
  (option, normal) = each(("", 18), ("--least-normal 0", 10), ("--least-normal 70", 14))
  offset = start - Clock.now()
  (sent, received) = log_lines([
    Burst { route: "north", age: 1h + offset, count: 50, confirmed: 25 },
    Burst { route: "north", age: 5m + offset, count: 20, confirmed: 10 },
  ])
  scenarios.run(main.main, autostart: false, files: [("s", sent), ("r", received)], () => {
    watch = start_command("--sent s --receipts r {option}", has_terminal: true)
    expect shows(watch, "where {normal} would be normal")
  })
}

test "Ctrl-C quits while the watch is asking about a release" with scenarios {
  with_silent_route(() => {
    watch = start_watch()
    expect shows(watch, "Silent for")
    watch.type_text("\rh")
    expect shows(watch, "Handed over batch 1")
    remove_file("watch-data/outbox/batch-000001.jsonl")
    watch.type_text("br")
    expect shows(watch, "Release batch 1?")
    watch.type_text("\x03")
    expect watch.wait_for_exit(5s) == 130
  })
}

test "an old log can go without stopping saves, and a live one can't" with scenarios {
  files: List<(Str, [u8])> = [("s", overdue_lines(["m1", "m2"])), ("r", "")]
  scenarios.run(main.main, autostart: false, files: files, () => {
    write_file("r.1", receipt_lines([receipt("m1/1", :delivered)]))
    watch = start_command("--sent s --old-receipts r.1 --receipts r", has_terminal: true)
    expect shows(watch, "2 messages")
    watch.type_text("\r")

    remove_file("r.1")
    for is_replaced in [false, true] {
      if is_replaced {
        write_file("r.1", receipt_lines([receipt("m2/1", :delivered)]))
      }

      wait(15s)
      expect not is_showing(watch, "Can't read") and not is_showing(watch, "Saved")
      watch.type_text("s")
      expect shows(watch, "Saved 1 message ")
      expect read_file("watch-data/resend-north.jsonl")?.starts_with(`{"message":"m2"`) == true
    }

    remove_file("r")
    watch.type_text("s")
    expect shows(watch, "Not saved: the logs") and shows(watch, "Can't read r: ")
  })
}

test "an old log that has been read can be compressed, with no warning" with scenarios {
  delivery = receipt_lines([receipt("m1/1", :delivered)])
  files: List<(Str, [u8])> = [("s", overdue_lines(["m1"])), ("r", ""), ("r.1", delivery)]
  scenarios.run(main.main, autostart: false, files: files, () => {
    watch = start_command("--sent s --old-receipts r.1 --receipts r", has_terminal: true)
    expect shows(watch, "1 message")
    write_file("r.1.gz", compressed_starts[0])
    remove_file("r.1")
    wait(2s)
    watch.type_text("\rh")
    expect shows(watch, "Nothing to hand over") and is_showing(watch, "Worth resending: 0")
    expect not is_showing(watch, "Can't read") and not is_showing(watch, "skipped")
  })
}

test "the demo starts afresh, and leaves the real acknowledgements and batches alone"
    with scenarios {
  set_time_limit(120s)
  files: List<(Str, [u8])> = [
    ("watch-data/acknowledged.json", "real"),
    ("watch-data/demo/acknowledged.json", "stale"),
    ("watch-data/batches.json", "real"),
    ("watch-data/demo/batches.json", "stale"),
    ("watch-data/outbox/batch-000001.jsonl", "real"),
    ("watch-data/demo/outbox/batch-000001.jsonl", "stale"),
  ]
  scenarios.run(main.main, autostart: false, files: files, () => {
    expect shows(start_command("--demo", has_terminal: true), "2 routes in trouble")
    for name in ["acknowledged.json", "batches.json", "outbox/batch-000001.jsonl"] {
      expect read_file("watch-data/{name}") == "real"
      expect read_file("watch-data/demo/{name}") is none
    }
  })
}

test "the demo keeps to its own folder" with scenarios {
  set_time_limit(120s)
  scenarios.run(main.main, autostart: false, () => {
    demo = start_command("--demo --out here", has_terminal: true)
    expect shows(demo, "2 routes in trouble")
    demo.type_text("\rsq")
    expect demo.wait_for_exit(5s) == 0
    expect read_file("here/demo/resend-borealis-de.jsonl") is not none
  })
}
