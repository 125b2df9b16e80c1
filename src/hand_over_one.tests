// What an operator sees and the gateway gets when one message is handed over with m.
import io
import system { FakeDisk }
import tasks
import ./desk { Desk, down, escape, log_failed, log_sent, log_status, page_down, up }
import ./records { Sending, Status }
import ./samples { numbered, sent, start }
import ./saved_files { batch_file, batch_path, outbox_folder }

with Fs, Disk, FileInfo, FileControl = FakeDisk.new()

fn has_made_no_batch() -> Bool { not Fs.files.any((path, _) => path.contains("batch")) }

test "m asks first, so the operator can tell that the highlight has passed to another customer" {
  log_failed(List.filled_by(9, index => numbered(index + 1)))
  var desk = Desk([])
  _ = desk.press("\r{down}{down}")
  expect desk.highlighted_message() == "m7"
  log_status([numbered(7)], :delivered)
  _ = desk.wait(1s)
  desk.look()
  screen = desk.press("m")
  expect has_made_no_batch() and screen.contains("Hand over m6 to +447700900106?")

  desk.look()
  expect not desk.press("\x08").contains("Hand over m6")
  _ = desk.press("y")
  for _ in 0..30 {
    _ = desk.press("m")
    _ = desk.wait(33ms)
  }

  expect has_made_no_batch()
}

test "y hands over the message that was asked about, unless the logs have ruled it out since" {
  log_failed([numbered(1)])
  var desk = Desk([])
  expect desk.press("\rm").contains("Hand over m1 to +447700900101?")
  log_failed([numbered(2)])
  _ = desk.wait(1s)
  desk.look()
  expect desk.press("y").contains("Handed over batch 1: m1") and batch_file(1) == "m1"

  expect desk.press("m").contains("Hand over m2 to +447700900102?")
  log_status([numbered(2)], :delivered)
  desk.look()
  expect desk.press("y").contains("Not handed over: m2 was delivered.")
  expect io.list_names(outbox_folder).size == 1 and desk.app.watch.batches.next_number == 2
}

test "m hands over the highlighted message alone, and leaves the rest for h" {
  log_failed([sent("m1"), sent("m2"), sent("m3")])
  var desk = Desk([])
  expect desk.press_and_agree("\r{down}m").contains("Handed over batch 1: m2\n")
  expect io.read_text(batch_path(1))
    == `{"message":"m2","route":"north","to":"+4477","expires":"2027-01-08T12:40:00.000Z","reason":"failed"}`
      + "\n"
  expect desk.resend_count("north") == 2
  expect desk.press("h").contains("Handed over batch 2") and batch_file(2) == "m1 m3"
}

test "a fresh message can be handed over from among all messages, and stays fresh" {
  log_sent([sent("m1", 10s)])
  var desk = Desk([])
  expect desk.app.watch.routes[0].health.fresh_count == 1 and desk.resend_count("north") == 0
  before = copy desk.app.watch.routes
  expect desk.press("\rm").contains("Nothing to hand over.") and has_made_no_batch()
  expect desk.press_and_agree("fm").contains("fresh, in batch 1") and batch_file(1) == "m1"
  expect io.read_text(batch_path(1)).contains(`"unconfirmed"`) and desk.app.watch.routes == before
}

test "a rejected message's batch is followed like any other, and a release doesn't list it" {
  for part, status in [Status.delivered, Status.rejected] {
    record = Sending { ..sent("m1"), id: "p{part}", part: part + 1, parts: 2 }
    log_sent([record])
    log_status([record], status)
  }

  var desk = Desk([])
  expect desk.resend_count("north") == 0
  expect desk.press_and_agree("\rfm").contains("Handed over batch 1: m1") and batch_file(1) == "m1"
  expect io.read_text(batch_path(1)).contains(`"failed"`)

  desk = Desk.open(start)
  expect desk.press("b").contains("│1 09:00:00 1 0 0 0 0 1 │")
  expect not desk.wait(10m - 1s).contains("stuck") and desk.wait(1s).contains("1 batch stuck")
  io.remove(batch_path(1))
  expect desk.press("ry{escape}").contains("Released batch 1.") and desk.resend_count("north") == 0
  expect desk.press("\rh").contains("Nothing to hand over.")
  expect desk.press_and_agree("fm").contains("Handed over batch 2: m1")
}

test "m is refused for a message that has been resent, and takes its resend" {
  log_failed([sent("m1"), sent("n1", 5m, "south", "m1")])
  var desk = Desk([])
  _ = desk.open_route("north")
  expect desk.press("fm").contains("Not handed over: m1 has been resent.") and has_made_no_batch()
  _ = desk.press(escape)
  _ = desk.open_route("south")
  expect desk.press_and_agree("m").contains("Handed over batch 1: n1") and batch_file(1) == "n1"
}

test "m is refused for a message with a newer attempt, and takes that one" {
  log_failed([sent("m2", each(30m, 20m), replaces: "m1"), sent("m3", replaces: "m1")])
  var desk = Desk([])
  expect desk.press("\rf{down}m").contains("Not handed over: m2 has a newer attempt, m3 on north.")
  expect has_made_no_batch()
  expect desk.press_and_agree("{up}m").contains("Handed over batch 1: m3") and batch_file(1) == "m3"
}

test "a message that the screen hasn't shown doesn't take the highlighted one's place" {
  log_failed([sent("m1")])
  var desk = Desk([])
  _ = desk.press(each("\r", "\rf"))
  log_failed([sent("m2", 0s)])
  expect desk.press_and_agree("m").contains("Handed over batch 1: m1") and batch_file(1) == "m1"
  expect desk.resend_count("north") == 1
}

test "m leaves a silent route's health and tick alone, and the rest of its list for H" {
  log_sent(List.filled_by(50, index => sent("m{index}", 2h)))
  var desk = Desk([])
  before = desk.press("\ra{escape}")
  health = desk.app.watch.routes[0].health
  expect desk.press("m") == before and has_made_no_batch()
  expect desk.press_and_agree("\rm").contains("Handed over batch 1: m49") and batch_file(1) == "m49"
  expect io.read_text(batch_path(1)).contains(`"unconfirmed"`)
  expect desk.press(escape).contains("north silent ✓") and desk.app.watch.routes[0].health == health
  expect desk.resend_count("north") == 49
  expect desk.press("H").contains("batch 2: 49 messages") and not batch_file(2).contains("m49")
}

test "m does nothing among the batches, or while a dialog is open" {
  io.save("receipts", "oops\n")
  log_failed([sent("m1")])
  var desk = Desk([])
  before = desk.press("\r" + each("b", "\r", "?", "??", "l"))
  expect desk.press("m") == before and has_made_no_batch()
}

test "m hands over nothing if the highlighted message is ruled out by what the screen hasn't shown" {
  (m1, m2) = (sent("m1", 30m), sent("m2", replaces: "m1"))
  log_failed([Sending { ..sent("other", 40m), expires: start + 72h }, m1, m2])
  var desk = Desk([])
  _ = desk.press(each("\r", "\rf"))

  // The checks are made both before asking and after the answer.
  key = each("m", "y")
  if key == "y" {
    expect desk.press("m").contains("Hand over m2 ")
    desk.look()
  }

  reason = match each(0..7) {
    0 => {
      log_status([m2], :delivered)
      "m2 was delivered."
    }
    1 => {
      log_status([m1], :delivered)
      "m2 was delivered as m1."
    }
    2 => {
      log_failed([sent("m3", 0s, replaces: "m2")])
      "m2 has been resent."
    }
    3 => {
      desk.now = m2.expires
      "m2 has expired."
    }
    4 => {
      desk.now += 25h
      "m2 has expired and been forgotten."
    }
    5 => {
      io.remove("receipts")
      "the logs haven't been read"
    }
    else => {
      io.save("receipts", "\n".repeat(3_000_000))
      "the logs haven't been read"
    }
  }

  screen = desk.press(key)
  expect screen.contains("Not handed over: {reason}") and not screen.contains("Hand over m")
  expect has_made_no_batch()
}

test "m is refused for a text that's waiting, in any watch, and that costs no number" {
  log_failed([sent("m2", replaces: "m1")])
  var desk = Desk([]), other = Desk([])
  screen = if each(true, false) { desk.press_and_agree("\rfm") } else { desk.press("\rfh") }
  expect screen.contains("Handed over batch 1")
  io.remove(batch_path(1))
  refusal = "Not handed over: the text of m2 is already waiting in a batch."
  expect desk.press("m").contains(refusal) and other.press("\rfm").contains(refusal)

  log_failed([sent("m3", 5m, replaces: "m1")])
  expect Desk([]).press("\rfm").contains("the text of m3 is already waiting")
  log_failed([sent("m4", 0s)])
  expect Desk([]).press_and_agree("\rm").contains("Handed over batch 2: m4")
}

test "a refusal that's repeated gets its own ten seconds" {
  log_sent([sent("m1")])
  log_status([sent("m1")], :delivered)
  var desk = Desk([])
  refusal = "Not handed over: m1 was delivered."
  expect desk.press("\rfm").contains(refusal) and not desk.screen().contains("Hand over m1")
  desk.look()
  expect desk.wait(9700ms).contains(refusal) and desk.press("m").contains(refusal)
  desk.look()
  expect desk.wait(9s).contains(refusal) and not desk.wait(1s).contains(refusal)
}

test "a y that's typed ahead of the question doesn't answer it, and the question stays" {
  log_failed([sent("m1")])
  var desk = Desk([])
  if each(true, false) {
    _ = desk.press("\rmy")
  } else {
    // This y is pressed while the watch is busy with the m, and is read in the next frame.
    _ = desk.press("\rm")
    desk.advance(1s)
    _ = desk.press("y")
  }

  expect has_made_no_batch() and desk.screen().contains("Hand over m1 to +4477?")
  desk.look()
  expect desk.press("y").contains("Handed over batch 1: m1")
}

test "any other key cancels, and does nothing else" {
  log_failed([sent("m1"), sent("m2")])
  var desk = Desk([])
  before = desk.press("\r")
  _ = desk.press("m")
  if each(true, false) { desk.look() }
  key = each(
    "n",
    "Y",
    "m",
    "h",
    "s",
    "f",
    "b",
    "q",
    "?",
    " ",
    "\r",
    "\t",
    escape,
    down,
    page_down,
    "\x08",
    "\x19",
    "\x03",
    "\x1by",
  )
  expect desk.press(key) == before and desk.highlighted_message() == "m2"
  desk.look()
  expect desk.press("y") == before and has_made_no_batch() and not desk.session.has_quit()
}

test "the question has the whole id and recipient, or m is refused" {
  id = "0f8fad5b-d9cb-469f-a165-70867728950e"
  log_failed([Sending { ..sent(id), to: "+447700900101" }])
  var desk = Desk([])
  expect desk.press("\rm").contains("Hand over {id} to +447700900101?")
  desk.session.resize((50, 4))
  expect desk.screen().contains("│ Hand over {id} │\n│ to +447700900101? │")
  desk.look()

  // The screen shrinks, either while the watch is asking or before.
  is_asking = each(true, false)
  if not is_asking { _ = desk.press("n") }
  desk.session.resize((50, 3))
  _ = desk.press(if is_asking { "y" } else { "m" })
  desk.session.resize((80, 24))
  desk.look()
  expect desk.press("y").contains("Not handed over: the question doesn't fit on the screen.")
  expect has_made_no_batch()
}

test "y doesn't hand over another customer's message that has taken the id since" {
  log_failed([sent("m1")])
  var desk = Desk([])
  _ = desk.press("\rm")
  expect desk.wait(25h).contains("Hand over m1 to +4477?")
  log_failed([Sending { ..sent("m1", -25h), to: "+4488" }])
  desk.look()
  expect desk.press("y").contains("m1 has expired and been forgotten") and has_made_no_batch()
}

test "when several operators press m or h at once, the text goes in just one batch" {
  log_failed([sent("m1")])
  simulate(only: [], () => {
    _ = tasks.map(["m", "m", "h"], key => {
      var desk = Desk.open(start)
      _ = desk.press("\rf{key}")
      desk.look()
      desk.press("y")
    })
  })

  expect io.list_names(outbox_folder).size == 1 and batch_file(1) == "m1"
}
