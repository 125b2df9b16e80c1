import system { FakeDisk }
import ./samples { start }

with Fs, Disk, FileInfo, FileControl = FakeDisk.new()

fn list_of(ids: [Str]) -> List<Resend> {
  ids.map(message => {
    Resend { message, route: "north", to: "+4477", expires: start + 1h, reason: :failed }
  })
}

test "numbers rise after files are taken, and skip those that have files" {
  var batches = Batches.new()
  expect write_batch("data", edit batches, list_of(["m1"]), Attempts.new(), start) == 1
  io.remove_tree("data/outbox")
  for number in [2, 3, 5] { Fs.write_file("data/outbox/{file_name(number)}", "theirs") }

  expect write_batch("data", edit batches, list_of(["m2"]), Attempts.new(), start) == 4
  expect io.list_names("data/outbox").map(name => io.read_text("data/outbox/{name}"))
    == ["theirs", "theirs", json_lines(list_of(["m2"])), "theirs"]
  expect Batches.load("data") == batches
}

// Returns whether the batch has a file, which has to be whole, alone and on record.
fn is_published(list: [Resend]) -> Bool {
  if not io.exists("data/outbox") or io.list_names("data/outbox").is_empty() { return false }
  expect io.list_names("data/outbox") == ["batch-000001.jsonl"]
  expect io.read_text("data/outbox/batch-000001.jsonl") == json_lines(list)
  expect Batches.load("data") is some(saved) and saved.all[0].messages.keys() == ["m1", "m2"]
  true
}

// Writing a batch makes fewer changes to the disk than this.
const change_limit = 30

test "whichever write fails, the watch knows what's on record, and any file is whole and recorded" {
  var batches = Batches.new()
  (list, step) = (list_of(["m1", "m2"]), each(0..=change_limit))
  Fs.failing_changes = [step]
  number: BatchNumber? = write_batch("data", edit batches, list, Attempts.new(), start) catch _ {
    none
  }

  expect is_published(list) or (number is none and step < change_limit)
  expect batches == (Batches.load("data") else Batches.new())
}

test "whenever the power fails, any file is whole and recorded" {
  var batches = Batches.new()
  (list, step) = (list_of(["m1", "m2"]), each(0..=change_limit))
  Disk.power_loss_after = step
  number: BatchNumber? = write_batch("data", edit batches, list, Attempts.new(), start) catch _ {
    none
  }

  could_be_taken = Fs.files.any((path, _) => path.contains("outbox/"))

  Disk.restart(each(0..10))
  expect is_published(list) or (number is none and step < change_limit)
  if could_be_taken { expect Batches.load("data")?.next_number == 2 }
}
