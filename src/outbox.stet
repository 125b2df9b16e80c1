// The folder that the gateway takes batches from.
import io
import ./attempts { Attempts }
import ./batches { Batch, BatchNumber, Batches, Entry }
import ./resend { Resend, json_lines }

pub fn outbox_in(folder: Path) -> Path { "{folder}/outbox" }

pub fn file_name(number: BatchNumber) -> Text { "batch-{number.zero_pad(6)}.jsonl" }

fn batch_path(folder: Path, number: BatchNumber) -> Path {
  "{outbox_in(folder)}/{file_name(number)}"
}

pub fn has_file(folder: Path, number: BatchNumber) -> Bool { io.exists(batch_path(folder, number)) }

// Returns the batch's number. If it fails once the batch is among `batches`, there may be no file.
pub fn write_batch(
  folder: Path,
  edit batches: Batches,
  list: [Resend],
  attempts: Attempts,
  now: Moment,
) -> BatchNumber {
  io.make_folders(outbox_in(folder))
  var number = batches.next_number
  while has_file(folder, number) { number += 1 }

  // A save inside the outbox would show the gateway its unfinished file. This one comes before the
  // record's, so that a full disk leaves nothing to release.
  draft: Path = "{folder}/next-batch.tmp"
  io.save(draft, json_lines(list))

  messages = Map.of(list, line => {
    (line.message, Entry { expires: line.expires, other_attempts: attempts.others(line.message) })
  })

  var changed = copy batches
  changed.add(Batch { number, at: now, is_released: false, messages })
  batches.commit(changed, folder)

  io.rename_new(draft, batch_path(folder, number))
  number
}
