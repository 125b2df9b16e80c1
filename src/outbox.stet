// The folder that the gateway takes batches from.
import io
import ./attempts { Attempts }
import ./batches { Batch, BatchNumber, Batches, Entry }
import ./resend { Resend, json_lines }

pub fn outbox_in(folder: Path) -> Path { "{folder}/outbox" }

pub fn file_name(number: BatchNumber) -> Text { "batch-{number.zero_pad(6)}.jsonl" }

fn batch_path(folder: Path, number: BatchNumber) -> Path {
  "{outbox_in(folder)}/{file_name(number)}"
}

pub fn has_file(folder: Path, number: BatchNumber) -> Bool { io.exists(batch_path(folder, number)) }

spec fn is_record_of(batch: Batch, list: [Resend]) -> Bool {
  not batch.is_released
    and (every line in list { batch.messages.has(line.message) })
    and every id, entry in batch.messages {
      any line in list { line.message == id and line.expires == entry.expires }
    }
}

// Returns the batch's number. If it fails once the batch is among `batches`, there may be no file.
pub fn write_batch(
  folder: Path,
  edit batches: Batches,
  list: [Resend],
  attempts: Attempts,
  now: Moment,
) -> BatchNumber {
  // The file that goes into the outbox has the whole list, and its batch is already on record.
  claim before io.rename_new(from, to, _) {
    (any io.save(path, contents, _) returned _ {
      path == from and contents == json_lines(list).bytes
    })
      and any Batches.commit(_, saved, _) returned _ {
        saved.all.last() is some(batch)
          and to == batch_path(folder, batch.number)
          and is_record_of(batch, list)
      }
  }

  claim if succeeds {
    io.rename_new returned _ and result >= old batches.next_number
  }

  claim batches.next_number >= old batches.next_number

  io.make_folders(outbox_in(folder))
  var number = batches.next_number
  while has_file(folder, number) { number += 1 }

  // A save inside the outbox would show the gateway its unfinished file. This one comes before the
  // record's, so that a full disk leaves nothing to release.
  draft: Path = "{folder}/next-batch.tmp"
  io.save(draft, json_lines(list))

  messages = Map.of(list, line => {
    (line.message, Entry { expires: line.expires, other_attempts: attempts.others(line.message) })
  })

  var changed = copy batches
  changed.add(Batch { number, at: now, is_released: false, messages })
  batches.commit(changed, folder)

  io.rename_new(draft, batch_path(folder, number))
  number
}
