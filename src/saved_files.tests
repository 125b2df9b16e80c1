// Where a Desk's watch keeps its files, and what's in its lists. The paths are spelled out, so that
// they check the program's own.
import io
import json
import ./resend { Resend }

pub const outbox_folder = "data/outbox"
pub const batches_file = "data/batches.json"

pub fn batch_path(number: Int) -> Path { "data/outbox/batch-{number.zero_pad(6)}.jsonl" }

pub fn list_path(route: Str) -> Path { "data/resend-{route}.jsonl" }

fn read_list(path: Path) -> List<Resend> {
  io.read_text(path).lines().map(line => json.decode<Resend>(line))
}

pub fn saved_list(route: Str) -> List<Resend> { read_list(list_path(route)) }

// Returns the messages in a batch's file, as in "m1 m2".
pub fn batch_file(number: Int) -> Text {
  read_list(batch_path(number)).map(line => line.message).join(" ")
}

// Empties the outbox, as the gateway does, and returns its batches' lines.
pub fn take_batches() -> List<Resend> {
  if not io.exists(outbox_folder) { return [] }
  lines = io.list_names(outbox_folder).flat_map(name => read_list("data/outbox/{name}"))
  io.remove_tree(outbox_folder)
  lines
}
