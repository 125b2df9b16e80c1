// Saves a route's resend list in a file, by what the watch knew when it last read the logs.
import io
import ./remarks { Remark, note, refusal, unread_logs }
import ./resend { Resend, json_lines }
import ./resend_lists { resend_list }
import ./watch { Watch }
import ./wording

pub fn save_route(watch: Watch, name: Str) -> Remark {
  // The list is the one that the screen counts, from logs that were read to their ends.
  claim before save_list(_, saved_name, list) {
    saved_name == name and watch.feed.state == :current and any route in watch.routes {
      route.name == name
        and list == resend_list(
          watch.feed.ledger, watch.batches, name, route.overdue_age, watch.surveyed_at,
        )
        and list.size == route.resend_count
    }
  }

  // A list that can be saved is, and anything else gives a warning.
  claim if watch.feed.state == :current and any route in watch.routes { route.name == name } {
    save_list called
  }

  claim result.is_warning or save_list returned _

  if watch.feed.state != :current { return refusal(:save, unread_logs) }

  route = watch.routes.first_where(each_route => each_route.name == name)
    else return refusal(:save, "{name} has no messages left.")

  list = resend_list(watch.feed.ledger, watch.batches, name, route.overdue_age, watch.surveyed_at)
  path = save_list(watch.folder, name, list) catch e { return refusal(:save, "{e}") }
  note(
    "Saved {wording.messages(list.size)} in {path.display()} at {wording.clock(watch.surveyed_at)}"
  )
}

// A route has one list, which each save replaces, so no message is ever in two. Returns its path.
pub fn save_list(folder: Path, route: Str, list: [Resend]) -> Path {
  claim before io.save(_, contents, _) { contents == json_lines(list).bytes }
  claim if succeeds {
    any io.save(path, _, _) returned _ { path == result }
  }

  name = "resend-{route.percent_encode()}.jsonl"
  path: Path = "{folder}/{name}"
  io.make_folders(folder)
  io.save(path, json_lines(list))
  path
}
