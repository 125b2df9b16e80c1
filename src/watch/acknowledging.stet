// Gives routes their ticks, and keeps the file of acknowledgements up to date.
part of watch

pub fn Watch.is_acknowledged(self, route: RouteReport) -> Bool {
  proved require @routes.has(route)
  claim result
    == (route.health.verdict is :silent | :degraded
      and @acknowledgements.covers(route.name, route.health, @surveyed_at))

  route.health.verdict.is_trouble() and @acknowledgements.time_of(route.name) is not none
}

pub spec fn warns_of_unsaved(remark: Remark?) -> Bool {
  remark is some(given)
    and given.is_warning
    and given.text.starts_with("Acknowledgements weren't saved")
}

// Returns a warning if it wasn't saved.
pub fn Watch.acknowledge(edit self, route: RouteReport) -> Remark? {
  proved require @routes.has(route) and route.health.verdict is :silent | :degraded
  claim before Acknowledgements.add(_, name, health, at) {
    name == route.name and health == route.health and at == old @surveyed_at
  }

  claim @acknowledgements.covers(route.name, route.health, @surveyed_at)

  @acknowledgements.add(route.name, route.health, @surveyed_at)
  @save_acknowledgements()
}

// Returns a warning if one has ended, and that wasn't saved.
fn Watch.save_after_review(edit self, has_any_ended: Bool) -> Remark? {
  if has_any_ended { return @save_acknowledgements() }

  // Otherwise a restart could bring back one that has ended. The operator has been warned already,
  // and a warning every second would hide all other remarks.
  if @has_unsaved_acknowledgements { _ = @save_acknowledgements() }
  none
}

fn Watch.save_acknowledgements(edit self) -> Remark? {
  claim if @has_unsaved_acknowledgements { warns_of_unsaved(result) }

  @has_unsaved_acknowledgements = true
  @acknowledgements.save(@folder) catch e { return warning("Acknowledgements weren't saved: {e}") }
  @has_unsaved_acknowledgements = false
  none
}
