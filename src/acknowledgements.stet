// Which troubles an operator has said that they know about.
import io
import json { Json }
import ./health { Health }

// Trouble that lasts this long asks for attention again.
pub const lifetime = 1h

data Acknowledgement { at: Moment, was_silent: Bool }

// An acknowledgement is for one spell of trouble, at its worst when it was given.
fn Acknowledgement.still_holds(self, health: Health, now: Moment) -> Bool {
  if now < @at or now - @at >= lifetime { return false }
  match health.verdict {
    :healthy => false
    :silent => @was_silent and health.silence is some(silence) and silence.age >= now - @at
    :degraded | :unsure | :learning | :fresh | :idle => true
  }
}

pub type Acknowledgements { by_route: Map<Text, Acknowledgement> = Map() }

Acknowledgements is Json { is_saved = true }

pub fn Acknowledgements.time_of(self, route: Str) -> Moment? { @by_route.get(route)?.at }

pub fn Acknowledgements.add(edit self, route: Str, health: Health, now: Moment) {
  @by_route[route] = Acknowledgement { at: now, was_silent: health.verdict == :silent }
}

// Drops those that no longer hold, and returns whether there were any.
pub fn Acknowledgements.review(edit self, healths: Map<Text, Health>, now: Moment) -> Bool {
  // None survives a recovery or its hour, or covers a silence that the operator didn't see.
  claim every route, kept in @by_route {
    now - kept.at < 1h
      and healths.get(route) is some(health)
      and health.verdict != :healthy
      and if health.verdict == :silent {
        kept.was_silent and health.silence is some(silence) and silence.age >= now - kept.at
      }
  }

  before = @by_route.size
  @by_route.retain(
    (route, given) => healths.get(route) is some(health) and given.still_holds(health, now)
  )
  @by_route.size < before
}

pub fn file_in(folder: Path) -> Path { "{folder}/acknowledged.json" }

pub fn Acknowledgements.load(folder: Path) -> Acknowledgements {
  saved = io.read(file_in(folder)) catch io.Error { reason: :missing, .. } {
    return Acknowledgements {}
  }

  json.decode<Acknowledgements>(saved)
}

pub fn Acknowledgements.save(self, folder: Path) {
  io.make_folders(folder)
  io.save(file_in(folder), json.encode(self))
}
