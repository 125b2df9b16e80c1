// acknowledged.json, whose form older versions read and wrote too.
part of acknowledgements

// `share` is that of a degraded route, and `silence` that of a silent one.
data SavedAcknowledgement { at: Moment, was_silent: Bool, share: Share?, silence: Period? }
data SavedAcknowledgements { by_route: Map<Text, SavedAcknowledgement> = Map() }

SavedAcknowledgements is Json { is_saved = true }

fn Acknowledgement.to_saved(self) -> SavedAcknowledgement {
  claim result.restore() == self

  (was_silent, share, silence): (Bool, Share?, Period?) = match @accepted {
    :degraded(given) => (false, given, none)
    :silent(period) => (true, none, period)
    :degraded_without_share => (false, none, none)
    :silent_without_period => (true, none, none)
  }

  SavedAcknowledgement { at: @at, was_silent, share, silence }
}

fn SavedAcknowledgement.restore(self) -> Acknowledgement {
  accepted: Accepted = match (@was_silent, @share, @silence) {
    (false, some(share), _) => :degraded(share)
    (true, _, some(period)) => :silent(period)
    (false, none, _) => :degraded_without_share
    (true, _, none) => :silent_without_period
  }

  Acknowledgement { at: @at, accepted }
}

pub fn file_in(folder: Path) -> Path { "{folder}/acknowledged.json" }

pub fn Acknowledgements.load(folder: Path) -> Acknowledgements {
  contents = io.read(file_in(folder)) catch io.Error { reason: :missing, .. } {
    return Acknowledgements {}
  }

  var loaded = Acknowledgements {}
  for route, saved in json.decode<SavedAcknowledgements>(contents).by_route {
    loaded.by_route[route] = saved.restore()
  }

  loaded
}

pub fn Acknowledgements.save(self, folder: Path) {
  var saved = SavedAcknowledgements {}
  for route, given in @by_route { saved.by_route[route] = given.to_saved() }
  io.make_folders(folder)
  io.save(file_in(folder), json.encode(saved))
}
