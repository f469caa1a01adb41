// Keeps each place spelled one way all through the trek.
part of trek

// Places are compared by name, so one that the trek already has keeps its spelling, however it's
// capitalized this time. That includes a place that's only named by a need.
pub fn Trek.spelling_of(self, place: Name) -> Name {
  key = unicode.name_key(place)
  for day in @days {
    if day.places().first_where(known => unicode.name_key(known) == key) is some(known) {
      return known
    }
  }

  for day in @days {
    for need in day.needs {
      if need.when.named_place() is some(known) and unicode.name_key(known) == key { return known }
    }
  }

  place
}

pub fn Trek.respell(edit self, place: Str, spelling: Name) {
  for edit day in @days {
    for index in 0..day.parties.size {
      edit route = day.parties.value_at(index).route
      if route.from == place { route.from = spelling }
      for edit stop in route.stops {
        if stop.place == place { stop.place = spelling }
      }
    }

    for edit need in day.needs {
      match need.when {
        :at_time(at, minute) if at == place => need.when = :at_time(spelling, minute)
        :on_arrival(at, who) if at == place => need.when = :on_arrival(spelling, who)
        else => {}
      }
    }
  }
}
