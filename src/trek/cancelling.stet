// Removing a carrier, and what becomes of the meals that were planned around them.
part of trek

// The first of those listed who is left in the leaver's party that day.
fn heir_of(leaver: CarrierId, listed: [CarrierId], day: Day) -> CarrierId? {
  party = try day.party_of.get(leaver)
  listed.first_where(id => id != leaver and day.party_of.get(id) == party)
}

// What becomes of a need once the leaver is gone. Returns none if it goes too.
fn passed_on(need: Need, leaver: CarrierId, heir: CarrierId?) -> Need? {
  if need.when.who() != leaver { return need }
  if need.per is none { return none }
  Need { ..need, when: need.when.with_who(try heir) }
}

// It's the same food and amount, at the same place and time, and its Who has the same route.
spec fn is_same_meal(was: Day, need: Need, now: Day, passed: Need) -> Bool {
  passed == Need { ..need, when: passed.when }
    and now.place_of(passed.when) == was.place_of(need.when)
    and now.time_of(passed.when) == was.time_of(need.when)
    and (passed.when is :all_day(_)) == (need.when is :all_day(_))
    and need.when.who() is some(leaver)
    and passed.when.who() is some(heir)
    and heir != leaver
    and now.route_of(heir) == was.route_of(leaver)
}

// If anyone is left in the leaver's party, each of the leaver's rations is still there.
spec fn keeps_rations(was: Day, now: Day, leaver: CarrierId, listed: [CarrierId]) -> Bool {
  if was.party_of.get(leaver) is some(party)
      and any id in listed { id != leaver and was.party_of.get(id) == party } {
    every need in was.needs {
      if need.per is not none and need.when.who() == leaver {
        any passed in now.needs { is_same_meal(was, need, now, passed) }
      }
    }
  } else {
    true
  }
}

// The carrier's load is left behind. Their rations pass to someone in their party, if there's
// anyone, and their other needs go.
pub fn Trek.remove_carrier(edit self, id: CarrierId) {
  claim @days.size == (old @days).size
  claim every index, was in old @days {
    keeps_rations(was, @days[index], id, (old @carriers).keys())
  }

  listed = @carriers.keys()
  @carriers.retain((other, _) => other != id)
  for edit day in @days {
    heir = heir_of(id, listed, day)
    day.packing.unload(id)
    day.party_of.retain((other, _) => other != id)
    day.needs = day.needs.filter_map(need => passed_on(need, id, heir))
  }
}

// How many meals would go with the carrier, over the whole trek.
pub fn Trek.meals_lost_with(self, id: CarrierId) -> Int {
  listed = @carriers.keys()
  @days.sum(day => {
    heir = heir_of(id, listed, day)
    day.needs.count(need => need.eaten > 0 and passed_on(need, id, heir) is none)
  })
}
