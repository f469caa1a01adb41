// Adding and removing a day's parties, and changing their routes.
part of trek

pub fn Trek.add_party(edit self, day_index: Size, party: Party) -> ignorable PartyId {
  id = PartyId(first_unused(number => @days.any(day => day.parties.has(PartyId(number)))))
  @days[day_index].parties[id] = party
  id
}

// Its members are left with no route that day.
pub fn Trek.remove_party(edit self, day_index: Size, id: PartyId) {
  edit day = @days[day_index]
  day.parties.retain((other, _) => other != id)
  day.party_of.retain((_, party) => party != id)
}

// If this moves the party's camp, and they set off from that camp the next day, then that day's
// start moves with it.
pub fn Trek.change_route(edit self, day_index: Size, id: PartyId, change: fn(edit Route)) {
  edit changed = @days[day_index].parties[id].route
  old_camp = copy changed.camp()
  change(edit changed)
  new_camp = copy changed.camp()

  name = copy @days[day_index].parties[id].name
  var follower = id
  for edit day in @days[day_index + 1..] {
    // After a rest day, the party that counted as this one may have been renamed.
    follower = day.party_like(id, name) else follower
    edit party = day.parties.get(follower) else return
    if party.route.from != old_camp { return }
    party.route.from = new_camp
    if not party.route.stops.is_empty() { return }
  }
}
