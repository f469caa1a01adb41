// Adding a newcomer who is like another carrier, with copies of their things and needs.
part of trek

fn name_of_copy(thing: Name, owner: Name, newcomer: Name) -> Name {
  if thing.strip_prefix("{owner}'s ") is some(rest) {
    "{newcomer}'s {rest}"
  } else {
    "{thing} ({newcomer})"
  }
}

// A ration already feeds everyone who's there, so with a second one they'd all eat it twice.
fn is_repeated_for_copy(need: Need, original: CarrierId) -> Bool {
  need.when.who() == original and need.per is none
}

// Nothing has moved. All that's new is on the newcomer, and in no bag that was there before.
spec fn only_adds_to(newcomer: CarrierId, was: Packing, now: Packing) -> Bool {
  (every id, spot in was.spots { now.spots.get(id) == spot }) and every id, spot in now.spots {
    was.spots.has(id)
      or (spot.hook.carrier() == newcomer and every bag in spot.bags { not was.spots.has(bag) })
  }
}

// Adds a newcomer who keeps with the original, and has on every day what the original has today.
pub fn Trek.copy_carrier(
  edit self,
  today: Size,
  original: CarrierId,
  name: Name,
) -> ignorable CarrierId {
  claim not (old @carriers).has(result) and @days.size == (old @days).size
  claim every id, was in old @carriers { @carriers.get(id) == was }
  claim every id, was in old @items { @items.get(id) == was }
  claim every index, was in old @days { only_adds_to(result, was.packing, @days[index].packing) }

  carrier = copy @carriers[original]
  load = @days[today].packing.part_with([original])
  newcomer = @add_carrier(Carrier { ..carrier, name }, none, today)
  copies = @copy_items(load, carrier.name, name)
  for edit day in @days { add_newcomer(edit day, original, newcomer, load, copies) }
  newcomer
}

// Returns the id of each thing's copy, which has yet to be packed.
fn Trek.copy_items(edit self, load: Packing, owner: Name, newcomer: Name) -> Map<ItemId, ItemId> {
  claim are_distinct(result)
  claim every id, was in old @items { @items.get(id) == was }

  var copies = Map<ItemId, ItemId>()
  for id, _ in load.spots {
    invariant are_distinct(copies) and every _, twin in copies { @items.has(twin) }
    invariant every key, was in old @items { @items.get(key) == was }

    twin = @unused_item_id()
    @items[twin] = Item { ..@items[id], name: name_of_copy(@items[id].name, owner, newcomer) }
    copies[id] = twin
  }

  copies
}

fn add_newcomer(
  edit day: Day,
  original: CarrierId,
  newcomer: CarrierId,
  load: Packing,
  copies: Map<ItemId, ItemId>,
) {
  proved require are_distinct(copies)
  proved require every _, spot in load.spots { spot.hook.carrier() == original }

  claim only_adds_to(newcomer, (old day).packing, day.packing)

  if day.party_of.get(original) is some(party) { day.party_of[newcomer] = party }
  day.packing.add_copies(load, newcomer, copies)
  day.needs += day.needs.filter_map(need => {
    if not is_repeated_for_copy(need, original) { return none }
    Need { ..need, item: try copies.get(need.item), when: need.when.with_who(newcomer) }
  })
}
