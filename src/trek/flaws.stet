// The checks that a trek has to pass, after each edit and when it's opened.
part of trek

// What can be wrong with a trek as a whole. Some of these can only come from a damaged file.
pub table Flaw | message: Str {
  no_days      | "a trek needs at least one day"
  no_parties   | "a day needs at least one party"
  repeated_day | "two days have the same id"
  broken_link  | "something that it mentions is missing"
  not_a_bag    | "only a bag can hold things"
  no_such_side | "a person has no left or right load"
  not_food     | "only food can be eaten"
}

// Each day has a spot for every thing, so none can be left out of a sum.
pub spec fn Trek.packs_everything(self) -> Bool {
  every day in @days {
    every id, _ in @items { day.packing.spots.has(id) }
  }
}

// An approval is kept by its day's id, so no two days may share one.
pub spec fn Trek.tells_days_apart(self) -> Bool { @days.all_distinct(day => day.id) }

// The rest of the program looks ids up freely, so it's only given treks that have passed this.
pub fn Trek.check(self) {
  claim if succeeds { @packs_everything() and @tells_days_apart() }

  if @days.is_empty() { fail Flaw.no_days }
  if Set.of(@days.map(day => day.id)).size != @days.size { fail Flaw.repeated_day }
  for day in @days {
    if day.parties.is_empty() { fail Flaw.no_parties }
    @check_packing(day.packing)
    @check_needs(day)
    if not day.party_of.all((carrier, party) => @carriers.has(carrier) and day.parties.has(party)) {
      fail Flaw.broken_link
    }
  }
}

fn Trek.check_packing(self, packing: Packing) {
  if not @items.all((id, _) => packing.spots.has(id)) { fail Flaw.broken_link }
  if not packing.spots.all((id, _) => @items.has(id)) { fail Flaw.broken_link }
  for _, spot in packing.spots {
    if spot.bags.last() is some(bag) and @items[bag].kind is not :bag { fail Flaw.not_a_bag }
    if spot.hook is :on(id, side) {
      carrier = @carriers.get(id) else fail Flaw.broken_link
      if carrier.kind is :person and side is not :top { fail Flaw.no_such_side }
    }
  }
}

fn Trek.check_needs(self, day: Day) {
  for need in day.needs {
    item = @items.get(need.item) else fail Flaw.broken_link
    if need.eaten > 0 and item.kind is not :food { fail Flaw.not_food }
    if need.when.who() is some(who) and not @carriers.has(who) { fail Flaw.broken_link }
  }
}
