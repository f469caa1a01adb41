// All that the outfitter enters about a trek, and the edits that touch several days at once.
import unicode
import ./day { Day, DayId, Need, Party, PartyId }
import ./packing { CarrierId, Holder, ItemId, Move, Packing, Side, are_distinct }
import ./route { Route }
import ./units { Grams, Name }

// An animal's two sides may differ by its tolerance, and still count as balanced.
pub type CarrierKind = person | animal(tolerance: Grams)

pub data Carrier { name: Name, kind: CarrierKind, limit: Grams }

pub fn Carrier.sides(self) -> List<Side> {
  if @kind is :person { [:top] } else { [:left, :right, :top] }
}

pub type ItemKind = gear | bag | food

// `grams` is what a bag weighs when it's empty, and what food weighs before any is eaten.
pub data Item { name: Name, kind: ItemKind, grams: Grams }

pub data Trek {
  title: Name,
  carriers: Map<CarrierId, Carrier> = Map(),
  items: Map<ItemId, Item> = Map(),
  days: List<Day>,
}

// A trek begins with one day, and the three parties that most treks have.
pub fn Trek.new() -> Trek {
  var day = Day { id: DayId(1), title: "First day", packing: Packing.new() }
  for index, (name, speed) in [("Mules", 4000), ("Cook", 4500), ("Walkers", 3000)] {
    route = Route { from: "Trailhead", start: 8 * 60, speed }
    day.parties[PartyId(index + 1)] = Party { name, route }
  }

  Trek { title: "New trek", days: [day] }
}

fn first_unused(is_used: fn(Int) -> Bool) -> Int {
  claim not is_used(result)

  var number = 1
  while is_used(number) { number += 1 }
  number
}

// The party is one of today's, and the carrier joins it on each day that has it.
pub fn Trek.add_carrier(
  edit self,
  carrier: Carrier,
  party: PartyId?,
  today: Size,
) -> ignorable CarrierId {
  id = CarrierId(first_unused(number => @carriers.has(CarrierId(number))))
  @carriers[id] = carrier
  chosen = party else return id
  name = copy @days[today].parties[chosen].name
  for edit day in @days {
    if day.party_like(chosen, name) is some(joined) { day.party_of[id] = joined }
  }

  id
}

// The first of those listed who is left in the leaver's party that day.
fn heir_of(leaver: CarrierId, listed: [CarrierId], day: Day) -> CarrierId? {
  party = try day.party_of.get(leaver)
  listed.first_where(id => id != leaver and day.party_of.get(id) == party)
}

// What becomes of a need once the leaver is gone. Returns none if it goes too.
fn passed_on(need: Need, leaver: CarrierId, heir: CarrierId?) -> Need? {
  if need.when.who() != leaver { return need }
  if need.per is none { return none }
  Need { ..need, when: need.when.with_who(try heir) }
}

// It's the same food and amount, at the same place and time, and its Who has the same route.
spec fn is_same_meal(was: Day, need: Need, now: Day, passed: Need) -> Bool {
  passed == Need { ..need, when: passed.when }
    and now.place_of(passed.when) == was.place_of(need.when)
    and now.time_of(passed.when) == was.time_of(need.when)
    and (passed.when is :all_day(_)) == (need.when is :all_day(_))
    and need.when.who() is some(leaver)
    and passed.when.who() is some(heir)
    and heir != leaver
    and now.route_of(heir) == was.route_of(leaver)
}

// If anyone is left in the leaver's party, each of the leaver's rations is still there.
spec fn keeps_rations(was: Day, now: Day, leaver: CarrierId, listed: [CarrierId]) -> Bool {
  if was.party_of.get(leaver) is some(party)
      and any id in listed { id != leaver and was.party_of.get(id) == party } {
    every need in was.needs {
      if need.per is not none and need.when.who() == leaver {
        any passed in now.needs { is_same_meal(was, need, now, passed) }
      }
    }
  } else {
    true
  }
}

// The carrier's load is left behind. Their rations pass to someone in their party, if there's
// anyone, and their other needs go.
pub fn Trek.remove_carrier(edit self, id: CarrierId) {
  claim @days.size == (old @days).size
  claim every index, was in old @days {
    keeps_rations(was, @days[index], id, (old @carriers).keys())
  }

  listed = @carriers.keys()
  @carriers.retain((other, _) => other != id)
  for edit day in @days {
    heir = heir_of(id, listed, day)
    day.packing.unload(id)
    day.party_of.retain((other, _) => other != id)
    day.needs = day.needs.filter_map(need => passed_on(need, id, heir))
  }
}

// How many meals would go with the carrier, over the whole trek.
pub fn Trek.meals_lost_with(self, id: CarrierId) -> Int {
  listed = @carriers.keys()
  @days.sum(day => {
    heir = heir_of(id, listed, day)
    day.needs.count(need => need.eaten > 0 and passed_on(need, id, heir) is none)
  })
}

fn Trek.unused_item_id(self) -> ItemId {
  ItemId(first_unused(number => @items.has(ItemId(number))))
}

// A new thing is in the same holder on every day, so that no day forgets its weight.
pub fn Trek.add_item(edit self, item: Item, holder: Holder) -> ignorable ItemId {
  id = @unused_item_id()
  @items[id] = item
  for edit day in @days { day.packing.add(id, holder) }
  id
}

pub fn Trek.remove_item(edit self, id: ItemId) {
  @items.retain((other, _) => other != id)
  for edit day in @days {
    day.packing.remove(id)
    day.needs.retain(need => need.item != id)
  }
}

fn name_of_copy(thing: Name, owner: Name, newcomer: Name) -> Name {
  if thing.strip_prefix("{owner}'s ") is some(rest) {
    "{newcomer}'s {rest}"
  } else {
    "{thing} ({newcomer})"
  }
}

// A ration already feeds everyone who's there, so with a second one they'd all eat it twice.
fn is_repeated_for_copy(need: Need, original: CarrierId) -> Bool {
  need.when.who() == original and need.per is none
}

// Nothing has moved. All that's new is on the newcomer, and in no bag that was there before.
spec fn only_adds_to(newcomer: CarrierId, was: Packing, now: Packing) -> Bool {
  (every id, spot in was.spots { now.spots.get(id) == spot }) and every id, spot in now.spots {
    was.spots.has(id)
      or (spot.hook.carrier() == newcomer and every bag in spot.bags { not was.spots.has(bag) })
  }
}

// Adds a newcomer who keeps with the original, and has on every day what the original has today.
pub fn Trek.copy_carrier(
  edit self,
  today: Size,
  original: CarrierId,
  name: Name,
) -> ignorable CarrierId {
  claim not (old @carriers).has(result) and @days.size == (old @days).size
  claim every id, was in old @carriers { @carriers.get(id) == was }
  claim every id, was in old @items { @items.get(id) == was }
  claim every index, was in old @days { only_adds_to(result, was.packing, @days[index].packing) }

  carrier = copy @carriers[original]
  load = @days[today].packing.part_with([original])
  newcomer = @add_carrier(Carrier { ..carrier, name }, none, today)
  copies = @copy_items(load, carrier.name, name)
  for edit day in @days { add_newcomer(edit day, original, newcomer, load, copies) }
  newcomer
}

// Returns the id of each thing's copy, which has yet to be packed.
fn Trek.copy_items(edit self, load: Packing, owner: Name, newcomer: Name) -> Map<ItemId, ItemId> {
  claim are_distinct(result)
  claim every id, was in old @items { @items.get(id) == was }

  var copies = Map<ItemId, ItemId>()
  for id, _ in load.spots {
    invariant are_distinct(copies) and every _, twin in copies { @items.has(twin) }
    invariant every key, was in old @items { @items.get(key) == was }

    twin = @unused_item_id()
    @items[twin] = Item { ..@items[id], name: name_of_copy(@items[id].name, owner, newcomer) }
    copies[id] = twin
  }

  copies
}

fn add_newcomer(
  edit day: Day,
  original: CarrierId,
  newcomer: CarrierId,
  load: Packing,
  copies: Map<ItemId, ItemId>,
) {
  proved require are_distinct(copies)
  proved require every _, spot in load.spots { spot.hook.carrier() == original }

  claim only_adds_to(newcomer, (old day).packing, day.packing)

  if day.party_of.get(original) is some(party) { day.party_of[newcomer] = party }
  day.packing.add_copies(load, newcomer, copies)
  day.needs += day.needs.filter_map(need => {
    if not is_repeated_for_copy(need, original) { return none }
    Need { ..need, item: try copies.get(need.item), when: need.when.with_who(newcomer) }
  })
}

// A move would put a bag inside itself on that day.
pub data Tangled { day: Size }

// The trek with those moves made on that day, and perhaps on each later one.
pub fn Trek.repacked(self, day_index: Size, moves: [Move], later_too: Bool) -> Trek {
  var trek = copy self
  for day in day_index..(if later_too { @days.size } else { day_index + 1 }) {
    for move in moves {
      trek.days[day].packing.move(move.item, move.to) catch _ { fail Tangled { day } }
    }
  }

  trek
}

// A named place belongs to its day, and so does a snack, unless it's a ration.
fn is_daily(need: Need) -> Bool {
  match need.when {
    :at_time(_, _) | :on_arrival(_, _) => false
    :all_day(_) => need.eaten == 0 or need.per is not none
    :on_route(_, _, _) => true
  }
}

// The new day is packed like the one before it, and each party starts from where it camped.
pub fn Trek.add_day_after(edit self, index: Size, title: Name) {
  require index < @days.size

  id = DayId(first_unused(number => @days.any(day => day.id == DayId(number))))
  var next = Day { ..@days[index], id, title }
  next.needs.retain(is_daily)
  for party in next.parties.keys() {
    edit route = next.parties[party].route
    route = Route { from: route.camp(), start: route.start, speed: route.speed }
  }

  @days.insert(index + 1, next)
}

// Each later day gets this day's needs for that thing at that time, in place of its own, so that
// repeating a meal again never doubles it.
pub fn Trek.repeat_need(edit self, day_index: Size, need: Need) {
  wanted = @days[day_index].needs.filter(other => other.is_like(need))
  for edit day in @days[day_index + 1..] {
    // Even a new order would withdraw the day's approval.
    if day.needs.filter(other => other.is_like(need)) == wanted { continue }
    day.needs.retain(other => not other.is_like(need))
    day.needs.extend(wanted)
  }
}

pub fn Trek.add_party(edit self, day_index: Size, party: Party) -> ignorable PartyId {
  id = PartyId(first_unused(number => @days.any(day => day.parties.has(PartyId(number)))))
  @days[day_index].parties[id] = party
  id
}

// Its members are left with no route that day.
pub fn Trek.remove_party(edit self, day_index: Size, id: PartyId) {
  edit day = @days[day_index]
  day.parties.retain((other, _) => other != id)
  day.party_of.retain((_, party) => party != id)
}

// If this moves the party's camp, and they set off from that camp the next day, then that day's
// start moves with it.
pub fn Trek.change_route(edit self, day_index: Size, id: PartyId, change: fn(edit Route)) {
  edit changed = @days[day_index].parties[id].route
  old_camp = copy changed.camp()
  change(edit changed)
  new_camp = copy changed.camp()

  name = copy @days[day_index].parties[id].name
  var follower = id
  for edit day in @days[day_index + 1..] {
    // After a rest day, the party that counted as this one may have been renamed.
    follower = day.party_like(id, name) else follower
    edit party = day.parties.get(follower) else return
    if party.route.from != old_camp { return }
    party.route.from = new_camp
    if not party.route.stops.is_empty() { return }
  }
}

// Places are compared by name, so one that the trek already has keeps its spelling, however it's
// capitalized this time. That includes a place that's only named by a need.
pub fn Trek.spelling_of(self, place: Name) -> Name {
  key = unicode.name_key(place)
  for day in @days {
    if day.places().first_where(known => unicode.name_key(known) == key) is some(known) {
      return known
    }
  }

  for day in @days {
    for need in day.needs {
      if need.when.named_place() is some(known) and unicode.name_key(known) == key { return known }
    }
  }

  place
}

pub fn Trek.respell(edit self, place: Str, spelling: Name) {
  for edit day in @days {
    for index in 0..day.parties.size {
      edit route = day.parties.value_at(index).route
      if route.from == place { route.from = spelling }
      for edit stop in route.stops {
        if stop.place == place { stop.place = spelling }
      }
    }

    for edit need in day.needs {
      match need.when {
        :at_time(at, minute) if at == place => need.when = :at_time(spelling, minute)
        :on_arrival(at, who) if at == place => need.when = :on_arrival(spelling, who)
        else => {}
      }
    }
  }
}

// What can be wrong with a trek as a whole. Some of these can only come from a damaged file.
pub table Flaw | message: Str {
  no_days      | "a trek needs at least one day"
  no_parties   | "a day needs at least one party"
  repeated_day | "two days have the same id"
  broken_link  | "something that it mentions is missing"
  not_a_bag    | "only a bag can hold things"
  no_such_side | "a person has no left or right load"
  not_food     | "only food can be eaten"
}

// Each day has a spot for every thing, so none can be left out of a sum.
pub spec fn Trek.packs_everything(self) -> Bool {
  every day in @days {
    every id, _ in @items { day.packing.spots.has(id) }
  }
}

// An approval is kept by its day's id, so no two days may share one.
pub spec fn Trek.tells_days_apart(self) -> Bool { @days.all_distinct(day => day.id) }

// The rest of the program looks ids up freely, so it's only given treks that have passed this.
pub fn Trek.check(self) {
  claim if succeeds { @packs_everything() and @tells_days_apart() }

  if @days.is_empty() { fail Flaw.no_days }
  if Set.of(@days.map(day => day.id)).size != @days.size { fail Flaw.repeated_day }
  for day in @days {
    if day.parties.is_empty() { fail Flaw.no_parties }
    @check_packing(day.packing)
    @check_needs(day)
    if not day.party_of.all((carrier, party) => @carriers.has(carrier) and day.parties.has(party)) {
      fail Flaw.broken_link
    }
  }
}

fn Trek.check_packing(self, packing: Packing) {
  if not @items.all((id, _) => packing.spots.has(id)) { fail Flaw.broken_link }
  if not packing.spots.all((id, _) => @items.has(id)) { fail Flaw.broken_link }
  for _, spot in packing.spots {
    if spot.bags.last() is some(bag) and @items[bag].kind is not :bag { fail Flaw.not_a_bag }
    if spot.hook is :on(id, side) {
      carrier = @carriers.get(id) else fail Flaw.broken_link
      if carrier.kind is :person and side is not :top { fail Flaw.no_such_side }
    }
  }
}

fn Trek.check_needs(self, day: Day) {
  for need in day.needs {
    item = @items.get(need.item) else fail Flaw.broken_link
    if need.eaten > 0 and item.kind is not :food { fail Flaw.not_food }
    if need.when.who() is some(who) and not @carriers.has(who) { fail Flaw.broken_link }
  }
}
