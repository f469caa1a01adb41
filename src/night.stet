// Where each thing and each carrier spends the night, and so what can really be had the next day.
// Nothing gets from one place to another except along a route. This is the one place that decides
// whether something is at a party's start in time, and what's to blame if it isn't.
import ./day { Day, Need }
import ./packing { CarrierId, ItemId }
import ./route { Route }
import ./units { Name, minutes_per_day }

// `arrives` is by the next day's clock, so it's 0 for anyone who is in by midnight.
pub data Camp { place: Name, arrives: Int }

// A thing that has never been carried has no camp, and nor has a carrier who was in no party. They
// can join the trek anywhere.
pub data Night { things: Map<ItemId, Camp> = Map(), carriers: Map<CarrierId, Camp> = Map() }

// Why a thing or a carrier isn't at a route's starting place in time.
pub type Absence = elsewhere(Camp) | late(Camp)

// Returns none if whatever has that camp is at the route's starting place by then.
fn absence(camp: Camp?, route: Route, minute: Int) -> Absence? {
  known = try camp
  if known.place != route.from { return :elsewhere(known) }
  if known.arrives > minute { :late(known) } else { none }
}

// A thing has to be at hand as its carrier sets off, or sooner if it's needed before that.
fn due_by(day: Day, need: Need, route: Route) -> Int {
  min(day.time_of(need.when) else route.start, route.start)
}

// Why the carrier misses their party's start. Returns none if they don't, or are in no party.
pub fn Night.absence_of(self, day: Day, carrier: CarrierId) -> Absence? {
  route = try day.route_of(carrier)
  absence(@carriers.get(carrier), route, route.start)
}

pub type Culprit = itself | carrier | bag(ItemId)

// A thing can't be loaded, because of the culprit's absence.
pub data Holdup { item: ItemId, culprit: Culprit, absence: Absence }

// Returns none if the thing, its carrier and each bag around it are at the route's starting place
// by then. Otherwise it blames the first of those that isn't, taking the outermost bag first.
fn Night.holdup(
  self,
  day: Day,
  item: ItemId,
  carrier: CarrierId,
  route: Route,
  minute: Int,
) -> Holdup? {
  if absence(@things.get(item), route, minute) is some(why) {
    return Holdup { item, culprit: :itself, absence: why }
  }

  if absence(@carriers.get(carrier), route, minute) is some(why) {
    return Holdup { item, culprit: :carrier, absence: why }
  }

  for bag in (try day.packing.spots.get(item)).bags {
    if absence(@things.get(bag), route, minute) is some(why) {
      return Holdup { item, culprit: :bag(bag), absence: why }
    }
  }

  none
}

// There's one for each of the carrier's things that doesn't set off with their party.
pub fn Night.holdups_on(self, day: Day, carrier: CarrierId) -> List<Holdup> {
  route = day.route_of(carrier) else return []
  day.packing.spots.filter_map((id, spot) => {
    if spot.hook.carrier() != carrier { return none }
    @holdup(day, id, carrier, route, route.start)
  })
}

// What keeps the needed thing from being loaded in time, if it's on someone who has a route.
pub fn Night.holdup_for(self, day: Day, need: Need) -> Holdup? {
  carrier = try day.carrier_of(need.item)
  route = try day.route_of(carrier)
  @holdup(day, need.item, carrier, route, due_by(day, need, route))
}

// The route that the thing really takes that day. Returns none if it stays where it is.
pub fn Night.route_taken(self, day: Day, item: ItemId) -> read Route? {
  carrier = try day.carrier_of(item)
  route = try day.route_of(carrier)
  if @holdup(day, item, carrier, route, route.start) is not none { return none }
  route
}

// The bag wouldn't hold up the item, or what's in that, if it were put inside. It's at its
// carrier's start as they set off, and before any need for those things.
pub fn Night.is_in_time_for(self, day: Day, bag: ItemId, item: ItemId) -> Bool {
  route = day.route_of(day.carrier_of(bag) else return true) else return true
  var due = Int(route.start)
  for need in day.needs {
    would_go_in = need.item == item or day.packing.spots[need.item].bags.has(item)
    if would_go_in { due = min(due, due_by(day, need, route)) }
  }

  absence(@things.get(bag), route, due) is none
}

// What's in a bag never sets off without the bag.
pub proof fn a_thing_goes_with_its_bag(night: Night, day: Day, item: ItemId, bag: ItemId) {
  require day.packing.spots.get(item) is some(spot) and spot.bags.has(bag)

  claim if night.route_taken(day, item) is some(route) {
    night.route_taken(day, bag) is some(its_route) and its_route == route
  }
}

// Whatever has that camp is at the route's start as it sets off, and by the time that it's needed.
spec fn is_in_time(camp: Camp?, route: Route, needed: Int?) -> Bool {
  some(known) = camp else return true
  known.place == route.from
    and known.arrives <= route.start
    and if needed is some(minute) { known.arrives <= minute } else { true }
}

// So are the thing and each bag around it.
spec fn Night.is_packed_in_time(self, day: Day, item: ItemId, route: Route, needed: Int?) -> Bool {
  is_in_time(@things.get(item), route, needed)
    and day.packing.spots.get(item) is some(spot)
    and every bag in spot.bags { is_in_time(@things.get(bag), route, needed) }
}

pub fn Night.is_available(self, day: Day, need: Need) -> Bool {
  claim result
    == (day.carrier_of(need.item) is some(carrier)
      and day.is_there(carrier, need.when)
      and if day.route_of(carrier) is some(route) {
        @is_packed_in_time(day, need.item, route, day.time_of(need.when))
          and is_in_time(@carriers.get(carrier), route, day.time_of(need.when))
      } else {
        true
      })

  carrier = day.carrier_of(need.item) else return false
  day.is_there(carrier, need.when) and @holdup_for(day, need) is none
}

// Whether the carrier is really there for the need, whatever they carry.
pub fn Night.is_present(self, day: Day, carrier: CarrierId, need: Need) -> Bool {
  claim result
    == (day.route_of(carrier) is some(route)
      and day.is_there(carrier, need.when)
      and is_in_time(@carriers.get(carrier), route, day.time_of(need.when)))

  route = day.route_of(carrier) else return false
  day.is_there(carrier, need.when)
    and absence(@carriers.get(carrier), route, due_by(day, need, route)) is none
}

// A need that follows the route is met just when one that named that day's place and minute would
// be, and just the same carriers are there for it.
pub proof fn a_waypoint_is_like_its_place(night: Night, day: Day, need: Need, named: Need) {
  require need.when is :on_route(waypoint, who, given)
    and day.route_of(who) is some(route)
    and named.item == need.item
    and named.when is :at_time(place, minute)
    and place == route.place_of(waypoint)
    and minute == (if given is some(time) { Int(time) } else { route.time_of(waypoint) })

  claim night.is_available(day, need) == night.is_available(day, named)
  claim every carrier: CarrierId {
    night.is_present(day, carrier, need) == night.is_present(day, carrier, named)
  }
}

fn camp_reached(place: Name, minute: Int) -> Camp {
  Camp { place, arrives: max(minute - minutes_per_day, 0) }
}

// Where a day ends for whatever takes that route, or else stays in its camp.
fn next_camp(camp: Camp?, taken: read Route?) -> Camp? {
  if taken is some(route) { return camp_reached(route.camp(), route.end()) }
  known = try camp
  camp_reached(known.place, known.arrives)
}

spec fn has_come(camp: Camp?, place: Str, minute: Int) -> Bool {
  camp is some(known) and known.place == place and known.arrives == max(minute - 24 * 60, 0)
}

spec fn has_stayed(was: Camp?, now: Camp?) -> Bool {
  if was is some(known) { has_come(now, known.place, known.arrives) } else { now is none }
}

// A thing goes to its carrier's camp if it, its bags and the carrier were at the start in time.
// Otherwise it goes nowhere.
fn Night.next_camp_of_thing(self, day: Day, id: ItemId) -> Camp? {
  claim if day.carrier_of(id) is some(carrier)
      and day.route_of(carrier) is some(route)
      and @is_packed_in_time(day, id, route, none)
      and is_in_time(@carriers.get(carrier), route, none) {
    has_come(result, route.camp(), route.end())
  } else {
    has_stayed(@things.get(id), result)
  }

  next_camp(@things.get(id), @route_taken(day, id))
}

fn Night.next_camp_of_carrier(self, day: Day, id: CarrierId) -> Camp? {
  claim match day.route_of(id) {
    some(route) if is_in_time(@carriers.get(id), route, none) =>
      has_come(result, route.camp(), route.end())
    some(_) => has_stayed(@carriers.get(id), result)
    none => result is none
  }

  route = try day.route_of(id)
  sets_off = @absence_of(day, id) is none
  next_camp(@carriers.get(id), if sets_off { route } else { none })
}

// The night that follows this one and that day.
pub fn Night.after(self, day: Day) -> Night {
  claim every id, _ in day.packing.spots { result.things.get(id) == @next_camp_of_thing(day, id) }
  claim every id: CarrierId { result.carriers.get(id) == @next_camp_of_carrier(day, id) }

  var things = Map<ItemId, Camp>(), carriers = Map<CarrierId, Camp>()
  for id, _ in day.packing.spots {
    if @next_camp_of_thing(day, id) is some(camp) { things[id] = camp }
  }

  for id, _ in day.party_of {
    if @next_camp_of_carrier(day, id) is some(camp) { carriers[id] = camp }
  }

  Night { things, carriers }
}
