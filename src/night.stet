// Where each thing and each carrier spends the night, and so what can really be had the next day.
// Nothing gets from one place to another except along a route.
import ./day { Day, Need }
import ./packing { CarrierId, ItemId }
import ./route { Route }
import ./units { Name, minutes_per_day }

// `arrives` is by the next day's clock, so it's 0 for anyone who is in by midnight.
pub data Camp { place: Name, arrives: Int }

// A thing that has never been carried has no camp, and nor has a carrier who was in no party. They
// can join the trek anywhere.
pub data Night { things: Map<ItemId, Camp> = Map(), carriers: Map<CarrierId, Camp> = Map() }

// Whatever has that camp is at the route's starting place by then.
pub fn is_at_start(camp: Camp?, route: Route, minute: Int) -> Bool {
  some(known) = camp else return true
  known.place == route.from and known.arrives <= minute
}

// The outermost bag around the thing that isn't at the route's starting place by then.
pub fn Night.absent_bag(self, day: Day, item: ItemId, route: Route, minute: Int) -> ItemId? {
  spot = try day.packing.spots.get(item)
  spot.bags.first_where(bag => not is_at_start(@things.get(bag), route, minute))
}

// The thing, each bag around it and the carrier are all where the carrier's route begins, by then.
fn Night.can_load(
  self,
  day: Day,
  item: ItemId,
  carrier: CarrierId,
  route: Route,
  minute: Int,
) -> Bool {
  is_at_start(@things.get(item), route, minute)
    and @absent_bag(day, item, route, minute) is none
    and is_at_start(@carriers.get(carrier), route, minute)
}

// The route that the thing really takes that day. Returns none if it stays where it is.
pub fn Night.route_taken(self, day: Day, item: ItemId) -> read Route? {
  carrier = try day.carrier_of(item)
  route = try day.route_of(carrier)
  if not @can_load(day, item, carrier, route, route.start) { return none }
  route
}

// What's in a bag never sets off without the bag.
pub proof fn a_thing_goes_with_its_bag(night: Night, day: Day, item: ItemId, bag: ItemId) {
  require day.packing.spots.get(item) is some(spot) and spot.bags.has(bag)

  claim if night.route_taken(day, item) is some(route) {
    night.route_taken(day, bag) is some(its_route) and its_route == route
  }
}

// A thing has to be at hand as its carrier sets off, or sooner if it's needed before that.
pub fn due_by(day: Day, need: Need, route: Route) -> Int {
  min(day.time_of(need.when) else route.start, route.start)
}

// Whatever has that camp is at the route's start as it sets off, and by the time that it's needed.
spec fn is_in_time(camp: Camp?, route: Route, needed: Int?) -> Bool {
  some(known) = camp else return true
  known.place == route.from
    and known.arrives <= route.start
    and if needed is some(minute) { known.arrives <= minute } else { true }
}

// So are the thing and each bag around it.
spec fn Night.is_packed_in_time(self, day: Day, item: ItemId, route: Route, needed: Int?) -> Bool {
  is_in_time(@things.get(item), route, needed)
    and day.packing.spots.get(item) is some(spot)
    and every bag in spot.bags { is_in_time(@things.get(bag), route, needed) }
}

pub fn Night.is_available(self, day: Day, need: Need) -> Bool {
  claim result
    == (day.carrier_of(need.item) is some(carrier)
      and day.is_there(carrier, need.when)
      and if day.route_of(carrier) is some(route) {
        @is_packed_in_time(day, need.item, route, day.time_of(need.when))
          and is_in_time(@carriers.get(carrier), route, day.time_of(need.when))
      } else {
        true
      })

  carrier = day.carrier_of(need.item) else return false
  if not day.is_there(carrier, need.when) { return false }
  route = day.route_of(carrier) else return true
  @can_load(day, need.item, carrier, route, due_by(day, need, route))
}

// Whether the carrier is really there for the need, whatever they carry.
pub fn Night.is_present(self, day: Day, carrier: CarrierId, need: Need) -> Bool {
  claim result
    == (day.route_of(carrier) is some(route)
      and day.is_there(carrier, need.when)
      and is_in_time(@carriers.get(carrier), route, day.time_of(need.when)))

  route = day.route_of(carrier) else return false
  day.is_there(carrier, need.when)
    and is_at_start(@carriers.get(carrier), route, due_by(day, need, route))
}

// A need that follows the route is met just when one that named that day's place and minute would
// be, and just the same carriers are there for it.
pub proof fn a_waypoint_is_like_its_place(night: Night, day: Day, need: Need, named: Need) {
  require need.when is :on_route(waypoint, who, given)
    and day.route_of(who) is some(route)
    and named.item == need.item
    and named.when is :at_time(place, minute)
    and place == route.place_of(waypoint)
    and minute == (if given is some(time) { Int(time) } else { route.time_of(waypoint) })

  claim night.is_available(day, need) == night.is_available(day, named)
  claim every carrier: CarrierId {
    night.is_present(day, carrier, need) == night.is_present(day, carrier, named)
  }
}

fn camp_reached(place: Name, minute: Int) -> Camp {
  Camp { place, arrives: max(minute - minutes_per_day, 0) }
}

// Where a day ends for whatever takes that route, or else stays in its camp.
fn next_camp(camp: Camp?, taken: read Route?) -> Camp? {
  if taken is some(route) { return camp_reached(route.camp(), route.end()) }
  known = try camp
  camp_reached(known.place, known.arrives)
}

spec fn has_come(camp: Camp?, place: Str, minute: Int) -> Bool {
  camp is some(known) and known.place == place and known.arrives == max(minute - 24 * 60, 0)
}

spec fn has_stayed(was: Camp?, now: Camp?) -> Bool {
  if was is some(known) { has_come(now, known.place, known.arrives) } else { now is none }
}

// A thing goes to its carrier's camp if it, its bags and the carrier were at the start in time.
// Otherwise it goes nowhere.
fn Night.next_camp_of_thing(self, day: Day, id: ItemId) -> Camp? {
  claim if day.carrier_of(id) is some(carrier)
      and day.route_of(carrier) is some(route)
      and @is_packed_in_time(day, id, route, none)
      and is_in_time(@carriers.get(carrier), route, none) {
    has_come(result, route.camp(), route.end())
  } else {
    has_stayed(@things.get(id), result)
  }

  next_camp(@things.get(id), @route_taken(day, id))
}

fn Night.next_camp_of_carrier(self, day: Day, id: CarrierId) -> Camp? {
  claim match day.route_of(id) {
    some(route) if is_in_time(@carriers.get(id), route, none) =>
      has_come(result, route.camp(), route.end())
    some(_) => has_stayed(@carriers.get(id), result)
    none => result is none
  }

  route = try day.route_of(id)
  sets_off = is_at_start(@carriers.get(id), route, route.start)
  next_camp(@carriers.get(id), if sets_off { route } else { none })
}

// The night that follows this one and that day.
pub fn Night.after(self, day: Day) -> Night {
  claim every id, _ in day.packing.spots { result.things.get(id) == @next_camp_of_thing(day, id) }
  claim every id: CarrierId { result.carriers.get(id) == @next_camp_of_carrier(day, id) }

  var things = Map<ItemId, Camp>(), carriers = Map<CarrierId, Camp>()
  for id, _ in day.packing.spots {
    if @next_camp_of_thing(day, id) is some(camp) { things[id] = camp }
  }

  for id, _ in day.party_of {
    if @next_camp_of_carrier(day, id) is some(camp) { carriers[id] = camp }
  }

  Night { things, carriers }
}
