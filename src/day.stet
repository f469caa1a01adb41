// One day of a trek: who goes where, what they carry, and who is there when a thing is needed.
import unicode
import ./packing { CarrierId, ItemId, Packing }
import ./route { Route, Waypoint, keep_together }
import ./units { Grams, Minute, Name }

pub type DayId = distinct Int
pub type PartyId = distinct Int

// Carriers who keep together, such as the mule train.
pub data Party { name: Name, route: Route }

pub type When =
  | at_time(place: Name, minute: Minute)
  | on_arrival(place: Name, who: CarrierId)
  | all_day(who: CarrierId)
  | on_route(waypoint: Waypoint, who: CarrierId, minute: Minute?)  // With none, as they get there.

pub fn When.who(self) -> CarrierId? {
  match self {
    :at_time(_, _) => none
    :on_arrival(_, who) | :all_day(who) | :on_route(_, who, _) => who
  }
}

// The same, for someone else. One that names nobody stays as it is.
pub fn When.with_who(self, who: CarrierId) -> When {
  match self {
    :at_time(_, _) => self
    :on_arrival(place, _) => :on_arrival(place, who)
    :all_day(_) => :all_day(who)
    :on_route(waypoint, _, minute) => :on_route(waypoint, who, minute)
  }
}

pub fn When.named_place(self) -> Name? {
  match self {
    :at_time(place, _) | :on_arrival(place, _) => place
    :all_day(_) | :on_route(_, _, _) => none
  }
}

pub type Eater = person | animal

// A meal is a need for food, of which some is eaten. That's in all, unless it's a ration `per`
// person or animal. A none isn't saved, so treks from before rations still match their checksums.
pub data Need { item: ItemId, when: When, eaten: Grams = 0, per: Eater? = none }

// They differ at most in how much is eaten.
pub fn Need.is_like(self, other: Need) -> Bool { @item == other.item and @when == other.when }

pub data Day {
  id: DayId,
  title: Name,
  packing: Packing,
  parties: Map<PartyId, Party> = Map(),
  party_of: Map<CarrierId, PartyId> = Map(),
  needs: List<Need> = [],
}

// Finds another day's party among this day's. One that was added day by day has a different id on
// each, so if the party itself isn't here, the first with its name counts as it.
pub fn Day.party_like(self, id: PartyId, name: Name) -> PartyId? {
  if @parties.has(id) { return id }
  key = unicode.name_key(name)
  @parties.keys().first_where(other => unicode.name_key(@parties[other].name) == key)
}

// A carrier who is in no party has no route, and so is never anywhere in time.
pub fn Day.route_of(self, carrier: CarrierId) -> read Route? {
  claim if @party_of.get(carrier) is some(id) and @parties.get(id) is some(party) {
    result is some(route) and route == party.route
  } else {
    result is none
  }

  (try @parties.get(try @party_of.get(carrier))).route
}

pub fn Day.carrier_of(self, item: ItemId) -> CarrierId? {
  claim result
    == if @packing.spots.get(item) is some(spot) and spot.hook is :on(carrier, _) {
      some(carrier)
    } else {
      none
    }

  (try @packing.spots.get(item)).hook.carrier()
}

// Returns none for a need that lasts all day, or that follows someone who has no route.
pub fn Day.place_of(self, when: When) -> read Name? {
  match when {
    :at_time(place, _) | :on_arrival(place, _) => place
    :all_day(_) => none
    :on_route(waypoint, who, _) => (try @route_of(who)).place_of(waypoint)
  }
}

// Returns none for a need that lasts all day, or that waits for someone who never comes.
pub fn Day.time_of(self, when: When) -> Int? {
  claim match when {
    :at_time(_, minute) | :on_route(_, _, some(minute)) => result is some(time) and time == minute
    :on_arrival(place, who) => if @route_of(who) is some(route) {
      result == route.time_at(place)
    } else {
      result is none
    }
    :on_route(waypoint, who, none) => if @route_of(who) is some(route) {
      result is some(time) and time == route.time_of(waypoint)
    } else {
      result is none
    }
    :all_day(_) => result is none
  }

  match when {
    :at_time(_, minute) | :on_route(_, _, some(minute)) => minute
    :on_arrival(place, who) => (try @route_of(who)).time_at(place)
    :on_route(waypoint, who, none) => (try @route_of(who)).time_of(waypoint)
    :all_day(_) => none
  }
}

// Whether this carrier's route has them there then. `Night.is_available` also asks whether they and
// the thing ever got to the start of it.
pub fn Day.is_there(self, carrier: CarrierId, when: When) -> Bool {
  claim match when {
    :at_time(place, minute) =>
      result == (@route_of(carrier) is some(route) and route.stands_at(place, minute))
    :on_arrival(place, who) => result
      == (@route_of(carrier) is some(route)
        and @route_of(who) is some(theirs)
        and theirs.time_at(place) is some(minute)
        and route.stands_at(place, minute))
    :on_route(waypoint, who, minute) => result
      == (@route_of(carrier) is some(route)
        and @route_of(who) is some(theirs)
        and route.stands_at(theirs.place_of(waypoint), minute else theirs.time_of(waypoint)))
    :all_day(who) => result
      == (carrier == who
        or (@route_of(carrier) is some(route)
          and @route_of(who) is some(theirs)
          and route.coincides_with(theirs)))
  }

  // Nobody is ever somewhere without a thing that they need all day.
  claim if result and when is :all_day(who) and @route_of(who) is some(theirs) {
    @route_of(carrier) is some(route) and every place: Name {
      every minute: Int {
        theirs.stands_at(place, minute) == route.stands_at(place, minute)
      }
    }
  }

  if when is :all_day(who) and who == carrier { return true }
  route = @route_of(carrier) else return false
  match when {
    :at_time(_, _) | :on_arrival(_, _) | :on_route(_, _, _) => @place_of(when) is some(place)
      and @time_of(when) is some(minute)
      and route.is_at(place, minute)
    :all_day(who) => @route_of(who) is some(theirs) and keep_together(route, theirs)
  }
}

// Each place on any of the day's routes, once.
pub fn Day.places(self) -> List<Name> {
  var places = List<Name>()
  for _, party in @parties {
    places.push_unique(party.route.from)
    for stop in party.route.stops { places.push_unique(stop.place) }
  }

  places
}
