// A slow model, written from the spec's words. It reads a trek's data, and calls none of its rules.
import ./day { Day, Need }
import ./packing { CarrierId, Holder, ItemId, Spot }
import ./route { Route, Waypoint }
import ./trek { Trek }

// A party is at the place from one minute to the other. It never leaves its last place.
pub data Stay { place: Text, arrives: Int, leaves: Int? }

// Walks the carrier's route a minute at a time. A carrier with no party is never anywhere.
pub fn stays(day: Day, carrier: CarrierId) -> List<Stay> {
  route = route_of(day, carrier) else return []
  var list: List<Stay> = [Stay { place: route.from, arrives: 0, leaves: none }]
  var now = Int(route.start)
  for stop in route.stops {
    list[list.size - 1].leaves = now
    var walked = 0  // In sixtieths of a meter.
    while walked < stop.meters * 60 {
      (walked, now) = (walked + (stop.speed else route.speed), now + 1)
    }

    list.push(Stay { place: stop.place, arrives: now, leaves: none })
    now += stop.pause
  }

  list
}

fn route_of(day: Day, carrier: CarrierId) -> read Route? {
  day.parties[try day.party_of.get(carrier)].route
}

fn distances(day: Day, carrier: CarrierId) -> List<Int> {
  route = route_of(day, carrier) else return []
  route.stops.map(stop => Int(stop.meters))
}

// Returns none while they're on the trail.
pub fn place_at(day: Day, carrier: CarrierId, minute: Int) -> Text? {
  for stay in stays(day, carrier) {
    if stay.arrives <= minute <= (stay.leaves else minute) { return stay.place }
  }

  none
}

fn start_of(day: Day, carrier: CarrierId) -> Int { route_of(day, carrier)?.start else 0 }

// Their stay at the waypoint, counting their start as their arrival at the first place.
pub fn stay_at(day: Day, who: CarrierId, waypoint: Waypoint) -> Stay? {
  var visits = stays(day, who)
  if visits.is_empty() { return none }
  visits[0].arrives = start_of(day, who)

  var lunch = visits.size - 1, longest = 0
  for index, stay in visits {
    if stay.leaves is some(leaves) and leaves - stay.arrives > longest {
      (lunch, longest) = (index, leaves - stay.arrives)
    }
  }

  match waypoint {
    :morning_camp => visits[0]
    :lunch_stop => visits[lunch]
    :evening_camp => visits[visits.size - 1]
  }
}

pub fn place_needed(day: Day, need: Need) -> Text? {
  match need.when {
    :at_time(place, _) | :on_arrival(place, _) => place
    :on_route(waypoint, who, _) => (try stay_at(day, who, waypoint)).place
    :all_day(_) => none
  }
}

pub fn time_needed(day: Day, need: Need) -> Int? {
  match need.when {
    :at_time(_, minute) | :on_route(_, _, some(minute)) => minute
    :on_route(waypoint, who, none) => (try stay_at(day, who, waypoint)).arrives
    :on_arrival(place, who) => {
      visits = stays(day, who)
      for index, stay in visits {
        if index > 0 and stay.place == place { return stay.arrives }
      }

      if visits.any(stay => stay.place == place) { start_of(day, who) } else { none }
    }
    :all_day(_) => none
  }
}

fn is_held_by(spot: Spot, holder: Holder) -> Bool {
  match holder {
    :hook(hook) => spot.bags.is_empty() and spot.hook == hook
    :bag(bag) => spot.bags.last() == bag
  }
}

pub fn carrier_of(day: Day, item: ItemId) -> CarrierId? {
  spot = day.packing.spots[item]
  if spot.bags.last() is some(bag) { return carrier_of(day, bag) }
  if spot.hook is :on(carrier, _) { carrier } else { none }
}

fn days_hung_on(trek: Trek, person: CarrierId, item: ItemId) -> Int {
  trek.days.count(day => is_held_by(day.packing.spots[item], :hook(:on(person, :top))))
}

// It hangs straight on the person on more than half of the days, and no other bag does on more.
pub fn is_usual_pack(trek: Trek, person: CarrierId, item: ItemId) -> Bool {
  bags = trek.items.keys().filter(id => trek.items[id].kind is :bag)
  days = days_hung_on(trek, person, item)
  trek.carriers[person].kind is :person
    and bags.has(item)
    and days > trek.days.size - days
    and bags.all(other => days_hung_on(trek, person, other) <= days)
}

// Where each thing and each carrier really is as a day begins. `arrives` is by that day's clock.
// Whatever hasn't joined the trek yet isn't listed, and can join it anywhere.
pub data Ground { things: Map<ItemId, Stay> = Map(), carriers: Map<CarrierId, Stay> = Map() }

fn can_be_found(stay: Stay?, place: Str, minute: Int) -> Bool {
  stay is none or (stay is some(found) and found.place == place and found.arrives <= minute)
}

// To get at a thing, the bag that holds it has to be at hand too.
fn Ground.has_at_hand(self, day: Day, item: ItemId, place: Str, minute: Int) -> Bool {
  if not can_be_found(@things.get(item), place, minute) { return false }
  bag = day.packing.spots[item].bags.last() else return true
  @has_at_hand(day, bag, place, minute)
}

fn overnight(stay: Stay) -> Stay { Stay { ..stay, arrives: max(stay.arrives - 24 * 60, 0) } }

// Plays the day out. A carrier takes only what's where they are as they set off, and the rest
// stays.
fn Ground.after(self, day: Day) -> Ground {
  var next = Ground {}
  for id, stay in @things { next.things[id] = overnight(stay) }
  for carrier, _ in day.party_of {
    (visits, start) = (stays(day, carrier), start_of(day, carrier))
    if not can_be_found(@carriers.get(carrier), visits[0].place, start) {
      next.carriers[carrier] = overnight(@carriers[carrier])
      continue
    }

    camp = overnight(visits[visits.size - 1])
    next.carriers[carrier] = camp
    for id, _ in day.packing.spots {
      if carrier_of(day, id) == carrier and @has_at_hand(day, id, visits[0].place, start) {
        next.things[id] = camp
      }
    }
  }

  next
}

pub fn ground_at(trek: Trek, today: Int) -> Ground {
  var ground = Ground {}
  for day in trek.days[..today] { ground = ground.after(day) }
  ground
}

// They're in a party, and it sets off without them.
pub fn misses_start(ground: Ground, day: Day, carrier: CarrierId) -> Bool {
  route = route_of(day, carrier) else return false
  not can_be_found(ground.carriers.get(carrier), route.from, route.start)
}

// The thing, its bags and its carrier have to be at the start when they set off, or sooner if it's
// needed then.
pub fn is_available(ground: Ground, day: Day, need: Need) -> Bool {
  carrier = carrier_of(day, need.item) else return false
  if route_of(day, carrier) is some(route) {
    by = min(time_needed(day, need) else route.start, route.start)
    if not ground.has_at_hand(day, need.item, route.from, by) { return false }
    if not can_be_found(ground.carriers.get(carrier), route.from, by) { return false }
  }

  match need.when {
    :at_time(_, _) | :on_arrival(_, _) | :on_route(_, _, _) => place_needed(day, need)
        is some(place)
      and time_needed(day, need) is some(minute)
      and place_at(day, carrier, minute) == place
    :all_day(who) => {
      if who == carrier { return true }

      // Two paths between the same places aren't the same path, even if they take as long.
      visits = stays(day, who)
      not visits.is_empty()
        and visits == stays(day, carrier)
        and distances(day, who) == distances(day, carrier)
    }
  }
}

// The things that really go with a party that day.
pub fn taken_along(trek: Trek, today: Int) -> List<ItemId> {
  (day, ground) = (trek.days[today], ground_at(trek, today))
  trek.items.keys().filter(item => {
    carrier = carrier_of(day, item) else return false
    day.party_of.has(carrier) and is_available(ground, day, Need { item, when: :all_day(carrier) })
  })
}

// Everyone of the ration's kind who set off with their party, and is where it's eaten.
pub fn eaters(trek: Trek, ground: Ground, day: Day, need: Need) -> List<CarrierId> {
  trek.carriers.keys().filter(id => {
    if (trek.carriers[id].kind is :person) != (need.per == :person) { return false }
    route = route_of(day, id) else return false
    if not can_be_found(ground.carriers.get(id), route.from, route.start) { return false }
    if need.when is :all_day(who) {
      return stays(day, who) == stays(day, id) and distances(day, who) == distances(day, id)
    }

    place_needed(day, need) is some(place)
      and time_needed(day, need) is some(minute)
      and place_at(day, id, minute) == place
      and can_be_found(ground.carriers.get(id), route.from, minute)
  })
}

// What the need asks for, whether or not its food is there.
pub fn asked(trek: Trek, ground: Ground, day: Day, need: Need) -> Int {
  if need.per is none { need.eaten } else { eaters(trek, ground, day, need).sum(_ => need.eaten) }
}

// What each thing weighs by itself, after serving every meal up to then.
pub fn weights_at(trek: Trek, today: Int, minute: Int) -> Map<ItemId, Int> {
  var weights = Map.of_pairs(trek.items.map((id, item) => (id, Int(item.grams))))
  var ground = Ground {}
  for index, day in trek.days[..today + 1] {
    if index > 0 { ground = ground.after(trek.days[index - 1]) }
    for need in day.needs {
      if need.eaten == 0 { continue }
      is_past = index < today or (time_needed(day, need) is some(time) and time <= minute)
      if is_past and is_available(ground, day, need) {
        weights[need.item] -= min(asked(trek, ground, day, need), weights[need.item])
      }
    }
  }

  weights
}

// Opens the holder, and each bag in it, and adds up what's there.
pub fn weigh(day: Day, weights: Map<ItemId, Int>, holder: Holder) -> Int {
  var total = 0
  for id, spot in day.packing.spots {
    if is_held_by(spot, holder) { total += weights[id] + weigh(day, weights, :bag(id)) }
  }

  total
}

// A carrier's load as they set off.
pub fn load(trek: Trek, today: Int, carrier: CarrierId) -> Int {
  day = trek.days[today]
  weights = weights_at(trek, today, start_of(day, carrier))
  weigh(day, weights, :hook(:on(carrier, :left)))
    + weigh(day, weights, :hook(:on(carrier, :right)))
    + weigh(day, weights, :hook(:on(carrier, :top)))
}

fn lean(day: Day, weights: Map<ItemId, Int>, animal: CarrierId) -> Int {
  left = weigh(day, weights, :hook(:on(animal, :left)))
  (left - weigh(day, weights, :hook(:on(animal, :right)))).abs()
}

pub fn lean_at(trek: Trek, today: Int, animal: CarrierId, minute: Int) -> Int {
  lean(trek.days[today], weights_at(trek, today, minute), animal)
}

// The sides that it had at that minute, less the all-day food that's really eaten.
fn lean_after_snacks(trek: Trek, today: Int, animal: CarrierId, minute: Int) -> Int {
  (day, ground) = (trek.days[today], ground_at(trek, today))
  var weights = weights_at(trek, today, minute)
  for need in day.needs {
    if need.when is :all_day(_) and is_available(ground, day, need) {
      weights[need.item] -= min(asked(trek, ground, day, need), weights[need.item])
    }
  }

  lean(day, weights, animal)
}

// The most that an animal's sides differ, as it sets off, as it leaves each place and as it reaches
// its last stop.
pub fn worst_lean(trek: Trek, today: Int, animal: CarrierId) -> Int {
  day = trek.days[today]
  var worst = lean_at(trek, today, animal, start_of(day, animal))
  departures = stays(day, animal).filter_map(stay => stay.leaves)
  for minute in departures { worst = max(worst, lean_at(trek, today, animal, minute)) }
  if departures.last() is some(minute) {
    worst = max(worst, lean_after_snacks(trek, today, animal, minute))
  }

  worst
}
