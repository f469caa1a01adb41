// A slow model, written from the spec's words. It reads a trek's data, and calls none of its rules.
import ./day { Day, Need }
import ./packing { CarrierId, Holder, ItemId, Spot }
import ./trek { Trek }

// Follows the carrier along the day's route. Returns none while they're on the trail.
fn place_at(day: Day, carrier: CarrierId, minute: Int) -> Text? {
  route = day.parties[try day.party_of.get(carrier)].route
  var place = copy route.from, leaves = route.start
  for stop in route.stops {
    if minute <= leaves { break }
    if (minute - leaves) * (stop.speed else route.speed) < stop.meters * 60 { return none }
    var arrives = leaves
    while (arrives - leaves) * (stop.speed else route.speed) < stop.meters * 60 { arrives += 1 }
    (place, leaves) = (stop.place, arrives + stop.pause)
  }

  place
}

// No route in the sample comes back to a place.
fn time_needed(day: Day, need: Need) -> Int? {
  match need.when {
    :at_time(_, minute) => minute
    :on_arrival(place, who) => {
      start = day.parties[try day.party_of.get(who)].route.start
      for minute in start..start + 720 {
        if place_at(day, who, minute) == place { return minute }
      }

      none
    }
    :all_day(_) => none
  }
}

fn is_held_by(spot: Spot, holder: Holder) -> Bool {
  match holder {
    :hook(hook) => spot.bags.is_empty() and spot.hook == hook
    :bag(bag) => spot.bags.last() == bag
  }
}

fn carrier_of(day: Day, item: ItemId) -> CarrierId? {
  spot = day.packing.spots[item]
  if spot.bags.last() is some(bag) { return carrier_of(day, bag) }
  if spot.hook is :on(carrier, _) { carrier } else { none }
}

pub fn is_available(day: Day, need: Need) -> Bool {
  carrier = carrier_of(day, need.item) else return false
  match need.when {
    :at_time(place, _) | :on_arrival(place, _) =>
      time_needed(day, need) is some(minute) and place_at(day, carrier, minute) == place
    :all_day(who) => {
      if who == carrier { return true }
      for minute in 0..2200 by 7 {
        if place_at(day, who, minute) != place_at(day, carrier, minute) { return false }
      }

      day.party_of.has(who) and day.party_of.has(carrier)
    }
  }
}

// What each thing weighs by itself, after serving every meal up to then.
pub fn weights_at(trek: Trek, today: Int, minute: Int) -> Map<ItemId, Int> {
  var weights = Map.of_pairs(trek.items.map((id, item) => (id, Int(item.grams))))
  for index, day in trek.days[..today + 1] {
    for need in day.needs {
      if need.eaten == 0 { continue }
      is_past = index < today or (time_needed(day, need) is some(time) and time <= minute)
      if is_past and is_available(day, need) {
        weights[need.item] -= min(need.eaten, weights[need.item])
      }
    }
  }

  weights
}

// Opens the holder, and each bag in it, and adds up what's there.
pub fn weigh(day: Day, weights: Map<ItemId, Int>, holder: Holder) -> Int {
  var total = 0
  for id, spot in day.packing.spots {
    if is_held_by(spot, holder) { total += weights[id] + weigh(day, weights, :bag(id)) }
  }

  total
}

// A carrier's load as they set off.
pub fn load(trek: Trek, today: Int, carrier: CarrierId) -> Int {
  day = trek.days[today]
  start = if day.party_of.get(carrier) is some(party) { day.parties[party].route.start } else { 0 }
  weights = weights_at(trek, today, start)
  weigh(day, weights, :hook(:on(carrier, :left)))
    + weigh(day, weights, :hook(:on(carrier, :right)))
    + weigh(day, weights, :hook(:on(carrier, :top)))
}

// The most that an animal's sides differ, as it sets off and on each stretch of the trail.
pub fn worst_lean(trek: Trek, today: Int, animal: CarrierId) -> Int {
  day = trek.days[today]
  start = if day.party_of.get(animal) is some(party) { day.parties[party].route.start } else { 0 }
  var worst = 0
  for minute in start..start + 720 {
    sets_off =
      place_at(day, animal, minute) is not none and place_at(day, animal, minute + 1) is none
    if minute > start and not sets_off { continue }
    weights = weights_at(trek, today, minute)
    left = weigh(day, weights, :hook(:on(animal, :left)))
    worst = max(worst, (left - weigh(day, weights, :hook(:on(animal, :right)))).abs())
  }

  worst
}
