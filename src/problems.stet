// What's wrong with one day's loading.
import ./day { Need, PartyId }
import ./morning { Morning }
import ./packing { CarrierId, ItemId }
import ./units { minutes_per_day }

pub type Trouble =
  | overloaded(CarrierId)
  | missing(Need)
  | stranded(CarrierId)  // They're to carry things that spent the night somewhere else.
  | unbalanced(CarrierId)
  | runs_out(ItemId)
  | no_route(CarrierId)
  | benighted(PartyId)

// `size` says how bad it is, in grams, things or minutes. It only compares troubles of one kind.
pub data Problem { trouble: Trouble, size: Int }

// An animal's two sides as it sets off, in the morning or after a pause.
pub data Balance { minute: Int, left: Int, right: Int }

pub fn Balance.difference(self) -> Int { (@left - @right).abs() }

// Lunch comes out of one side, so an animal that starts level may not stay so. Of several moments
// that are equally bad, this returns the first.
pub fn worst_balance(morning: Morning, animal: CarrierId) -> Balance {
  times = if morning.day.route_of(animal) is some(route) { route.departures() } else { [0] }
  balances = times.map(minute => Balance {
    minute,
    left: morning.load_on(:on(animal, :left), minute),
    right: morning.load_on(:on(animal, :right), minute),
  })

  balances.min_by(balance => -balance.difference()) else panic("every route has a start")
}

pub fn stranded_things(morning: Morning, carrier: CarrierId) -> List<ItemId> {
  route = morning.day.route_of(carrier) else return []
  morning.day.packing.spots.filter_map((id, spot) => {
    if spot.hook.carrier() != carrier { return none }
    if morning.overnight.get(id) is some(place) and place != route.from { id } else { none }
  })
}

// Returns them with the most serious kinds first.
pub fn problems_of(morning: Morning) -> List<Problem> {
  var found = List<Problem>()
  day = morning.day
  for id, carrier in morning.carriers {
    note(edit found, :overloaded(id), morning.load_of(id) - carrier.limit)
  }

  for need in day.needs {
    if not day.is_available(need) { note(edit found, :missing(need), 1) }
  }

  for id, _ in morning.carriers {
    note(edit found, :stranded(id), stranded_things(morning, id).size)
  }

  for id, carrier in morning.carriers {
    :animal(tolerance) = carrier.kind else continue
    note(edit found, :unbalanced(id), worst_balance(morning, id).difference() - tolerance)
  }

  for id in Set.of(morning.meals.map(meal => meal.item)) {
    note(edit found, :runs_out(id), morning.eaten_all_day(id) - morning.at_dawn[id])
  }

  for id, _ in morning.carriers {
    if day.route_of(id) is not none { continue }
    note(edit found, :no_route(id), day.packing.spots.count((_, spot) => spot.hook.carrier() == id))
  }

  for id, party in day.parties {
    if party.route.stops.is_empty() { continue }
    note(
      edit found,
      :benighted(id),
      party.route.arrival(party.route.stops.size - 1) - minutes_per_day + 1,
    )
  }

  found
}

fn note(edit found: List<Problem>, trouble: Trouble, size: Int) {
  if size > 0 { found.push(Problem { trouble, size }) }
}
