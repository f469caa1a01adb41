// What's wrong with one day's loading.
import ./day { Need, PartyId }
import ./morning { Morning }
import ./night { Absence, Holdup }
import ./packing { CarrierId, ItemId, Side }
import ./units { minutes_per_day }

pub type Trouble =
  | overloaded(CarrierId)
  | missing(Need)
  | stranded(CarrierId, Holdup)  // Some of their things can't be loaded, such as this one.
  | unbalanced(CarrierId)
  | runs_out(ItemId)
  | no_eaters(Need)  // Nobody is there for a ration.
  | no_route(CarrierId)
  | benighted(PartyId)
  | absent(CarrierId, Absence)  // They miss their party's start, whatever they carry.

// A repacking can change which of a carrier's things is named, and it's still the same trouble.
pub fn Trouble.is_like(self, other: Trouble) -> Bool {
  :stranded(carrier, _) = self else return self == other
  other is :stranded(id, _) and id == carrier
}

// `size` says how bad it is, in grams, things or minutes. It only compares troubles of one kind.
pub data Problem { trouble: Trouble, size: Int }

// It's 0 for a trouble that isn't among them.
pub fn size_of(problems: [Problem], trouble: Trouble) -> Int {
  problems.first_where(problem => problem.trouble.is_like(trouble))?.size else 0
}

// An animal's two sides as it sets off, in the morning or after a pause, or as its walk ends.
pub data Balance { minute: Int, left: Int, right: Int, is_at_end: Bool = false }

pub fn Balance.difference(self) -> Int { (@left - @right).abs() }

spec fn side_at(morning: Morning, animal: CarrierId, side: Side, minute: Int) -> Int {
  morning.sum_where(minute, spot => spot.hook == :on(animal, side))
}

spec fn lean_at(morning: Morning, animal: CarrierId, minute: Int) -> Int {
  (side_at(morning, animal, :left, minute) - side_at(morning, animal, :right, minute)).abs()
}

// The animal sets off then, in the morning or from any stop but its last.
spec fn sets_off(morning: Morning, animal: CarrierId, minute: Int) -> Bool {
  minute == morning.start_of(animal)
    or (morning.day.route_of(animal) is some(route)
      and any index in 0..route.stops.size { minute == route.sets_off_at(index) })
}

// A side as the animal reaches its last stop: what it had as it set off on that stretch, less the
// day's snacks. It's none for an animal that has no stops.
spec fn side_at_end(morning: Morning, animal: CarrierId, side: Side) -> Int? {
  route = morning.day.route_of(animal) else return none
  if route.stops.is_empty() { return none }
  morning.sum_after_snacks(:on(animal, side), route.sets_off_at(route.stops.size - 1))
}

spec fn ends_leaning_over(morning: Morning, animal: CarrierId, grams: Int) -> Bool {
  side_at_end(morning, animal, :left) is some(left)
    and side_at_end(morning, animal, :right) is some(right)
    and (left - right).abs() > grams
}

// Lunch or fodder comes out of one side, so an animal that starts level may not stay so. Of several
// moments that are equally bad, this returns the first.
pub fn worst_balance(morning: Morning, animal: CarrierId) -> Balance {
  claim if result.is_at_end {
    side_at_end(morning, animal, :left) is some(left)
      and side_at_end(morning, animal, :right) is some(right)
      and result.left == left
      and result.right == right
  } else {
    sets_off(morning, animal, result.minute)
      and result.left == side_at(morning, animal, :left, result.minute)
      and result.right == side_at(morning, animal, :right, result.minute)
  }

  // It leans no more than that whenever it sets off, or as its walk ends.
  claim every minute: Int {
    if sets_off(morning, animal, minute) {
      lean_at(morning, animal, minute) <= (result.left - result.right).abs()
    }
  }

  claim not ends_leaning_over(morning, animal, (result.left - result.right).abs())

  worst = worst_departure(morning, animal)
  last = final_balance(morning, animal) else return worst
  if last.difference() > worst.difference() { last } else { worst }
}

// A meal at the last stop comes after the walk, so it isn't counted.
fn final_balance(morning: Morning, animal: CarrierId) -> Balance? {
  route = try morning.day.route_of(animal)
  if route.stops.is_empty() { return none }
  set_off = route.departures()[route.stops.size - 1]
  Balance {
    minute: route.end(),
    left: morning.load_after_snacks(:on(animal, :left), set_off),
    right: morning.load_after_snacks(:on(animal, :right), set_off),
    is_at_end: true,
  }
}

fn worst_departure(morning: Morning, animal: CarrierId) -> Balance {
  claim not result.is_at_end and sets_off(morning, animal, result.minute)
  claim result.left == side_at(morning, animal, :left, result.minute)
  claim result.right == side_at(morning, animal, :right, result.minute)

  // It leans no more than that at any other time that it sets off, however long its route is.
  claim every minute: Int {
    if sets_off(morning, animal, minute) {
      lean_at(morning, animal, minute) <= (result.left - result.right).abs()
    }
  }

  times = if morning.day.route_of(animal) is some(route) { route.departures() } else { [0] }
  balances = times.map(minute => Balance {
    minute,
    left: morning.load_on(:on(animal, :left), minute),
    right: morning.load_on(:on(animal, :right), minute),
  })

  prove every minute: Int {
    if sets_off(morning, animal, minute) { times.has(minute) }
  }

  prove every index, minute in times {
    lean_at(morning, animal, minute) == (balances[index].left - balances[index].right).abs()
  }

  balances.min_by(balance => -balance.difference()) else panic("every route has a start")
}

pub fn stranded_things(morning: Morning, carrier: CarrierId) -> List<ItemId> {
  morning.night.holdups_on(morning.day, carrier).map(holdup => holdup.item)
}

spec fn is_overloaded(morning: Morning, id: CarrierId) -> Bool {
  morning.carriers.get(id) is some(carrier)
    and morning.carried(id, morning.start_of(id)) > carrier.limit
}

spec fn is_unmet(morning: Morning, need: Need) -> Bool {
  morning.day.needs.has(need) and not morning.is_available(need)
}

spec fn feeds_nobody(morning: Morning, need: Need) -> Bool {
  morning.day.needs.has(need)
    and need.eaten > 0
    and need.per is not none
    and morning.heads.get(need) == 0
}

// They're in a party, and either spent the night somewhere else or come in after it sets off.
spec fn misses_start(morning: Morning, id: CarrierId) -> Bool {
  morning.carriers.has(id)
    and morning.day.route_of(id) is some(route)
    and morning.night.carriers.get(id) is some(camp)
    and (camp.place != route.from or camp.arrives > route.start)
}

spec fn is_lopsided(morning: Morning, id: CarrierId) -> Bool {
  morning.carriers.get(id) is some(carrier)
    and carrier.kind is :animal(tolerance)
    and (ends_leaning_over(morning, id, tolerance) or any minute: Int {
      sets_off(morning, id, minute) and lean_at(morning, id, minute) > tolerance
    })
}

// The meals that are served that day ask for more than there was at dawn.
pub spec fn is_used_up(morning: Morning, food: ItemId) -> Bool {
  morning.meals.sum(meal => if meal.item == food { meal.grams } else { 0 })
    > (morning.at_dawn.get(food) else 0)
}

pub spec fn reports(problems: [Problem], trouble: Trouble) -> Bool {
  any problem in problems { problem.trouble == trouble }
}

spec fn reports_absent(problems: [Problem], carrier: CarrierId) -> Bool {
  any problem in problems { problem.trouble is :absent(id, _) and id == carrier }
}

// Returns them kind by kind, in the order that they're shown. Overloads come first.
pub fn problems_of(morning: Morning) -> List<Problem> {
  // No overload, unmet need or lopsided animal goes unreported, and none is a false alarm.
  claim every id: CarrierId {
    reports(result, :overloaded(id)) == is_overloaded(morning, id)
  }

  claim every need: Need { reports(result, :missing(need)) == is_unmet(morning, need) }
  claim every id: CarrierId { reports(result, :unbalanced(id)) == is_lopsided(morning, id) }

  // The same goes for a ration that nobody is there to eat.
  claim every need: Need {
    reports(result, :no_eaters(need)) == feeds_nobody(morning, need)
  }

  // And for anyone who misses their party's start.
  claim every id: CarrierId { reports_absent(result, id) == misses_start(morning, id) }

  // Food is only said to run out if it does.
  claim every id: ItemId {
    if reports(result, :runs_out(id)) { is_used_up(morning, id) }
  }

  overloads(morning)
    + unmet_needs(morning)
    + strandings(morning)
    + lopsided_animals(morning)
    + uneaten_rations(morning)
    + food_shortages(morning)
    + loads_without_a_route(morning)
    + benighted_parties(morning)
    + absentees(morning)
}

// Whoever's route takes them to a meal is counted at it, unless they're reported for missing their
// start, or it's before that start.
pub proof fn nobody_drops_out_unnoticed(morning: Morning, id: CarrierId, need: Need) {
  require morning.carriers.has(id) and morning.day.is_there(id, need.when)
  require morning.day.route_of(id) is some(route)
    and (morning.day.time_of(need.when) else route.start) >= route.start

  claim if problems_of(morning) returns problems {
    morning.night.is_present(morning.day, id, need) or reports_absent(problems, id)
  }
}

fn overloads(morning: Morning) -> List<Problem> {
  claim every problem in result {
    problem.trouble is :overloaded(id) and is_overloaded(morning, id)
  }

  claim every id, _ in morning.carriers {
    if is_overloaded(morning, id) { reports(result, :overloaded(id)) }
  }

  var found = List<Problem>()
  for id, carrier in morning.carriers {
    note(edit found, :overloaded(id), morning.load_of(id) - carrier.limit)
  }

  found
}

fn unmet_needs(morning: Morning) -> List<Problem> {
  claim every problem in result {
    problem.trouble is :missing(need) and is_unmet(morning, need)
  }

  claim every need: Need {
    if is_unmet(morning, need) { reports(result, :missing(need)) }
  }

  var found = List<Problem>()
  for need in morning.day.needs {
    if not morning.is_available(need) { note(edit found, :missing(need), 1) }
  }

  found
}

fn strandings(morning: Morning) -> List<Problem> {
  claim every problem in result { problem.trouble is :stranded(_, _) }

  var found = List<Problem>()
  for id, _ in morning.carriers {
    // It names the first thing that isn't just kept back by a bag, since that bag is among them
    // too.
    holdups = morning.night.holdups_on(morning.day, id)
    named = holdups.min_by(holdup => holdup.culprit is :bag(_)) else continue
    note(edit found, :stranded(id, named), holdups.size)
  }

  found
}

fn lopsided_animals(morning: Morning) -> List<Problem> {
  claim every problem in result {
    problem.trouble is :unbalanced(id) and is_lopsided(morning, id)
  }

  claim every id, _ in morning.carriers {
    if is_lopsided(morning, id) { reports(result, :unbalanced(id)) }
  }

  var found = List<Problem>()
  for id, carrier in morning.carriers {
    :animal(tolerance) = carrier.kind else continue
    note(edit found, :unbalanced(id), worst_balance(morning, id).difference() - tolerance)
  }

  found
}

fn uneaten_rations(morning: Morning) -> List<Problem> {
  claim every problem in result {
    problem.trouble is :no_eaters(need) and feeds_nobody(morning, need)
  }

  claim every need: Need {
    if feeds_nobody(morning, need) { reports(result, :no_eaters(need)) }
  }

  var found = List<Problem>()
  for need in morning.day.needs {
    if need.eaten > 0 and need.per is not none and morning.heads[need] == 0 {
      note(edit found, :no_eaters(need), 1)
    }
  }

  found
}

fn food_shortages(morning: Morning) -> List<Problem> {
  claim every problem in result { problem.trouble is :runs_out(id) and is_used_up(morning, id) }

  var found = List<Problem>()
  for id in Set.of(morning.meals.map(meal => meal.item)) {
    note(edit found, :runs_out(id), morning.eaten_all_day(id) - morning.at_dawn[id])
  }

  found
}

fn loads_without_a_route(morning: Morning) -> List<Problem> {
  claim every problem in result { problem.trouble is :no_route(_) }

  var found = List<Problem>()
  day = morning.day
  for id, _ in morning.carriers {
    if day.route_of(id) is not none { continue }
    note(edit found, :no_route(id), day.packing.spots.count((_, spot) => spot.hook.carrier() == id))
  }

  found
}

fn benighted_parties(morning: Morning) -> List<Problem> {
  claim every problem in result { problem.trouble is :benighted(_) }

  var found = List<Problem>()
  for id, party in morning.day.parties {
    note(edit found, :benighted(id), party.route.end() - minutes_per_day + 1)
  }

  found
}

fn absentees(morning: Morning) -> List<Problem> {
  claim every problem in result {
    problem.trouble is :absent(id, _) and misses_start(morning, id)
  }

  claim every id, _ in morning.carriers {
    if misses_start(morning, id) { reports_absent(result, id) }
  }

  var found = List<Problem>()
  for id, _ in morning.carriers {
    absence = morning.night.absence_of(morning.day, id) else continue
    note(edit found, :absent(id, absence), 1)
  }

  found
}

fn note(edit found: List<Problem>, trouble: Trouble, size: Int) {
  if size > 0 { found.push(Problem { trouble, size }) }
}
