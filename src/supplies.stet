// How much of each food the whole trek asks for, against what's packed.
import ./morning { Morning }
import ./packing { ItemId }
import ./plan { Plan }
import ./problems { is_used_up, problems_of, reports }
import ./rations { are_heads_of, asked_by, helping_for }
import ./trek { Trek }
import ./units { Grams }

// `short_from` is the first day by which its meals have asked for more than is packed.
pub data Supply { packed: Grams, planned: Int, short_from: Size? }

// They're in the order that they were added.
pub fn foods_of(trek: Trek) -> List<ItemId> {
  trek.items.filter_map((id, item) => if item.kind is :food { id } else { none })
}

// What the day's meals ask for, even those whose food won't be there.
spec fn asked_on(morning: Morning, food: ItemId) -> Int {
  claim result >= 0

  morning.day.needs.sum(need => if need.item == food { asked_by(need, morning.heads) } else { 0 })
}

spec fn asked_over(days: [Morning], food: ItemId) -> Int {
  days.sum(morning => asked_on(morning, food))
}

fn planned_on(morning: Morning, food: ItemId) -> Int {
  claim result == asked_on(morning, food)

  var total = 0
  for need in morning.day.needs {
    if need.item == food { total += helping_for(need, morning.heads) }
  }

  total
}

pub fn supply_of(plan: Plan, food: ItemId) -> Supply {
  require plan.trek.items.has(food)

  claim result.packed == plan.trek.items[food].grams
  claim result.planned == asked_over(plan.mornings, food)
  claim match result.short_from {
    none => result.planned <= result.packed
    some(day) => day < plan.mornings.size
      and asked_over(plan.mornings[..day], food) <= result.packed
      and result.packed < asked_over(plan.mornings[..day + 1], food) <= result.planned
  }

  var supply = Supply { packed: plan.trek.items[food].grams, planned: 0, short_from: none }
  for day, morning in plan.mornings {
    supply.planned += planned_on(morning, food)
    if supply.short_from is none and supply.planned > supply.packed { supply.short_from = day }
  }

  supply
}

pub type CantStock = nothing_planned | too_heavy

// The trek with just as much of the food as is planned.
pub fn stocked(plan: Plan, food: ItemId) -> Trek {
  require plan.trek.items.has(food)

  claim succeeds == (0 < asked_over(plan.mornings, food) <= 1_000_000_000)
  claim if succeeds { result.items[food].grams == asked_over(plan.mornings, food) }
  claim if succeeds {
    identical(result.days, plan.trek.days) and identical(result.carriers, plan.trek.carriers)
  }

  planned = supply_of(plan, food).planned
  if planned == 0 { fail CantStock.nothing_planned }
  var trek = copy plan.trek
  trek.items[food].grams = Grams.of(planned) else fail CantStock.too_heavy
  trek
}

// Right after a food is stocked, no day warns that it runs out.
pub proof fn stocked_food_lasts(plan: Plan, food: ItemId, after: Plan, day: Size) {
  require plan.trek.items.has(food) and day < after.mornings.size
  require stocked(plan, food) returns trek and identical(after.trek, trek)

  claim not reports(problems_of(after.mornings[day]), :runs_out(food))

  weights_change_no_meal(plan, after, food, plan.mornings.size)
  enough_food_lasts(after, food, day)
}

// Who is there for a meal doesn't depend on what anything weighs.
proof fn weights_change_no_meal(one: Plan, other: Plan, food: ItemId, days: Size) {
  require identical(one.trek.days, other.trek.days) and days <= one.mornings.size
  require identical(one.trek.carriers, other.trek.carriers)

  claim asked_over(one.mornings[..days], food) == asked_over(other.mornings[..days], food)

  if days == 0 { return }
  weights_change_no_meal(one, other, food, days - 1)
  weights_change_no_camp(one, other, days - 1)
  (mine, theirs) = (one.mornings[days - 1], other.mornings[days - 1])
  prove identical(mine.day, theirs.day)
  prove are_heads_of(mine.heads, one.trek.carriers, mine.night, mine.day)
  prove every need in mine.day.needs { asked_by(need, mine.heads) == asked_by(need, theirs.heads) }
}

proof fn weights_change_no_camp(one: Plan, other: Plan, day: Size) {
  require identical(one.trek.days, other.trek.days) and day < one.mornings.size

  claim identical(one.mornings[day].night, other.mornings[day].night)

  if day > 0 { weights_change_no_camp(one, other, day - 1) }
}

proof fn enough_food_lasts(plan: Plan, food: ItemId, day: Size) {
  require plan.trek.items.has(food) and day < plan.mornings.size
  require plan.trek.items[food].grams >= asked_over(plan.mornings, food)

  claim plan.mornings[day].at_dawn.get(food) is some(left)
    and left >= asked_over(plan.mornings[day..], food)
  claim not is_used_up(plan.mornings[day], food)

  no_more_is_eaten_than_asked(plan.mornings[day], food)
  if day > 0 { enough_food_lasts(plan, food, day - 1) }
}

proof fn no_more_is_eaten_than_asked(morning: Morning, food: ItemId) {
  claim morning.meals.sum(meal => if meal.item == food { meal.grams } else { 0 })
    <= asked_on(morning, food)
}
