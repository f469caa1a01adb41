// How much of each food the whole trek asks for, against what's packed.
import ./morning { Morning }
import ./packing { ItemId }
import ./plan { Plan }
import ./rations { asked_by, helping_for }
import ./trek { Trek }
import ./units { Grams }

// `short_from` is the first day by which its meals have asked for more than is packed.
pub data Supply { packed: Grams, planned: Int, short_from: Size? }

// They're in the order that they were added.
pub fn foods_of(trek: Trek) -> List<ItemId> {
  trek.items.filter_map((id, item) => if item.kind is :food { id } else { none })
}

// What the day's meals ask for, even those whose food won't be there.
spec fn asked_on(morning: Morning, food: ItemId) -> Int {
  morning.day.needs.sum(need => if need.item == food { asked_by(need, morning.heads) } else { 0 })
}

spec fn asked_over(days: [Morning], food: ItemId) -> Int {
  days.sum(morning => asked_on(morning, food))
}

fn planned_on(morning: Morning, food: ItemId) -> Int {
  claim result == asked_on(morning, food) and result >= 0

  var total = 0
  for need in morning.day.needs {
    if need.item == food { total += helping_for(need, morning.heads) }
  }

  total
}

pub fn supply_of(plan: Plan, food: ItemId) -> Supply {
  require plan.trek.items.has(food)

  claim result.packed == plan.trek.items[food].grams
  claim result.planned == asked_over(plan.mornings, food)
  claim match result.short_from {
    none => result.planned <= result.packed
    some(day) => day < plan.mornings.size
      and asked_over(plan.mornings[..day], food) <= result.packed
      and result.packed < asked_over(plan.mornings[..day + 1], food) <= result.planned
  }

  var supply = Supply { packed: plan.trek.items[food].grams, planned: 0, short_from: none }
  for day, morning in plan.mornings {
    supply.planned += planned_on(morning, food)
    if supply.short_from is none and supply.planned > supply.packed { supply.short_from = day }
  }

  supply
}

pub type CantStock = nothing_planned | too_heavy

// The trek with just as much of the food as is planned.
pub fn stocked(plan: Plan, food: ItemId) -> Trek {
  require plan.trek.items.has(food)

  claim succeeds == (0 < asked_over(plan.mornings, food) <= 1_000_000_000)
  claim if succeeds { result.items[food].grams == asked_over(plan.mornings, food) }

  planned = supply_of(plan, food).planned
  if planned == 0 { fail CantStock.nothing_planned }
  var trek = copy plan.trek
  trek.items[food].grams = Grams.of(planned) else fail CantStock.too_heavy
  trek
}
