import ./model
import ./problems { problems_of }
import ./variations { Change, varied }

test "what's planned, and when it's short, agree with the model" (changes: List<Change>) {
  trek = varied(changes)
  plan = Plan.new(trek)
  for food in foods_of(trek) {
    var planned = 0, short_days = List<Size>()
    for index, day in trek.days {
      ground = model.ground_at(trek, index)
      for need in day.needs {
        if need.item == food { planned += model.asked(trek, ground, day, need) }
      }

      if planned > trek.items[food].grams { short_days.push(index) }
    }

    expect supply_of(plan, food)
      == Supply { packed: trek.items[food].grams, planned, short_from: short_days.first() }
  }
}

test "a food that has just been stocked runs out on no day" (changes: List<Change>) {
  plan = Plan.new(varied(changes))
  for food in foods_of(plan.trek) {
    trek = stocked(plan, food) catch :nothing_planned { continue }
    for morning in plan.changed(trek).mornings {
      expect not problems_of(morning).any(problem => problem.trouble == :runs_out(food))
    }
  }
}
