import ./model
import ./variations { Change, varied }

test "what's planned, and when it's short, agree with the model" (changes: List<Change>) {
  trek = varied(changes)
  plan = Plan.new(trek)
  for food in foods_of(trek) {
    var planned = 0, short_days = List<Size>()
    for index, day in trek.days {
      ground = model.ground_at(trek, index)
      for need in day.needs {
        if need.item == food { planned += model.asked(trek, ground, day, need) }
      }

      if planned > trek.items[food].grams { short_days.push(index) }
    }

    expect supply_of(plan, food)
      == Supply { packed: trek.items[food].grams, planned, short_from: short_days.first() }
  }
}
