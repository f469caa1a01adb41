import ./camps { ana, ben, bread, luis, meadows, mora, on, pack, rice, rice_dinner, with_daily }
import ./day { Party, When }
import ./model
import ./morning { mornings }
import ./route { Route, Stop }
import ./sample { hire, mules, walkers }
import ./trek { Trek }
import ./variations { Change, varied }
import ./wording { describe_need }

// The first need of each day that has one.
fn meals(trek: Trek) -> List<Text> {
  mornings(trek).filter_map(morning => describe_need(trek, morning, try morning.day.needs.first()))
}

fn rice_at_dawn(trek: Trek) -> List<Int> { mornings(trek).map(morning => morning.at_dawn[rice]) }

test "a ration is eaten by each person in camp, loaded or not" {
  expect meals(with_daily(rice_dinner()))[1]
    == "Rice, 0.3 kg (3 × 0.1 kg), at Camp 2 (evening camp) at 19:00"
  expect rice_at_dawn(with_daily(rice_dinner())) == [1000, 700, 400]
}

test "they're there from the minute that they arrive" {
  expect rice_at_dawn(with_daily(rice_dinner(13 * 60))) == [1000, 700, 400]
  expect rice_at_dawn(with_daily(rice_dinner(13 * 60 - 1))) == [1000, 1000, 1000]
}

test "lunch is for whoever is at the stop as Who gets there" {
  (who, expected) = each(
    (ana, "Bread, 0.6 kg (3 × 0.2 kg), at Meadow 1 (lunch stop) for Ana (10:00)"),
    (luis, "Bread, 0.2 kg (1 × 0.2 kg), at Meadow 1 (lunch stop) for Luis (09:30)"),
  )

  var trek = meadows()
  when = When.on_route(:lunch_stop, who, none)
  trek.days[0].needs = [Need { item: bread, when, eaten: 200, per: :person }]
  expect meals(trek) == [expected]
}

test "a ration can be at a named place" {
  expect rice_at_dawn(with_daily(Need { ..rice_dinner(), when: :at_time("Camp 1", 1140) }))
    == [1000, 700, 700]
  expect rice_at_dawn(with_daily(Need { ..rice_dinner(), when: :on_arrival("Camp 2", ana) }))
    == [1000, 1000, 700]
}

test "someone who never gets back to their party's start doesn't count" {
  var trek = with_daily(rice_dinner())
  stops: List<Stop> = [Stop { place: "Lodge", meters: 6000 }]
  route = Route { from: "Trailhead", start: 480, speed: 3000, stops }
  trek.days[0].party_of[ben] = trek.add_party(0, Party { name: "Ben's", route })
  expect meals(trek).all(meal => meal.contains("0.2 kg (2 × 0.1 kg)"))
  expect rice_at_dawn(trek) == [1000, 800, 600]
}

test "someone in no party doesn't count until they join one" {
  var trek = with_daily(rice_dinner())
  trek.days[0].party_of.swap_remove(ben)
  expect mornings(trek).map(morning => morning.heads.values()) == [[2], [3], [3]]
}

test "someone who is still on yesterday's trail misses breakfast, though not the start" {
  (breakfast, heads) = each((7 * 60 - 1, 1), (7 * 60, 3))
  var trek = with_daily(Need { ..rice_dinner(), when: :on_route(:morning_camp, luis, breakfast) })
  trek.days[0].parties[walkers].route.stops = [Stop { place: "Camp 1", meters: 23 * 60, speed: 60 }]
  expect mornings(trek)[1].heads.values() == [heads]
}

test "an all-day ration is for those who keep together with Who" {
  (party, expected) = each(
    (mules, "Fodder, 3 kg (2 × 1.5 kg), with Mora all day"),
    (walkers, "Fodder, 1.5 kg (1 × 1.5 kg), with Mora all day"),
  )

  var trek = meadows()
  hire(edit trek, "Pinta", :animal(2000), 40_000, party)
  item = pack(edit trek, "Fodder", :food, 10_000, on(mora, :left))
  trek.days[0].needs = [Need { item, when: :all_day(mora), eaten: 1500, per: :animal }]
  expect meals(trek) == [expected]
}

test "someone in no party doesn't count even for what they carry" {
  var trek = meadows()
  trek.days[0].party_of.swap_remove(luis)
  trek.days[0].needs = [Need { item: bread, when: :all_day(luis), eaten: 200, per: :person }]
  expect mornings(trek)[1].at_dawn[bread] == 2000
}

test "rations can add up to more than any weight" {
  var trek = with_daily(rice_dinner())
  trek.days[0].needs[0].eaten = 1_000_000_000
  expect meals(trek)[0].starts_with("Rice, 3000000 kg (3 × 1000000 kg)")
  expect rice_at_dawn(trek) == [1000, 0, 0]
}

test "any need, as a ration, is for just those whom the model finds there" (
  changes: List<Change>,
  per: Eater,
) {
  var trek = varied(changes)
  for edit day in trek.days {
    for edit need in day.needs { need.per = per }
  }

  for index, morning in mornings(trek) {
    ground = model.ground_at(trek, index)
    for need in morning.day.needs {
      expect morning.heads[need] == model.eaters(trek, ground, morning.day, need).size
    }
  }
}
