import ./day { Need }
import ./model
import ./sample { carrier_named, item_named, salkantay }
import ./units { Minute }
import ./variations { Change, varied }

fn loads(trek: Trek, name: Str) -> List<Int> {
  mornings(trek).map(morning => morning.load_of(carrier_named(trek, name)))
}

test "a load is everything nested in it, including the bags" {
  trek = salkantay()
  morning = copy mornings(trek)[0]
  expect morning.weight_of(item_named(trek, "Kitchen box"), 0) == 1200 + 3400 + 900 + 3100
  expect morning.weight_of(item_named(trek, "Red pannier"), 0) == 1800 + 8600 + 6500
  expect morning.load_on(:on(carrier_named(trek, "Canela"), :right), 0) == 16_300
  expect morning.load_of(carrier_named(trek, "Canela")) == 16_900 + 16_300
}

test "food is subtracted as it's eaten" {
  trek = salkantay()
  expect loads(trek, "Canela") == [33_200, 30_300, 27_400]

  // The walkers reach lunch at noon.
  morning = copy mornings(trek)[0]
  expect morning.grams_at(item_named(trek, "Soup"), 719) == 2400
  expect morning.grams_at(item_named(trek, "Soup"), 720) == 1600
}

test "a meal that's missed stays in the load" {
  var trek = salkantay()
  trek.days[0].parties[sample.cook].route.stops[0].pause = 0
  expect loads(trek, "Rosa") == [6600, 6600, 5200]
}

test "breakfast isn't carried, and a snack is carried all day" {
  var trek = salkantay()
  bread = item_named(trek, "Bread")
  trek.days[0].needs = [
    Need { item: bread, when: :at_time("Mollepata", 7 * 60), eaten: 300 },
    Need { item: bread, when: :all_day(carrier_named(trek, "Rosa")), eaten: 200 },
  ]
  expect loads(trek, "Rosa")[..2] == [6300, 6100]
  expect mornings(trek)[0].grams_at(bread, 1439) == 1500
}

test "a meal in the minute of setting off isn't carried, and one a minute later is" {
  var trek = salkantay()
  (bread, rosa) = (item_named(trek, "Bread"), carrier_named(trek, "Rosa"))
  trek.days[0].parties[sample.cook].route.stops[0].meters = 1
  trek.days[0].needs = [
    Need { item: bread, when: :at_time("Mollepata", 8 * 60), eaten: 300 },
    Need { item: bread, when: :at_time("Challacancha", 8 * 60 + 1), eaten: 200 },
  ]
  expect mornings(trek)[0].loading_time(rosa) == 8 * 60
  expect loads(trek, "Rosa")[..2] == [6300, 6100]
}

test "each meal is subtracted once, even if two are alike" {
  var trek = salkantay()
  (bread, soup) = (item_named(trek, "Bread"), item_named(trek, "Soup"))
  breakfast = Need { item: bread, when: :at_time("Mollepata", 7 * 60), eaten: 300 }
  trek.days[0].needs = [breakfast, Need { ..breakfast, item: soup, eaten: 50 }, breakfast]
  next = copy mornings(trek)[1]
  expect next.at_dawn[bread] == 1200 and next.at_dawn[soup] == 2350
}

test "food that runs out weighs nothing, and no less" {
  var trek = salkantay()
  trek.items[item_named(trek, "Soup")].grams = 1000
  expect mornings(trek).map(morning => morning.at_dawn[item_named(trek, "Soup")]) == [1000, 200, 0]
}

test "loads and availability agree with the model" (changes: List<Change>, minute: Minute) {
  trek = varied(changes)
  for index, morning in mornings(trek) {
    weights = model.weights_at(trek, index, minute)
    for id, _ in trek.items {
      expect morning.weight_of(id, minute)
        == weights[id] + model.weigh(morning.day, weights, :bag(id))
    }

    for id, _ in trek.carriers { expect morning.load_of(id) == model.load(trek, index, id) }
    ground = model.ground_at(trek, index)
    for need in morning.day.needs {
      expect morning.is_available(need) == model.is_available(ground, morning.day, need)
    }
  }
}

test "food is only eaten where its carrier is, and nothing else gets lighter" (
  changes: List<Change>,
) {
  trek = varied(changes)
  for morning in mornings(trek) {
    for id, item in trek.items {
      expect morning.at_dawn[id] <= item.grams
      expect item.kind is :food or morning.grams_at(id, 100_000) == item.grams
    }

    for meal in morning.meals {
      carrier = morning.day.carrier_of(meal.item) else panic("food that's left behind was eaten")
      if meal.minute is some(minute) {
        expect model.place_at(morning.day, carrier, minute) is not none
      }
    }
  }
}
