import ./camps { ana, meadows, on, pack, rice, rice_dinner, short_days }
import ./card { card }
import ./day { Need, When }
import ./route { Stop }
import ./sample { carrier_named, cook, hire, item_named, mules, salkantay, walkers }
import ./screens { Screen, down, erase, left, right, up }
import ./trek { Trek }
import ./variations { inside, put, with_mules_at_pasture }

test "each need says whether it's met" {
  var screen = Screen.new()
  screen.press("3")
  expect screen.shows("✓ Soup, 0.8 kg, at Challacancha for Ana (12:00): it's on Rosa")
  expect screen.shows("! Ben's rain gear with Ben all day: it's on Tormenta, with Mules")
}

test "a thing is needed all day by its carrier, and then on later days too" {
  var screen = Screen.new()
  screen.go_to("First aid kit")
  screen.press("n{right}\r3")
  screen.go_to("First aid kit")
  expect screen.cursor() == "✓ First aid kit with Ben all day: it's on Ben"
  screen.press("ll")
  expect screen.app.trek().days.map(day => day.needs.size) == [9, 9, 9]
}

test "a need isn't repeated on earlier days" {
  var screen = Screen.new()
  screen.press("{right}{right}3")
  screen.go_to("Potatoes")
  screen.press("l")
  expect screen.app.trek() == salkantay()
}

test "a meal lightens the next morning's load" {
  var screen = Screen.new()
  screen.go_to("Fruit")
  screen.press("n{left}{down}{right}{right}{down}18:30{down}1.5\r{right}")
  expect screen.cursor().starts_with("Fruit 3.000 kg")
  screen.press("{left}3")
  expect screen.shows("✓ Fruit, 1.5 kg, at Soraypampa at 18:30")
}

test "a need is edited and removed" {
  var screen = Screen.new()
  screen.press("3")
  screen.go_to("Potatoes")
  screen.press("e\t\t{erase}12:44\r")
  expect screen.cursor().ends_with("at 12:44: it's on Canela, who arrives at 12:45")
  screen.press("xxxxxxxx")
  expect screen.shows("Nothing is needed today.")
}

test "saving a need as it opened changes nothing, even if no route has its place" {
  var trek = salkantay()
  trek.days[0].needs[2].when = :at_time("Old hut", 600)
  var screen = Screen.new(trek)
  screen.press("3")
  for _ in trek.days[0].needs { screen.press("e\r{down}") }
  expect screen.app.trek() == trek
}

test "a need can't be entered before there's a carrier" {
  var screen = Screen.new(Trek.new())
  screen.press("aStove\t1\rn")
  expect screen.shows("Add a carrier first.")
}

test "a thing that spent the night at another camp isn't there, that day or the next" {
  var trek = with_mules_at_pasture()
  for day in 1..3 {
    put(edit trek, day, "Lunch stove", inside(trek, "Cook's pack"))
  }

  var screen = Screen.new(trek)
  screen.press("3{right}")
  expect screen.shows(
    "! Lunch stove at Huayracmachay for Rosa (10:40): it spent the night at Pasture"
  )
  screen.press(right)
  expect screen.shows("! Lunch stove at Waterfall for Rosa (10:00): it spent the night at Pasture")
}

test "food that spent the night at another camp isn't eaten, so it can't hide an overload" {
  var trek = with_mules_at_pasture()
  put(edit trek, 0, "Soup", inside(trek, "Blue pannier"))
  trek.days[0].needs.clear()
  trek.carriers[carrier_named(trek, "Rosa")].limit = 5999
  var screen = Screen.new(trek)
  screen.press("{right}{right}Ay")
  expect screen.shows("Rosa 6.000 kg") and not screen.app.plan.approved[2]
}

test "a thing that was left behind stays in that camp" {
  var trek = salkantay()
  put(edit trek, 2, "Lunch stove", inside(trek, "Cook's pack"))
  put(edit trek, 1, "Lunch stove", :hook(:left_behind))
  var screen = Screen.new(trek)
  screen.press("3{right}{right}")
  expect screen.shows(
    "! Lunch stove at Waterfall for Rosa (10:00): it spent the night at Soraypampa"
  )
}

test "a thing that's still on yesterday's trail isn't there for breakfast" {
  var trek = salkantay()
  trek.days[0].parties[mules].route.stops[1].speed = 300
  trek.days[1].needs = [Need { item: item_named(trek, "Fruit"), when: :at_time("Soraypampa", 420) }]
  var screen = Screen.new(trek)
  screen.press("3{right}")
  expect screen.shows("! Fruit at Soraypampa at 07:00: it won't reach Soraypampa until 10:20")
}

test "a spare mule that spent the night at another camp can't bring anything" {
  var trek = with_mules_at_pasture()
  luna = hire(edit trek, "Luna", :animal(2000), 40_000, mules)
  trek.days[1].party_of[luna] = cook
  put(edit trek, 1, "Soup", :hook(:on(luna, :top)))
  var screen = Screen.new(trek)
  screen.press("3{right}")
  expect screen.shows("for Ana (12:21): it's on Luna, who spent the night at Pasture")
}

test "a meal that's corrected and repeated again is still eaten once a day" {
  var screen = Screen.new()
  screen.go_to("Bread")
  screen.press("n{right}{down}{down}0.1\r3")
  screen.go_to("Bread, 0.1 kg")
  screen.press("le\t\t{erase}0.15\rl{right}")
  expect screen.shows("Bread, 0.15 kg, with Rosa all day")
  expect not screen.shows("Bread, 0.1 kg")
}

test "a meal whose time is changed, and then repeated, is a second meal on the later days" {
  var trek = short_days(2, [ana])
  pack(edit trek, "Rice", :food, 1000, on(ana))
  for edit day in trek.days { day.needs = [rice_dinner()] }
  var screen = Screen.new(trek)
  screen.press("3e\t\t\t{erase}18:30\rl{right}5")
  expect screen.app.today().needs == [rice_dinner(), rice_dinner(18 * 60 + 30)]
  expect screen.shows("No problems today.")
  expect screen.shows("Rice: 1 kg packed, 0.3 kg planned, 0.7 kg spare")
}

// A snack of bread or of soup, on one of the sample's days.
data Snack { day: u8, is_bread: Bool, grams: u8 }
type Snacks = List<Snack> where it.size <= 6

fn snack_need(trek: Trek, is_bread: Bool, eaten: u8) -> Need {
  item = item_named(trek, if is_bread { "Bread" } else { "Soup" })
  Need { item, when: :all_day(carrier_named(trek, "Rosa")), eaten }
}

test "after a repeat, each later day eats what today does, and nothing else changes" (
  snacks: Snacks,
  grams: u8,
) {
  var trek = salkantay()
  repeated = snack_need(trek, is_bread: true, grams)
  trek.days[0].needs.insert(0, repeated)
  for snack in snacks {
    need = snack_need(trek, snack.is_bread, snack.grams)
    trek.days[snack.day % 3].needs.push(need)
  }

  var screen = Screen.new(trek)
  screen.press("3l")
  todays = trek.days[0].needs.filter(need => need == Need { ..repeated, eaten: need.eaten })
  for index, day in screen.app.trek().days {
    expect day.needs.filter(need => need == Need { ..repeated, eaten: need.eaten }) == todays
    expect day.needs.filter(need => not todays.has(need))
      == trek.days[index].needs.filter(need => need != Need { ..repeated, eaten: need.eaten })
  }
}

test "repeating a need that the later days already have changes nothing" {
  var screen = Screen.new()
  screen.press("3l")
  expect screen.shows("It's needed on every later day too.") and screen.app.trek() == salkantay()
}

test "a place that follows the route takes a Who, even with a time" {
  var screen = Screen.new(meadows())
  screen.go_to("Rice")
  screen.press("n{left}{down}")
  expect not screen.box_text().contains("Who")
  screen.press(left)
  expect screen.box_text().contains("Who ‹ Ana › Place ‹ evening camp › Time")
  screen.press("{down}19:00{down}0.3\r3")
  expect screen.cursor() == "✓ Rice, 0.3 kg, at Camp 1 (evening camp) at 19:00: it's on Mora"
  screen.press("e{down}{down}{left}{up}{right}\r")
  expect screen.app.today().needs[0].when == :on_route(:lunch_stop, camps.ben, 19 * 60)
  expect screen.shows("at Meadow 1 (lunch stop) at 19:00: it's on Mora, who left at 09:30")
}

// What the Needs page says of a stove that Ana carries, when her party has those stops.
fn stove_row(stops: [Stop], when: When) -> Text {
  var trek = meadows()
  item = pack(edit trek, "Stove", :gear, 1000, on(ana))
  trek.days[0].parties[walkers].route.stops = stops
  trek.days[0].needs.push(Need { item, when })
  var screen = Screen.new(trek)
  screen.press("3")
  screen.cursor()
}

test "a need at the lunch stop moves with the pauses" {
  (at_bridge, at_meadow, stop_count, expected) = each(
    (20, 20, 3, "Bridge (lunch stop) for Ana (09:00)"),
    (20, 21, 3, "Meadow 1 (lunch stop) for Ana (10:20)"),
    (0, 0, 3, "Camp 1 (lunch stop) for Ana (12:00)"),
    (0, 0, 0, "Trailhead (lunch stop) for Ana (08:00)"),
  )

  stops = [
    Stop { place: "Bridge", meters: 3000, pause: at_bridge },
    Stop { place: "Meadow 1", meters: 3000, pause: at_meadow },
    Stop { place: "Camp 1", meters: 6000, pause: 90 },
  ]
  expect stove_row(stops[..stop_count], :on_route(:lunch_stop, ana, none))
    == "✓ Stove at {expected}: it's on Ana"
}

test "on a round trip, each camp has its own time, and the named place has the first arrival" {
  (when, expected) = each(
    (When.on_route(:morning_camp, ana, none), "Trailhead (morning camp) for Ana (08:00)"),
    (When.on_route(:evening_camp, ana, none), "Trailhead (evening camp) for Ana (12:00)"),
    (When.on_arrival("Trailhead", ana), "Trailhead for Ana (10:00)"),
  )

  stops = ["Lake", "Trailhead", "Hill", "Trailhead"].map(place => Stop { place, meters: 3000 })
  expect stove_row(stops, when) == "✓ Stove at {expected}: it's on Ana"
}

test "a place that's named like a waypoint is still a named place" {
  var trek = meadows()
  trek.respell("Meadow 1", "evening camp")
  trek.days[0].needs = [
    Need { item: rice, when: :on_arrival("evening camp", ana) },
    Need { item: rice, when: :on_route(:evening_camp, ana, none) },
  ]
  var screen = Screen.new(trek)
  screen.press("3e\r{down}e\r")
  expect screen.app.trek() == trek
}

test "a ration is entered once, and repeated to each evening's camp" {
  var screen = Screen.new(meadows())
  screen.go_to("Rice")
  screen.press("n{left}{down}{left}{down}19:00{down}0.1{down}{right}")
  expect screen.box_text().contains("Amount ‹ per person ›")
  screen.press("\r3l")
  expect screen.app.problems.value.all(problems => problems.is_empty())

  cards = [0, 1, 2].map(day => card(screen.app.plan.value, day).words().list().join(" "))
  expect cards[1].contains("Rice, 0.3 kg (3 × 0.1 kg), at Camp 2 (evening camp) at 19:00")
  for day, weight in ["1.000", "0.700", "0.400"] { expect cards[day].contains("Rice {weight} kg") }
}

test "a meal that's changed to a ration and repeated replaces the later days' amounts" {
  var trek = meadows()
  for edit day in trek.days {
    day.needs = [Need { item: rice, when: :all_day(camps.mora), eaten: 100 }]
  }

  var screen = Screen.new(trek)
  screen.press("3e{down}{down}{down}{left}\rl{right}")
  expect screen.app.today().needs.size == 1
  expect screen.shows("Rice, 0.1 kg (1 × 0.1 kg), with Mora all day")
}
