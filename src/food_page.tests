import ./camps { ana, bread, meadows, mora, on, pack, rice, rice_dinner, with_daily }
import ./day { Need }
import ./screens { Screen, down, left, right }
import ./trek { Trek }

fn food_page(trek: Trek) -> Screen {
  var screen = Screen.new(trek, (80, 24))
  screen.press("5")
  screen
}

test "each food says what's packed, planned and spare, whichever day it is" {
  var screen = food_page(with_daily(rice_dinner()))
  screen.press(each("", right))
  expect screen.shows("Rice: 1 kg packed, 0.9 kg planned, 0.1 kg spare")
  expect screen.shows("Bread: 2 kg packed, 0 kg planned, 2 kg spare")
}

test "a food is short from the first day that asks for more than is packed" {
  (grams, ending) = each(
    (900, "0 kg spare"),
    (899, "0.001 kg short from day 3"),
    (600, "0.3 kg short from day 3"),
    (599, "0.301 kg short from day 2"),
    (0, "0.9 kg short from day 1"),
  )

  var trek = with_daily(rice_dinner())
  trek.items[rice].grams = grams
  var screen = food_page(trek)
  expect screen.cursor().ends_with("0.9 kg planned, {ending}")
}

test "a meal whose food won't be there is still planned" {
  var trek = meadows()
  for edit day in trek.days { day.packing.move(bread, on(mora)) }
  trek.days[0].needs = [
    Need { item: bread, when: :on_route(:lunch_stop, ana, none), eaten: 200, per: :person },
  ]
  var screen = food_page(trek)
  expect screen.shows(
    "! Bread won't be at Meadow 1 (lunch stop) for Ana (10:00): it's on Mora, who left at 09:30."
  )
  expect screen.shows("Bread: 2 kg packed, 0.6 kg planned, 1.4 kg spare")
  expect screen.app.plan.mornings[1].at_dawn[bread] == 2000
}

test "only food is listed, in the order that it was added" {
  var trek = meadows()
  trek.remove_item(rice)
  pack(edit trek, "Apples", :food, 500, on(ana))
  pack(edit trek, "Stove", :gear, 1000, on(ana))
  var screen = food_page(trek)
  expect screen.shows("2 kg spare Apples: 0.5 kg packed") and not screen.shows("Stove")
}

test "a trek with no food says so" {
  var screen = food_page(Trek.new())
  screen.press("b")
  expect screen.shows("There's no food yet.")
}

test "b buys what a new day needs, as an edit that withdraws approvals and can be undone" {
  var screen = Screen.new(with_daily(rice_dinner()))
  screen.press("A{right}{right}DRest\r3")
  expect screen.shows("Rice, 0.3 kg (3 × 0.1 kg), at Camp 3 (evening camp) at 19:00")
  expect screen.shows("! Rice runs out, 0.2 kg short.")
  screen.press("5")
  short = "Rice: 1 kg packed, 1.2 kg planned, 0.2 kg short from day 4"
  expect screen.cursor() == short and screen.app.plan.approved[0]

  screen.press("b")
  expect screen.cursor() == "Rice: 1.2 kg packed, 1.2 kg planned, 0 kg spare"
  expect screen.shows("No problems today. Rice now weighs 1.2 kg. Day 1 needs approving again.")
  screen.press(left.repeat(3))
  expect screen.shows("day 1 of 4: First day DRAFT")

  screen.press("u")
  expect screen.cursor() == short and screen.app.plan.approved[0]
}

test "b takes away what's spare, from just the chosen food" {
  var trek = with_daily(rice_dinner())
  trek.days[1].needs.push(Need { item: bread, when: :all_day(ana), eaten: 500 })
  var screen = food_page(trek)
  screen.press("{down}b")
  trek.items[bread].grams = 500
  expect screen.app.trek() == trek
}

test "b says so and changes nothing if nothing is planned, or too much is" {
  var trek = with_daily(rice_dinner())
  trek.days[0].needs[0].eaten = 1_000_000_000
  var screen = food_page(trek)
  screen.press("b")
  expect screen.shows("Rice would weigh over a million kilograms.")
  screen.press("{down}b")
  expect screen.shows("Nothing is planned for Bread")
  expect screen.app.trek() == trek and screen.app.past.is_empty()
}
