import ./sample { salkantay }
import ./screens { Screen, down, erase, left, right }
import ./trek { Trek }

test "each need says whether it's met" {
  var screen = Screen.new()
  screen.press("3")
  expect screen.shows("✓ Soup, 0.8 kg, at Challacancha for Ana (12:00): it's on Rosa")
  expect screen.shows("! Ben's rain gear with Ben all day: it's on Tormenta, with Mules")
}

test "a thing is needed all day by its carrier, and then on later days too" {
  var screen = Screen.new()
  screen.go_to("First aid kit")
  screen.press("n{right}\r3")
  screen.go_to("First aid kit")
  expect screen.cursor() == "✓ First aid kit with Ben all day: it's on Ben"
  screen.press("ll")
  expect screen.app.trek().days.map(day => day.needs.size) == [9, 9, 9]
}

test "a need isn't repeated on earlier days" {
  var screen = Screen.new()
  screen.press("{right}{right}3")
  screen.go_to("Potatoes")
  screen.press("l")
  expect screen.app.trek() == salkantay()
}

test "a meal lightens the next morning's load" {
  var screen = Screen.new()
  screen.go_to("Fruit")
  screen.press("n{left}{down}{left}{down}18:30{down}1.5\r{right}")
  expect screen.cursor().starts_with("Fruit 3.000 kg")
  screen.press("{left}3")
  expect screen.shows("✓ Fruit, 1.5 kg, at Soraypampa at 18:30")
}

test "a need is edited and removed" {
  var screen = Screen.new()
  screen.press("3")
  screen.go_to("Potatoes")
  screen.press("e\t\t{erase}12:44\r")
  expect screen.cursor().ends_with("at 12:44: it's on Canela, who arrives at 12:45")
  screen.press("xxxxxxxx")
  expect screen.shows("Nothing is needed today.")
}

test "saving a need as it opened changes nothing, even if no route has its place" {
  var trek = salkantay()
  trek.days[0].needs[2].when = :at_time("Old hut", 600)
  var screen = Screen.new(trek)
  screen.press("3")
  for _ in trek.days[0].needs { screen.press("e\r{down}") }
  expect screen.app.trek() == trek
}

test "a need can't be entered before there's a carrier" {
  var screen = Screen.new(Trek.new())
  screen.press("aStove\t1\rn")
  expect screen.shows("Add a carrier first.")
}
