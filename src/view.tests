import ./sample { carrier_named, salkantay }
import ./screens { Screen, left, right }

test "the outline shows each load against its limit, and the day's problems" {
  var screen = Screen.new()
  expect screen.shows("Salkantay, day 1 of 3: Up to Soraypampa DRAFT")
  expect screen.shows("▾ Canela 33.200 kg ████████░░ of 40 kg, Mules")
  expect screen.shows("▾ Left side 16.900 kg 0.6 kg heavier")
  expect screen.shows("Lunch stove 0.900 kg ! won't be there")
  expect screen.shows("! Ben's rain gear won't be with Ben all day")
}

test "an overload stands out" {
  var trek = salkantay()
  trek.carriers[carrier_named(trek, "Ana")].limit = 0
  var screen = Screen.new(trek)
  expect screen.shows("Ana 4.800 kg 4.8 kg OVER 0 kg") and screen.shows("OVER THE LIMIT")
  expect screen.shows("← 1✗ 2✗ 3✗ →")
}

test "the cursor follows a thing from day to day" {
  var screen = Screen.new()
  screen.go_to("Potatoes")
  screen.press(right + right + right)
  expect screen.shows("day 3 of 3") and screen.cursor().starts_with("Potatoes 3.000 kg")
  screen.press(left + left + left)
  expect screen.cursor().starts_with("Potatoes 7.000 kg")
}

test "a folded bag still shows its whole weight" {
  var screen = Screen.new()
  screen.go_to("Kitchen box")
  screen.press(" ")
  expect screen.shows("▸ Kitchen box 8.600 kg") and not screen.shows("Pots")
  screen.press(" ")
  expect screen.shows("Pots")
}
