import ./sample { carrier_named, item_named, salkantay }
import ./screens { Screen, down, escape, left, right }

test "the outline shows each load against its limit, and the day's problems" {
  var screen = Screen.new()
  expect screen.shows("Salkantay, day 1 of 3: Up to Soraypampa DRAFT")
  expect screen.shows("▾ Canela 33.200 kg ████████░░ of 40 kg, Mules")
  expect screen.shows("▾ Left side 16.900 kg 0.6 kg heavier")
  expect screen.shows("Lunch stove 0.900 kg ! won't be there")
  expect screen.shows("! Ben's rain gear won't be with Ben all day")
}

test "an overload stands out" {
  var trek = salkantay()
  trek.carriers[carrier_named(trek, "Ana")].limit = 0
  var screen = Screen.new(trek)
  expect screen.shows("Ana 4.800 kg 4.8 kg OVER 0 kg") and screen.shows("OVER THE LIMIT")
  expect screen.shows("← 1✗ 2✗ 3✗ →")
}

test "the cursor follows a thing from day to day" {
  var screen = Screen.new()
  screen.go_to("Potatoes")
  screen.press(right + right + right)
  expect screen.shows("day 3 of 3") and screen.cursor().starts_with("Potatoes 3.000 kg")
  screen.press(left + left + left)
  expect screen.cursor().starts_with("Potatoes 7.000 kg")
}

test "a folded bag still shows its whole weight" {
  var screen = Screen.new()
  screen.go_to("Kitchen box")
  screen.press(" ")
  expect screen.shows("▸ Kitchen box 8.600 kg") and not screen.shows("Pots")
  screen.press(" ")
  expect screen.shows("Pots")
}

fn Screen.move(edit self, thing: Str, to: Str, key: Str) {
  @go_to(thing)
  @press("m")
  @go_to(to)
  @press(key)
}

fn Screen.carriers_of(self, thing: Str) -> List<Text> {
  trek = @app.trek()
  trek.days.map(day => if day.carrier_of(item_named(trek, thing)) is some(id) {
    trek.carriers[id].name
  } else {
    "nobody"
  })
}

test "a thing is moved for today, or from today on" {
  var screen = Screen.new()
  screen.move("Lunch stove", "Cook's pack", "\r")
  expect screen.carriers_of("Lunch stove") == ["Rosa", "Canela", "Canela"]
  expect screen.cursor() == "Lunch stove 0.900 kg ✓ needed" and screen.shows("Rosa 7.500 kg")

  screen.press(right)
  screen.move("Kitchen box", "Left behind", "l")
  expect screen.carriers_of("Pots") == ["Canela", "nobody", "nobody"]
}

test "a move that can't be made keeps the thing in hand" {
  var screen = Screen.new()
  screen.move("Red pannier", "Pots", "\r")
  expect screen.shows("That would put a bag inside itself on day 1.")
  screen.go_to("Tormenta")
  screen.press("\r")
  expect screen.shows("Choose a side")
  screen.press(escape)
  expect screen.app.held is none and screen.app.trek() == salkantay()
}

test "a day with warnings is only approved after a yes" {
  var screen = Screen.new()
  screen.press("A")
  expect screen.shows("Approve day 1 despite this?")
  screen.press(escape)
  expect not screen.app.plan.approved[0]
  screen.press("Ay")
  expect screen.shows("APPROVED") and screen.shows("cards/day-01.txt")
  screen.press("A")
  expect not screen.app.plan.approved[0]
}

test "an overload withdraws the approval, and can't be approved" {
  var screen = Screen.new()
  screen.press("Ay")
  screen.move("Gas bottle", "Camera", "\r")
  expect screen.shows("Day 1 needs approving again.")
  screen.press("A")
  expect screen.shows("Not approved: Ana is over the limit of 6 kg.")
  screen.press("y")
  expect not screen.app.plan.approved[0]
}

test "undo goes back to the day of the change, and restores its approval" {
  var screen = Screen.new()
  screen.press("Ay")
  screen.move("Gas bottle", "Camera", "\r")
  screen.press(right + "u")
  expect screen.app.trek() == salkantay() and screen.shows("day 1 of 3: Up to Soraypampa APPROVED")
  screen.press("uu")
  expect screen.shows("There's nothing to undo.") and not screen.app.plan.approved[0]
}

test "proposals are taken one after another, until the day is sound" {
  var screen = Screen.new()
  screen.press("p")
  expect screen.shows("Problem 1 of 2")
  expect screen.shows("Ben's rain gear: Tormenta right → Ben's daypack (Ben)")
  screen.press(down + "l")
  expect screen.carriers_of("Ben's rain gear") == ["Ana", "Ana", "Ana"]
  expect screen.shows("Problem 1 of 1")
  screen.press("\r")
  expect screen.carriers_of("Lunch stove") == ["Rosa", "Canela", "Canela"]
  expect screen.shows("No problems today.") and screen.app.dialog is none
  screen.press("pA")
  expect screen.shows("APPROVED")
}

test "a problem that no repacking helps has a hint, and Enter does nothing" {
  var trek = salkantay()
  trek.items[item_named(trek, "Soup")].grams = 500
  var screen = Screen.new(trek)
  screen.press("p" + left + "\r")
  expect screen.shows("Problem 3 of 3") and screen.shows("Soup runs out, 0.3 kg short.")
  expect screen.shows("No small repacking helps") and screen.app.trek() == trek
}
