import ./camps { ben, booked }
import ./sample { carrier_named, cook, item_named, salkantay }
import ./screens { Screen, down, erase, escape, right }
import ./trek { Carrier, Trek }
import ./wording { describe_need }

test "a mule is entered and packed from nothing" {
  var screen = Screen.new(Trek.new())
  expect screen.shows("Press c to add")
  screen.press("cLuna\t35\r")
  expect screen.cursor() == "▾ Luna 0.000 kg ░░░░░░░░░░ of 35 kg, Mules"

  screen.press(down + "aSack\t400g\t \r")
  screen.press("aRice\t5\t{right}{right}\r")
  screen.press("aAxe\t1.25\r")
  expect screen.shows(
    "▾ Sack 6.650 kg (0.4 kg empty) Rice 5.000 kg (5 kg before meals) Axe 1.250 kg"
  )
  expect screen.shows("Luna is 6.65 kg heavier on the left.")
}

test "a person has no tolerance to enter, and joins the chosen party on every day" {
  var screen = Screen.new()
  screen.press("c")
  expect screen.shows("Tolerance")
  screen.press("Quique{down}9{down}{right}")
  expect not screen.shows("Tolerance")
  screen.press("{down}{right}{right}\r")

  trek = screen.app.trek()
  quique = carrier_named(trek, "Quique")
  expect trek.carriers[quique] == Carrier { name: "Quique", kind: :person, limit: 9000 }
  expect trek.days.all(day => day.party_of.get(quique) == sample.walkers)
}

test "a bad value keeps the form open, with the cursor on it" {
  var screen = Screen.new()
  screen.go_to("Pots")
  screen.press("e\t{erase}heavy\t\r")
  expect screen.shows("Weight should be kilograms") and screen.app.trek() == salkantay()
  screen.press("{erase}3\r")
  expect screen.shows("Kitchen box 8.200 kg")
}

test "a bag that holds things can't become gear" {
  var screen = Screen.new()
  screen.go_to("Kitchen box")
  screen.press("e\t\t \r")
  expect screen.shows("only a bag can hold things")
  screen.press(escape)
  expect screen.app.dialog is none and screen.app.trek() == salkantay()
}

test "saving a form as it opened changes nothing" {
  var screen = Screen.new()
  for _ in screen.app.rows() { screen.press("e\r{down}") }
  expect screen.app.trek() == salkantay()
}

test "a lower limit withdraws the approvals" {
  var screen = Screen.new()
  screen.press("Ay{right}Aye\t{erase}30\r")
  expect screen.shows("Days 1, 2 need approving again.") and screen.shows("← 1✗ 2✗ 3! →")
}

test "what's added to a folded bag is shown" {
  var screen = Screen.new()
  screen.go_to("Kitchen box")
  screen.press(" aSpoon\t30g\r")
  expect screen.cursor() == "Spoon 0.030 kg"
}

test "a removed bag leaves its contents, and a removed carrier leaves the load behind" {
  var screen = Screen.new()
  screen.go_to("Kitchen box")
  screen.press("x")
  expect screen.shows("Red pannier 15.700 kg") and screen.shows("Removed Kitchen box")
  screen.go_to("Canela")
  screen.press("x")
  expect screen.shows("Left behind 32.000 kg")
  screen.press("uu")
  expect screen.app.trek() == salkantay()
}

fn Screen.remove(edit self, row: Str) {
  @go_to(row)
  @press("x")
}

// Each day's needs, as the Needs page words them.
fn Screen.needs(self) -> List<List<Text>> {
  @app.plan.mornings.map(morning => {
    morning.day.needs.map(need => describe_need(@app.trek(), morning, need))
  })
}

test "a walker who cancels passes on the dinners, and their own meals are counted as they go" {
  var screen = Screen.new(booked())
  screen.remove("Ana")
  expect screen.shows("Removed Ana from every day, and 3 meals. Press u to undo that.")
  for day in 0..3 {
    expect screen.needs()[day]
      == ["Rice, 0.2 kg (2 × 0.1 kg), at Camp {day + 1} (evening camp) at 19:00"]
    expect screen.app.trek().days[day].needs[0].when.who() == ben
  }

  screen.press("5")
  expect screen.shows("Rice: 1 kg packed, 0.6 kg planned, 0.4 kg spare")
  expect screen.shows("Nuts: 0.5 kg packed, 0 kg planned, 0.5 kg spare")

  screen.press("u1")
  expect screen.app.trek() == booked()
  screen.remove("Ben")
  expect screen.shows("Removed Ben from every day. Press u to undo that.")
}

test "a ration with nobody to pass to goes, and is counted" {
  (has_nuts, meals) = each((true, "4 meals"), (false, "1 meal"))
  var trek = booked()
  trek.days[1].party_of[ben] = cook
  nuts = item_named(trek, "Nuts")
  for edit day in trek.days { day.needs.retain(need => has_nuts or need.item != nuts) }

  var screen = Screen.new(trek)
  screen.remove("Ana")
  expect screen.shows("Removed Ana from every day, and {meals}. Press u to undo that.")
  expect screen.needs().map(needs => needs.size) == [1, 0, 1]
  screen.press("5")
  expect screen.shows("Rice: 1 kg packed, 0.4 kg planned, 0.6 kg spare")
}
