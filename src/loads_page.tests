import ./camps { ana, ben, booked, luis, mora, on, pack }
import ./card { card }
import ./day { Need }
import ./outline { outline, title_of }
import ./sample { carrier_named, cook, item_named, mules, salkantay, walkers }
import ./screens { Screen, down, erase, escape, left, right, warnings_in }
import ./trek { Carrier, Trek }
import ./variations { put }
import ./wording { describe_need }

test "a mule is entered and packed from nothing" {
  var screen = Screen.new(Trek.new())
  expect screen.shows("Press c to add")
  screen.press("cLuna\t35\r")
  expect screen.cursor() == "▾ Luna 0.000 kg ░░░░░░░░░░ of 35 kg, Mules"

  screen.press(down + "aSack\t400g\t \r")
  screen.press("aRice\t5\t{right}{right}\r")
  screen.press("aAxe\t1.25\r")
  expect screen.shows(
    "▾ Sack 6.650 kg (0.4 kg empty) Rice 5.000 kg (5 kg before meals) Axe 1.250 kg"
  )
  expect screen.shows("Luna is 6.65 kg heavier on the left.")
}

test "a person has no tolerance to enter, and joins the chosen party on every day" {
  var screen = Screen.new()
  screen.press("c")
  expect screen.shows("Tolerance")
  screen.press("Quique{down}9{down}{right}")
  expect not screen.shows("Tolerance")
  screen.press("{down}{right}{right}\r")

  trek = screen.app.trek()
  quique = carrier_named(trek, "Quique")
  expect trek.carriers[quique] == Carrier { name: "Quique", kind: :person, limit: 9000 }
  expect trek.days.all(day => day.party_of.get(quique) == sample.walkers)
}

test "a bad value keeps the form open, with the cursor on it" {
  var screen = Screen.new()
  screen.go_to("Pots")
  screen.press("e\t{erase}heavy\t\r")
  expect screen.shows("Weight should be kilograms") and screen.app.trek() == salkantay()
  screen.press("{erase}3\r")
  expect screen.shows("Kitchen box 8.200 kg")
}

test "a bag that holds things can't become gear" {
  var screen = Screen.new()
  screen.go_to("Kitchen box")
  screen.press("e\t\t \r")
  expect screen.shows("only a bag can hold things")
  screen.press(escape)
  expect screen.app.dialog is none and screen.app.trek() == salkantay()
}

test "a loaded mule can't become a person, nor a meal gear, and neither leaves anything to undo" {
  (row, reason) =
    each(("Canela", "a person has no left or right load"), ("Soup", "only food can be eaten"))

  var screen = Screen.new()
  screen.go_to(row)
  screen.press("e\t\t{right}\r")
  expect screen.box_text().contains("That can't be done: {reason}.")
  screen.press(escape)
  screen.press("u")
  expect screen.shows("There's nothing to undo.") and screen.app.trek() == salkantay()
}

test "saving a form as it opened changes nothing" {
  var screen = Screen.new()
  for _ in screen.app.rows() { screen.press("e\r{down}") }
  expect screen.app.trek() == salkantay()
}

test "a lower limit withdraws the approvals" {
  var screen = Screen.new()
  screen.press("Ay{right}Aye\t{erase}30\r")
  expect screen.shows("Days 1, 2 need approving again.") and screen.shows("← 1✗ 2✗ 3! →")
}

fn Screen.rename(edit self, row: Str, name: Str) {
  @go_to(row)
  @press("e{erase}{name}\r")
}

test "renaming a thing keeps the approvals, but renaming a party or a carrier doesn't" {
  var screen = Screen.new()
  screen.press("Ay{right}Ay{right}Ay{left}")
  screen.rename("Camera", "Tripod")
  expect screen.shows("Tripod") and screen.app.plan.approved == [true, true, true]
  screen.press("2")
  screen.rename("Mules", "Arrieros")
  expect screen.shows("Done. Day 2 needs approving again.")
  screen.press("1")
  screen.rename("▾ Ana ", "Anna")
  expect screen.shows("Done. Days 1, 3 need approving again.")
}

test "what's added to a folded bag is shown" {
  var screen = Screen.new()
  screen.go_to("Kitchen box")
  screen.press(" aSpoon\t30g\r")
  expect screen.cursor() == "Spoon 0.030 kg"
}

test "a removed bag leaves its contents, and a removed carrier leaves the load behind" {
  var screen = Screen.new()
  screen.go_to("Kitchen box")
  screen.press("x")
  expect screen.shows("Red pannier 15.700 kg") and screen.shows("Removed Kitchen box")
  screen.go_to("Canela")
  screen.press("x")
  expect screen.shows("Left behind 32.000 kg")
  screen.press("uu")
  expect screen.app.trek() == salkantay()
}

fn Screen.remove(edit self, row: Str) {
  @go_to(row)
  @press("x")
}

// Each day's needs, as the Needs page words them.
fn Screen.needs(self) -> List<List<Text>> {
  @app.plan.mornings.map(morning => {
    morning.day.needs.map(need => describe_need(@app.trek(), morning, need))
  })
}

test "a walker who cancels passes on the dinners, and their own meals are counted as they go" {
  var screen = Screen.new(booked())
  screen.remove("Ana")
  expect screen.shows("Removed Ana from every day, and 3 meals. Press u to undo that.")
  for day in 0..3 {
    expect screen.needs()[day]
      == ["Rice, 0.2 kg (2 × 0.1 kg), at Camp {day + 1} (evening camp) at 19:00"]
    expect screen.app.trek().days[day].needs[0].when.who() == ben
  }

  screen.press("5")
  expect screen.shows("Rice: 1 kg packed, 0.6 kg planned, 0.4 kg spare")
  expect screen.shows("Nuts: 0.5 kg packed, 0 kg planned, 0.5 kg spare")

  screen.press("u1")
  expect screen.app.trek() == booked()
  screen.remove("Ben")
  expect screen.shows("Removed Ben from every day. Press u to undo that.")
}

test "a ration with nobody to pass to goes, and is counted" {
  (has_nuts, meals) = each((true, "4 meals"), (false, "1 meal"))
  var trek = booked()
  trek.days[1].party_of[ben] = cook
  nuts = item_named(trek, "Nuts")
  for edit day in trek.days { day.needs.retain(need => has_nuts or need.item != nuts) }

  var screen = Screen.new(trek)
  screen.remove("Ana")
  expect screen.shows("Removed Ana from every day, and {meals}. Press u to undo that.")
  expect screen.needs().map(needs => needs.size) == [1, 0, 1]
  screen.press("5")
  expect screen.shows("Rice: 1 kg packed, 0.4 kg planned, 0.6 kg spare")
}

fn Screen.copy_as(edit self, carrier: Str, name: Str) -> ignorable CarrierId {
  @go_to("▾ {carrier} ")
  @press("C{name}\r")
  carrier_named(@app.trek(), name)
}

// The rows below the carrier's own on that day, with a dash for each level of nesting.
fn Screen.things_of(self, carrier: CarrierId, day: Size) -> List<Text> {
  rows = outline(@app.trek(), @app.plan.mornings[day])
  own = rows.find_where(row => row.subject == :carrier(carrier)) else panic("they have a row")
  below = rows[own + 1..]
  next = below.find_where(row => row.depth == 0) else panic("what's left behind is last")
  below[..next].map(row => "-".repeat(row.depth - 1) + title_of(@app.trek(), row.subject))
}

fn Screen.loads_of(self, carrier: CarrierId) -> List<Int> {
  @app.plan.mornings.map(morning => morning.load_of(carrier))
}

test "a copy of a walker carries, needs and eats what she does" {
  var screen = Screen.new(booked())
  cleo = screen.copy_as("Ana", "Cleo")
  expect screen.app.trek().carriers[cleo] == Carrier { name: "Cleo", kind: :person, limit: 7000 }
  expect screen.loads_of(cleo) == [1900, 1800, 1700]
  for day, load in ["1.900", "1.800", "1.700"] {
    expect screen.app.trek().days[day].party_of[cleo] == walkers
    expect screen.things_of(cleo, day) == ["Cleo's daypack", "-Cleo's rain gear", "-Nuts (Cleo)"]
    expect screen.needs()[day] == [
      "Rice, 0.4 kg (4 × 0.1 kg), at Camp {day + 1} (evening camp) at 19:00",
      "Tent at Camp {day + 1} (evening camp) for Ana (13:00)",
      "Ana's rain gear with Ana all day",
      "Nuts, 0.1 kg, with Ana all day",
      "Cleo's rain gear with Cleo all day",
      "Nuts (Cleo), 0.1 kg, with Cleo all day",
    ]
    expect card(screen.app.plan.value, day).words().list().join(" ").contains("Cleo {load} kg")
  }

  expect warnings_in(screen.app, 0).is_empty() and warnings_in(screen.app, 1).is_empty()
  expect warnings_in(screen.app, 2) == ["Rice runs out, 0.2 kg short."]
  screen.press("5\x1b[F")
  expect screen.cursor() == "Nuts (Cleo): 0.5 kg packed, 0.3 kg planned, 0.2 kg spare"
}

// On day 2 only, Ana is in the kitchen party, and Mora has her rain gear.
fn with_odd_second_day() -> Trek {
  var trek = booked()
  trek.days[1].party_of[ana] = cook
  put(edit trek, 1, "Ana's rain gear", on(mora))
  trek
}

test "a copy is in each day's party, with today's packing and the entered weights" {
  var screen = Screen.new(with_odd_second_day())
  screen.press(right + right)
  cleo = screen.copy_as("Ana", "Cleo")
  expect screen.app.trek().days.map(day => day.party_of[cleo]) == [walkers, cook, walkers]
  expect screen.loads_of(cleo) == [1900, 1800, 1700]
  expect warnings_in(screen.app, 1)
    == ["Ana's rain gear won't be with Ana all day: it's on Mora, with Mules."]
  screen.press("5")
  expect screen.shows("Nuts (Cleo): 0.5 kg packed")
}

test "what someone else has today isn't copied, and nor are the needs for it" {
  var screen = Screen.new(with_odd_second_day())
  screen.press(right)
  cleo = screen.copy_as("Ana", "Cleo")
  expect not screen.app.trek().items.any((_, item) => item.name == "Cleo's rain gear")
  expect screen.needs().map(needs => needs.size) == [5, 5, 5]
  expect screen.loads_of(cleo) == [1300, 1200, 1100]
}

test "a ration isn't repeated for a copy, so everyone still eats it once" {
  var trek = booked()
  bread = pack(edit trek, "Bread", :food, 2000, on(luis))
  lunch = Need { item: bread, when: :on_route(:lunch_stop, luis, 600), eaten: 100, per: :person }
  for edit day in trek.days { day.needs = [lunch] }
  trek.days[2].needs[0].eaten = 0

  var screen = Screen.new(trek)
  screen.copy_as("Luis", "Mario")
  expect screen.needs() == [
    ["Bread, 0.4 kg (4 × 0.1 kg), at Meadow 1 (lunch stop) at 10:00"],
    ["Bread, 0.4 kg (4 × 0.1 kg), at Meadow 2 (lunch stop) at 10:00"],
    ["Bread at Meadow 3 (lunch stop) at 10:00"],
  ]
  screen.press("5")
  expect screen.shows("Bread (Mario): 2 kg packed, 0 kg planned, 2 kg spare")
}

test "a copy of a mule is loaded as she is, and a copy of someone with nothing has nothing" {
  var screen = Screen.new(booked())
  pinta = screen.copy_as("Mora", "Pinta")
  expect screen.cursor() == "▾ Pinta 11.500 kg ██░░░░░░░░ of 40 kg, Mules"
  expect screen.app.trek().carriers.keys().last() == pinta
  expect screen.app.trek().carriers[pinta]
    == Carrier { name: "Pinta", kind: :animal(2000), limit: 40_000 }
  expect screen.loads_of(pinta) == [11_500, 11_500, 11_500]
  for index, day in screen.app.trek().days {
    expect screen.things_of(pinta, index).join(", ")
      == "Left side, -Pannier (Pinta), --Tent (Pinta), Right side, -Gas (Pinta), "
        + "On top, -Rice (Pinta)"
    expect day.party_of[pinta] == mules and day.needs.size == 4
    expect screen.app.problems.value[index].is_empty()
  }

  screen.press("5\x1b[F")
  expect screen.cursor() == "Rice (Pinta): 1 kg packed, 0 kg planned, 1 kg spare"

  screen.press("1")
  dan = screen.copy_as("Ben", "Dan")
  expect screen.things_of(dan, 0).is_empty() and screen.loads_of(dan) == [0, 0, 0]
}

test "copying needs a carrier's own row and a name, withdraws approvals, and is undone at once" {
  var screen = Screen.new(booked())
  screen.press("A")
  for row in ["Ana's daypack", "Left side", "Left behind"] {
    screen.go_to(row)
    screen.press("C")
    expect screen.shows("Choose an animal or a person to copy.") and screen.app.dialog is none
  }

  screen.go_to("Ana")
  screen.press("C" + each("", " ") + "\r")
  expect screen.shows("Name should be a line of text.")
  screen.press(escape)
  expect screen.app.dialog is none and screen.app.trek() == booked() and screen.app.plan.approved[0]

  screen.copy_as("Ana", "Cleo")
  expect screen.shows("First day DRAFT") and screen.shows("Day 1 needs approving again.")
  screen.press("u")
  expect screen.app.trek() == booked() and screen.shows("First day APPROVED")
}

test "copies keep their order, even where a thing is older than its bag" {
  var trek = booked()
  sack = pack(edit trek, "Sack", :bag, 100, on(ana))
  pack(edit trek, "Figs", :food, 200, :bag(item_named(trek, "Ana's daypack")))
  put(edit trek, 0, "Rice", :bag(sack))

  var screen = Screen.new(trek)
  cleo = screen.copy_as("Ana", "Cleo")
  expect screen.things_of(cleo, 2).join(", ")
    == "Cleo's daypack, -Cleo's rain gear, -Nuts (Cleo), -Figs (Cleo), Sack (Cleo), -Rice (Cleo)"
  expect screen.app.trek().items.values().filter(item => item.kind is :food).map(item => item.name)
    == ["Rice", "Nuts", "Figs", "Rice (Cleo)", "Nuts (Cleo)", "Figs (Cleo)"]
}

test "the list of keys has C" {
  var screen = Screen.new(size: (80, 24))
  screen.press("?")
  expect screen.shows("C copy one, with their things")
}
