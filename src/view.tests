import ./camps { ana, ben, luis, meadows, mora, on, pack, rice, short_days, village, with_fodder }
import ./day { Need, Party }
import ./model
import ./plan { Plan }
import ./route { Stop }
import ./sample { carrier_named, cook, item_named, mules, salkantay, walkers }
import ./screens { Screen, down, erase, escape, left, right, warnings }
import ./trek { Trek }
import ./variations { put }

test "the outline shows each load against its limit, and the day's problems" {
  var screen = Screen.new()
  expect screen.shows("Salkantay, day 1 of 3: Up to Soraypampa DRAFT")
  expect screen.shows("▾ Canela 33.200 kg ████████░░ of 40 kg, Mules")
  expect screen.shows("▾ Left side 16.900 kg 0.6 kg heavier")
  expect screen.shows("Lunch stove 0.900 kg ! won't be there")
  expect screen.shows("! Ben's rain gear won't be with Ben all day")
}

test "an overload stands out" {
  var trek = salkantay()
  trek.carriers[carrier_named(trek, "Ana")].limit = 0
  var screen = Screen.new(trek)
  expect screen.shows("Ana 4.800 kg 4.8 kg OVER 0 kg") and screen.shows("OVER THE LIMIT")
  expect screen.shows("← 1✗ 2✗ 3✗ →")
}

test "a gram over the limit is shown, and a load at the limit isn't" {
  var trek = salkantay()
  trek.carriers[carrier_named(trek, "Ana")].limit = 4800
  trek.carriers[carrier_named(trek, "Ben")].limit = 3849
  var screen = Screen.new(trek)
  expect screen.shows("Ana 4.800 kg ██████████ of 4.8 kg")
  expect screen.shows("Ben 3.850 kg 0.001 kg OVER 3.849 kg")
}

test "only an approved day has a tick" {
  var screen = Screen.new()
  screen.press("{right}Ay")
  expect screen.shows("← 1! 2✓ 3! →")
  screen.press(right)
  expect screen.shows("← 1! 2✓ 3! →") and not screen.shows("APPROVED")
}

test "the cursor follows a thing from day to day" {
  var screen = Screen.new()
  screen.go_to("Potatoes")
  screen.press(right + right + right)
  expect screen.shows("day 3 of 3") and screen.cursor().starts_with("Potatoes 3.000 kg")
  screen.press(left + left + left)
  expect screen.cursor().starts_with("Potatoes 7.000 kg")
}

test "a folded bag still shows its whole weight" {
  var screen = Screen.new()
  screen.go_to("Kitchen box")
  screen.press(" ")
  expect screen.shows("▸ Kitchen box 8.600 kg") and not screen.shows("Pots")
  screen.press(" ")
  expect screen.shows("Pots")
}

fn Screen.move(edit self, thing: Str, to: Str, key: Str) {
  @go_to(thing)
  @press("m")
  @go_to(to)
  @press(key)
}

fn Screen.carriers_of(self, thing: Str) -> List<Text> {
  trek = @app.trek()
  trek.days.map(day => if day.carrier_of(item_named(trek, thing)) is some(id) {
    trek.carriers[id].name
  } else {
    "nobody"
  })
}

test "a thing is moved for today, or from today on" {
  var screen = Screen.new()
  screen.move("Lunch stove", "Cook's pack", "\r")
  expect screen.carriers_of("Lunch stove") == ["Rosa", "Canela", "Canela"]
  expect screen.cursor() == "Lunch stove 0.900 kg ✓ needed" and screen.shows("Rosa 7.500 kg")

  screen.press(right)
  screen.move("Kitchen box", "Left behind", "l")
  expect screen.carriers_of("Pots") == ["Canela", "nobody", "nobody"]
}

test "a move from today on reaches the last day, and no earlier one" {
  var screen = Screen.new()
  screen.press("DRest\rDRest\r{left}")
  screen.move("Camera", "Ben's daypack", "l")
  expect screen.carriers_of("Camera") == ["Ana", "Ben", "Ben", "Ben", "Ben"]
}

test "a move that can't be made keeps the thing in hand" {
  var screen = Screen.new()
  screen.move("Red pannier", "Pots", "\r")
  expect screen.shows("That would put a bag inside itself on day 1.")
  screen.go_to("Tormenta")
  screen.press("\r")
  expect screen.shows("Choose a side")
  screen.press(escape)
  expect screen.app.held is none and screen.app.trek() == salkantay()
}

test "a day with warnings is only approved after a yes" {
  var screen = Screen.new()
  screen.press("A")
  expect screen.shows("Approve day 1 despite this?")
  screen.press(escape)
  expect not screen.app.plan.approved[0]
  screen.press("Ay")
  expect screen.shows("APPROVED") and screen.shows("cards/day-01.txt")
  screen.press("A")
  expect not screen.app.plan.approved[0]
}

test "a mule that ends the walk lopsided is shown, asked about and printed on the card" {
  warned = "! Mora is 5 kg heavier on the right by the end of the walk."
  var screen = Screen.new(with_fodder(5000))
  expect screen.shows(warned) and screen.shows("Right side 10.000 kg ! 5 kg heavier after a meal")
  screen.press("A")
  expect screen.shows("Approve day 1 despite this?")
  screen.press("y4")
  expect screen.shows("APPROVED Warnings {warned} Mora 20.000 kg")
  expect screen.shows("Left side 10.000 kg") and screen.shows("Right side 10.000 kg")
}

test "the yes is for the day that was asked about, whatever is pressed first" {
  var screen = Screen.new()
  screen.press("A" + each(right, "X", "u", "p", "DRest\r", "x") + "y")
  expect screen.app.plan.approved == [true, false, false] and screen.app.trek() == salkantay()
}

test "an overload withdraws the approval, and can't be approved" {
  var screen = Screen.new()
  screen.press("Ay")
  screen.move("Gas bottle", "Camera", "\r")
  expect screen.shows("Day 1 needs approving again.")
  screen.press("A")
  expect screen.shows("Not approved: Ana is over the limit of 6 kg.")
  screen.press("y")
  expect not screen.app.plan.approved[0]
}

test "undo goes back to the day of the change, and restores its approval" {
  var screen = Screen.new()
  screen.press("Ay")
  screen.move("Gas bottle", "Camera", "\r")
  screen.press(right + "u")
  expect screen.app.trek() == salkantay() and screen.shows("day 1 of 3: Up to Soraypampa APPROVED")
  screen.press("uu")
  expect screen.shows("There's nothing to undo.") and not screen.app.plan.approved[0]
}

test "undo gives an approval back to its own day, after a day was inserted" {
  var screen = Screen.new()
  screen.press("DRest\r{right}Ay")
  expect screen.app.plan.approved == [false, false, true, false]
  screen.press("Au")
  expect screen.app.plan.approved == [false, false, true, false]
  screen.press("{left}X")
  expect screen.app.plan.approved == [false, true, false]
  screen.press("u")
  expect screen.app.plan.approved == [false, false, true, false]
}

test "undo goes back 100 steps" {
  var app = App.new(Plan.new(Trek.new()))
  for step in 1..=102 {
    app.change(Trek { ..app.trek(), title: "Step {step}" }, "Done.")
  }

  for _ in 0..100 { app.undo() }
  expect app.trek().title == "Step 2" and app.notice == "Undone."
  app.undo()
  expect app.trek().title == "Step 2" and app.notice == "There's nothing to undo."
}

test "proposals are taken one after another, until the day is sound" {
  var screen = Screen.new()
  screen.press("p")
  expect screen.shows("Problem 1 of 2")
  expect screen.shows("Ben's rain gear: Tormenta right → Ben's daypack (Ben)")
  screen.press(down + "l")
  expect screen.carriers_of("Ben's rain gear") == ["Ana", "Ana", "Ana"]
  expect screen.shows("Problem 1 of 1")
  screen.press("\r")
  expect screen.carriers_of("Lunch stove") == ["Rosa", "Canela", "Canela"]
  expect screen.shows("No problems today.") and screen.app.dialog is none
  screen.press("pA")
  expect screen.shows("APPROVED")
}

test "a problem that no repacking helps has a hint, and Enter does nothing" {
  var trek = salkantay()
  trek.items[item_named(trek, "Soup")].grams = 500
  var screen = Screen.new(trek)
  screen.press("p" + left + "\r")
  expect screen.shows("Problem 3 of 3") and screen.shows("Soup runs out, 0.3 kg short.")
  expect screen.shows("No small repacking helps") and screen.app.trek() == trek
}

test "a ration that nobody is there to eat has a hint, and is asked about before approval" {
  var trek = meadows()
  trek.days[0].needs = [Need { item: rice, when: :all_day(mora), eaten: 100, per: :person }]
  var screen = Screen.new(trek)
  screen.press("p")
  expect screen.box_text().contains("Change the meal's place or time, or whom it's for.")
  screen.press(escape)
  screen.press("A")
  expect screen.box_text().starts_with("! Nobody is there to eat Rice with Mora all day.")
}

// Ben spends day 1 with the cook, and is listed in Walkers after that.
fn with_ben_astray() -> Trek {
  var trek = village()
  trek.days[0].party_of[ben] = cook
  trek
}

const ben_is_away = "Ben spent the night at Village, so isn't with Walkers."

test "someone who misses their party's start gets a warning, though they carry nothing" {
  var screen = Screen.new(village())
  expect screen.warnings_by_day() == [[], [], []]
  screen = Screen.new(with_ben_astray())
  expect screen.warnings_by_day() == [[], [ben_is_away], [ben_is_away]]
  screen.press("5")
  expect screen.shows("Rice: 1 kg packed, 0.3 kg planned, 0.7 kg spare")
}

test "that warning has no proposals, is asked about before approval, and is on the card" {
  var screen = Screen.new(with_ben_astray())
  screen.press("{right}p")
  expect screen.box_text().starts_with("{ben_is_away} No small repacking helps")
  screen.press(escape)
  screen.press("A")
  expect screen.box_text().starts_with("! {ben_is_away}") and not screen.app.plan.approved[1]
  screen.press("y4")
  expect screen.shows("APPROVED Warnings ! {ben_is_away}")
}

test "it comes after the warning about what they carry, and isn't for someone in no party" {
  var trek = with_ben_astray()
  pack(edit trek, "Book", :gear, 300, on(ben))
  both: List<Text> = ["Book spent the night at Village, so it can't be loaded on Ben.", ben_is_away]
  expect Screen.new(trek).warnings_by_day() == [[], both, both]

  trek = with_ben_astray()
  for edit day in trek.days[1..] { day.party_of.swap_remove(ben) }
  expect Screen.new(trek).warnings_by_day() == [[], [], []]
}

test "someone who comes in after their party's start gets one too, even on a rest day" {
  var trek = with_ben_astray()
  trek.change_route(0, cook, (edit route) => route.stops[0] = Stop {
    place: "Camp 1",
    meters: 75_000,
  })

  expect warnings(trek, 1) == [
    "Ben won't reach Camp 1 until 09:00, so isn't with Walkers.",
    "Luis won't reach Camp 1 until 09:00, so isn't with Cook.",
  ]
  expect warnings(trek, 2) == ["Ben spent the night at Camp 1, so isn't with Walkers."]
}

test "a thing that's away is blamed before its carrier, and the page shows two warnings" {
  (first_carrier, reason, stranding) = each(
    (
      luis,
      "it spent the night at Village.",
      "Stove spent the night at Village, so it can't be loaded on Ben.",
    ),
    (
      ana,
      "it's on Ben, who spent the night at Lodge.",
      "Ben spent the night at Lodge, so Stove can't be loaded.",
    ),
  )

  var trek = short_days(2, [ana, ben, luis]), route = copy trek.days[0].parties[walkers].route
  route.stops[0].place = "Lodge"
  trek.days[0].party_of[ben] = trek.add_party(0, Party { name: "Guides", route })
  item = pack(edit trek, "Stove", :gear, 1000, on(ben))
  put(edit trek, 0, "Stove", on(first_carrier))
  trek.days[1].needs = [Need { item, when: :on_route(:evening_camp, ana, none) }]
  var screen = Screen.new(trek)
  screen.press(right)
  missing = "Stove won't be at Camp 2 (evening camp) for Ana (10:00): {reason}"
  expect screen.shows("! {missing} ! {stranding} And 1 more. Press p to go through them.")
}

test "a day is added, retitled and removed" {
  var screen = Screen.new()
  screen.press("DRest\r")
  expect screen.shows("Salkantay, day 2 of 4: Rest")
  screen.press("T day\t{erase}June\r")
  expect screen.shows("June, day 2 of 4: Rest day")
  screen.press("XXX")
  expect screen.shows("June, day 1 of 1: Up to Soraypampa")
  screen.press("X")
  expect screen.shows("a trek needs at least one day")
}

test "the card can be read on the screen" {
  var screen = Screen.new()
  screen.press("4{right}")
  expect screen.shows("loading card for day 2") and screen.shows("[ ] Potatoes 5.000 kg")
}

test "a card says where each thing was yesterday, and a party that rests is there all day" {
  var trek = short_days(2, [mora])
  pack(edit trek, "Tent", :gear, 2000, on(mora))
  pack(edit trek, "Gas", :gear, 1000, on(mora))
  put(edit trek, 0, "Tent", on(mora, :left))
  put(edit trek, 0, "Gas", :hook(:left_behind))
  trek.days[1].parties[mules].route.stops = []
  var screen = Screen.new(trek)
  screen.press("4{right}")
  expect screen.shows("Tent 2.000 kg <- from Mora left [ ] Gas 1.000 kg <- new today")
  expect screen.shows("Route for Mules all day Camp 1")
  screen.press("2")
  expect screen.shows("Mules (Mora) all day Camp 1")
}

test "the help and the line of keys fit a small terminal" {
  var screen = Screen.new(size: (80, 24))
  screen.press(each("1", "2", "3", "4", "5"))
  expect screen.frame().text().contains("? help  q quit")
  screen.press("?")
  expect screen.shows("needed or eaten") and screen.shows("escape close")
  screen.press(escape)
  expect screen.app.dialog is none
}

test "the tabs and the strip of days share a line on a long trek" {
  (columns, first) = each((80, "23·"), (100, "22· 23·"))
  var screen = Screen.new(camps.camps(30), (columns, 24))
  screen.press(right.repeat(29))
  expect screen.shows("4 Card 5 Food ← {first} 24· 25· 26· 27· 28· 29· 30· →")
}

// Whole gestures are among these, since single keys would seldom fill in a form.
const gestures: List<Text> = [
  "1",
  "2",
  "3",
  "4",
  "5",
  "a",
  "b",
  "c",
  "e",
  "l",
  "m",
  "n",
  "p",
  "u",
  "x",
  "y",
  "A",
  "C",
  "CCleo\r",
  "D",
  "T",
  "X",
  "?",
  " ",
  "\r",
  "\t",
  "7",
  "7\t7\r",
  "7\t70\t \r",
  "Ay",
  "p\r",
  erase,
  escape,
  left,
  right,
  down,
  down.repeat(3),
  down.repeat(11),
  screens.up,
  screens.home,
  "\x1b[F",
]

test "no keys crash the screen, or approve an overload" (choices: List<u8>, is_new: Bool) {
  var screen = Screen.new(if is_new { Trek.new() } else { salkantay() }, (80, 24))
  for choice in choices.first_items(60) {
    screen.press(gestures[choice % gestures.size])
    trek = screen.app.trek()
    for day, is_approved in screen.app.plan.approved {
      if not is_approved { continue }
      for id, carrier in trek.carriers { expect model.load(trek, day, id) <= carrier.limit }
    }
  }
}

test "a screen of any size can be drawn" (columns: u8, rows: u8) {
  var screen = Screen.new(size: (Int(columns), Int(rows % 64)))
  for keys in ["2", "3", "4", "5", "1e", escape, "p", escape, "?"] { screen.press(keys) }
}
