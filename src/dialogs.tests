import ./camps { ana, ben, camps, mora, on, pack, short_days }
import ./card { card }
import ./day { Need }
import ./screens { Screen, down, offers, up }
import ./trek { Trek }
import ./units { Name }

test "a proposal that only helps says how much is left, and the better one comes first" {
  var trek = short_days(1, [ana, ben])
  trek.carriers[ana].limit = 1000
  pack(edit trek, "Tent", :gear, 3000, on(ana))
  pack(edit trek, "Stove", :gear, 2000, on(ana))
  expect offers(trek, 0) == [
    "Tent: Ana → Ben This helps, but leaves 1 kg too much.",
    "Stove: Ana → Ben This helps, but leaves 2 kg too much.",
  ]
}

// Each thing is on Mora, and is needed with Ana.
fn with_missing(names: [Name]) -> Trek {
  var trek = camps(1)
  for name in names {
    item = pack(edit trek, name, :gear, 100, on(mora))
    trek.days[0].needs.push(Need { item, when: :all_day(ana) })
  }

  trek
}

const approval_keys = "y approve, with warnings on the card escape go back"

test "thirty warnings scroll in the approval box, above its keys" {
  var screen = Screen.new(with_missing(List.filled_by(30, index => "Thing {index + 1}")), (80, 24))
  (forward, back) = each((down.repeat(40), up.repeat(40)), ("\x1b[6~", "\x1b[5~"))
  screen.press("A")
  expect screen.box_text().starts_with("! Thing 1 won't") and screen.shows(approval_keys)
  screen.press(forward)
  expect screen.box_text().contains("! Thing 30 won't") and screen.shows(approval_keys)
  expect not screen.box_text().contains("! Thing 1 won't")
  screen.press(back)
  expect screen.box_text().starts_with("! Thing 1 won't")
  screen.press("y")
  expect screen.shows("APPROVED") and card(screen.app.plan.value, 0).count("! Thing") == 30
}

type Columns = Int where 60 <= it <= 120
type Rows = Int where 12 <= it <= 40
type Words = Int where 0 <= it <= 8

test "each box keeps its keys in view, and the arrows reach the end of it" (
  lengths: List<Words>,
  columns: Columns,
  rows: Rows,
) {
  names: List<Name> = lengths.map(words => "Thing" + " word".repeat(words))
  var screen = Screen.new(with_missing(names + ["Last"]), (columns, rows))
  (opener, keys, ending) = each(
    ("A", approval_keys, "Last won't be with Ana all day: it's on Mora, with Mules."),
    ("p", "enter do it today l and later days", "This solves it."),
    ("?", "escape close", "Changes are saved"),
  )

  screen.press(opener)
  expect screen.box_text().contains(keys)
  screen.press(down.repeat(3 * names.size + 20))
  expect screen.box_text().contains(keys) and screen.box_text().contains(ending)
}
