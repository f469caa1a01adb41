import ./camps { ana, camps, on, pack, rosa }
import ./day { Need }
import ./sample { item_named, walkers }
import ./screens { Screen, right }
import ./trek { Trek }
import ./units { Grams }
import ./variations { repack }

// Ana needs her rain gear on day 1, but it's on Rosa every day, as the rope is.
fn with_rain_gear(days: Size, rope: Grams = 3800) -> Trek {
  var trek = camps(days)
  daypack = pack(edit trek, "Daypack", :bag, 1000, on(ana))
  pack(edit trek, "Water", :gear, 2000, :bag(daypack))
  rain_gear = pack(edit trek, "Rain gear", :gear, 600, on(rosa))
  pack(edit trek, "Rope", :gear, rope, on(rosa))
  trek.days[0].needs.push(Need { item: rain_gear, when: :all_day(ana) })
  trek
}

fn give_ana_the_rope(edit trek: Trek, day: Size) { repack(edit trek, day, "Rope", "Daypack") }

// Opens the proposals on day 1, and returns what the box says below the problem.
fn proposed(trek: Trek) -> Text {
  var screen = Screen.new(trek, (80, 24))
  screen.press("p")
  (_, some(rest)) = screen.box_text().cut_text("with Mules. ") else panic("there's no such problem")
  rest.cut_text(" enter do it today").0
}

const rain_gear_solved = "Rain gear: Rosa top → Ana This solves it."

test "a proposal says that l would overload a later day, and l still does it" {
  var trek = with_rain_gear(2)
  give_ana_the_rope(edit trek, 1)
  overload = "Ana is 0.4 kg over the limit of 7 kg."
  expect proposed(trek) == "{rain_gear_solved} With l, on day 2: {overload}"

  var screen = Screen.new(trek)
  screen.press("pl{right}")
  expect screen.shows("! {overload}")
  expect screen.app.trek().days.all(day => day.carrier_of(item_named(trek, "Rain gear")) == ana)
}

test "a proposal that harms no later day says no more" {
  var trek = with_rain_gear(2, rope: 3400)
  give_ana_the_rope(edit trek, 1)
  expect proposed(trek) == rain_gear_solved
}

fn walk_to_the_lodge(edit trek: Trek) {
  trek.change_route(0, walkers, (edit route) => route.stops[0].place = "Lodge")
}

const at_the_lodge = "Rain gear spent the night at Lodge, so it can't be loaded on Rosa."

test "a proposal says that Enter would take a thing to the wrong camp" {
  var trek = with_rain_gear(2)
  walk_to_the_lodge(edit trek)
  expect proposed(trek) == "{rain_gear_solved} With enter, on day 2: {at_the_lodge}"
}

test "a proposal names an overload before an earlier day's lesser problem" {
  (rope, line) = each(
    (3800, "With l, on day 3: Ana is 0.4 kg over the limit of 7 kg."),
    (3400, "With l, on day 2: Rosa is 2.5 kg heavier on the right."),
  )

  var trek = with_rain_gear(3, rope)
  give_ana_the_rope(edit trek, 2)
  tent = pack(edit trek, "Tent", :gear, 10_000, on(rosa))
  box = pack(edit trek, "Box", :gear, 12_500, on(rosa))
  trek.days[1].packing.move(tent, on(rosa, :left))
  trek.days[1].packing.move(item_named(trek, "Rain gear"), on(rosa, :left))
  trek.days[1].packing.move(box, on(rosa, :right))
  expect proposed(trek) == "{rain_gear_solved} {line}"
}
