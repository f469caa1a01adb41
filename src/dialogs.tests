import ./camps { ana, camps, on, pack, rosa }
import ./day { Need }
import ./model
import ./morning { mornings }
import ./problems { Problem }
import ./route { Stop }
import ./packing { CarrierId, ItemId }
import ./sample { item_named, walkers }
import ./screens { Screen, right }
import ./trek { Trek }
import ./units { Grams }
import ./variations { Change, repack, varied }

// Ana needs her rain gear on day 1, but it's on Rosa every day, as the rope is.
fn with_rain_gear(days: Size, rope: Grams = 3800) -> Trek {
  var trek = camps(days)
  daypack = pack(edit trek, "Daypack", :bag, 1000, on(ana))
  pack(edit trek, "Water", :gear, 2000, :bag(daypack))
  rain_gear = pack(edit trek, "Rain gear", :gear, 600, on(rosa))
  pack(edit trek, "Rope", :gear, rope, on(rosa))
  trek.days[0].needs.push(Need { item: rain_gear, when: :all_day(ana) })
  trek
}

fn give_ana_the_rope(edit trek: Trek, day: Size) { repack(edit trek, day, "Rope", "Daypack") }

// Opens the proposals on day 1, and returns what the box says below the problem.
fn proposed(trek: Trek) -> Text {
  var screen = Screen.new(trek, (80, 24))
  screen.press("p")
  (_, some(rest)) = screen.box_text().cut_text("with Mules. ") else panic("there's no such problem")
  rest.cut_text(" enter do it today").0
}

const rain_gear_solved = "Rain gear: Rosa top → Ana This solves it."

test "a proposal says that l would overload a later day, and l still does it" {
  var trek = with_rain_gear(2)
  give_ana_the_rope(edit trek, 1)
  overload = "Ana is 0.4 kg over the limit of 7 kg."
  expect proposed(trek) == "{rain_gear_solved} With l, on day 2: {overload}"

  var screen = Screen.new(trek)
  screen.press("pl{right}")
  expect screen.shows("! {overload}")
  expect screen.app.trek().days.all(day => day.carrier_of(item_named(trek, "Rain gear")) == ana)
}

test "a proposal that harms no later day says no more" {
  var trek = with_rain_gear(2, rope: 3400)
  give_ana_the_rope(edit trek, 1)
  expect proposed(trek) == rain_gear_solved
}

fn walk_to_the_lodge(edit trek: Trek) {
  trek.change_route(0, walkers, (edit route) => route.stops[0].place = "Lodge")
}

const at_the_lodge = "Rain gear spent the night at Lodge, so it can't be loaded on Rosa."

test "a proposal says that Enter would take a thing to the wrong camp" {
  var trek = with_rain_gear(2)
  walk_to_the_lodge(edit trek)
  expect proposed(trek) == "{rain_gear_solved} With enter, on day 2: {at_the_lodge}"
}

test "a proposal names an overload before an earlier day's lesser problem" {
  (rope, line) = each(
    (3800, "With l, on day 3: Ana is 0.4 kg over the limit of 7 kg."),
    (3400, "With l, on day 2: Rosa is 2.5 kg heavier on the right."),
  )

  var trek = with_rain_gear(3, rope)
  give_ana_the_rope(edit trek, 2)
  tent = pack(edit trek, "Tent", :gear, 10_000, on(rosa))
  box = pack(edit trek, "Box", :gear, 12_500, on(rosa))
  trek.days[1].packing.move(tent, on(rosa, :left))
  trek.days[1].packing.move(item_named(trek, "Rain gear"), on(rosa, :left))
  trek.days[1].packing.move(box, on(rosa, :right))
  expect proposed(trek) == "{rain_gear_solved} {line}"
}

// The things that the model says can't be loaded on the carrier that day.
fn stuck_things(trek: Trek, index: Size, carrier: CarrierId) -> List<ItemId> {
  (day, ground) = (trek.days[index], model.ground_at(trek, index))
  trek.items.keys().filter(item => {
    day.carrier_of(item) == carrier
      and not model.is_available(ground, day, Need { item, when: :all_day(carrier) })
  })
}

fn had_already(before: App, after: App, day: Size, problem: Problem) -> Bool {
  if problem.trouble is :stranded(carrier) {
    were_stuck = stuck_things(before.trek(), day, carrier)
    return stuck_things(after.trek(), day, carrier).all(item => were_stuck.has(item))
  }

  before.problems.value[day].any(was => was.trouble == problem.trouble and was.size >= problem.size)
}

// Really takes the proposal, and then reads what the later days show.
fn line_for(before: App, advice: Advice, key: Str) -> Text? {
  var after = copy before, lines = List<Text>(), overloads = List<Text>()
  after.take_advice(advice, later_too: key == "l")
  for day in before.day + 1..before.trek().days.size {
    after.go_to_day(day)
    for problem in after.todays_problems() {
      if had_already(before, after, day, problem) { continue }
      line =
        "With {key}, on day {day + 1}: {describe_problem(after.trek(), after.morning(), problem)}"
      if problem.trouble is :overloaded(_) { overloads.push(line) } else { lines.push(line) }
    }
  }

  (overloads + lines).first()
}

type Room = Int where 0 <= it <= 3000

test "the box says just what each key does to the later days" (
  changes: List<Change>,
  choice: u8,
  room: Room?,
  camps_apart: Bool,
) {
  var trek = varied(changes)
  day = choice % (trek.days.size - 1)
  if camps_apart {
    trek.change_route(day, walkers, (edit route) => route.stops.push(Stop {
      place: "Lodge",
      meters: 500,
    }))
  }

  if room is some(grams) {
    today = copy mornings(trek)[day]
    for id in trek.carriers.keys() { trek.carriers[id].limit = today.load_of(id) + grams }
  }

  var screen = Screen.new(trek)
  screen.press(right.repeat(day) + "p")
  for _ in screen.app.todays_problems().first_items(3) {
    some(:advice(advice)) = copy screen.app.dialog else panic("the box is open")
    effects = screen.box_text().split_text(" This ").list()[1..].map(text => copy text)
    expect effects.size == advice.proposals.size
    for selected, effect in effects {
      lines =
        ["enter", "l"].filter_map(key => line_for(screen.app, Advice { ..advice, selected }, key))
      expect effect.contains(lines.join(" ")) and effect.count("With ") == lines.size
    }

    screen.press(right)
  }
}
