// What a proposal's box says about later days.
import ./app { Advice, App }
import ./camps { ana, ben, camps, luis, mora, on, pack, village }
import ./day { Need }
import ./model
import ./packing { Holder }
import ./route { Stop }
import ./sample { item_named, walkers }
import ./screens { Screen, offers, right }
import ./trek { ItemKind, Trek }
import ./units { Grams }
import ./variations { Change, inside, pick, put, varied }

// Ana needs her rain gear on day 1, but it's on Mora every day, as the rope is.
fn with_rain_gear(days: Size, rope: Grams = 3800) -> Trek {
  var trek = camps(days)
  daypack = pack(edit trek, "Daypack", :bag, 1000, on(ana))
  pack(edit trek, "Water", :gear, 2000, :bag(daypack))
  rain_gear = pack(edit trek, "Rain gear", :gear, 600, on(mora))
  pack(edit trek, "Rope", :gear, rope, on(mora))
  trek.days[0].needs.push(Need { item: rain_gear, when: :all_day(ana) })
  trek
}

fn give_ana_the_rope(edit trek: Trek, day: Size) {
  put(edit trek, day, "Rope", inside(trek, "Daypack"))
}

const rain_gear_solved = "Rain gear: Mora top → Ana This solves it."

test "a proposal says that l would overload a later day, and l still does it" {
  var trek = with_rain_gear(2)
  give_ana_the_rope(edit trek, 1)
  overload = "Ana is 0.4 kg over the limit of 7 kg."
  expect offers(trek, 0) == ["{rain_gear_solved} With l, on day 2: {overload}"]

  var screen = Screen.new(trek)
  screen.press("pl{right}")
  expect screen.shows("! {overload}")
  expect screen.app.trek().days.all(day => day.carrier_of(item_named(trek, "Rain gear")) == ana)
}

test "a proposal that harms no later day says no more" {
  var trek = with_rain_gear(2, rope: 3400)
  give_ana_the_rope(edit trek, 1)
  expect offers(trek, 0) == [rain_gear_solved]
}

fn walk_to_the_lodge(edit trek: Trek) {
  trek.change_route(0, walkers, (edit route) => route.stops[0].place = "Lodge")
}

const at_the_lodge = "Rain gear spent the night at Lodge, so it can't be loaded on Mora."

test "a proposal says that Enter would take a thing to the wrong camp" {
  var trek = with_rain_gear(2)
  walk_to_the_lodge(edit trek)
  expect offers(trek, 0) == ["{rain_gear_solved} With enter, on day 2: {at_the_lodge}"]
}

test "a proposal names an overload before an earlier day's lesser problem" {
  (rope, line) = each(
    (3800, "With l, on day 3: Ana is 0.4 kg over the limit of 7 kg."),
    (3400, "With l, on day 2: Mora is 2.5 kg heavier on the right."),
  )

  var trek = with_rain_gear(3, rope)
  give_ana_the_rope(edit trek, 2)
  tent = pack(edit trek, "Tent", :gear, 10_000, on(mora))
  box = pack(edit trek, "Box", :gear, 12_500, on(mora))
  trek.days[1].packing.move(tent, on(mora, :left))
  put(edit trek, 1, "Rain gear", on(mora, :left))
  trek.days[1].packing.move(box, on(mora, :right))
  expect offers(trek, 0) == ["{rain_gear_solved} {line}"]
}

test "a later day's problem is named if it grows, and not if it stays as it is" {
  var trek = with_rain_gear(2, rope: 5000)
  give_ana_the_rope(edit trek, 1)
  expect offers(trek, 0)
    == ["{rain_gear_solved} With l, on day 2: Ana is 1.6 kg over the limit of 7 kg."]
  put(edit trek, 1, "Rain gear", inside(trek, "Daypack"))
  expect offers(trek, 0) == [rain_gear_solved]
}

test "Enter's line comes before l's, and a key that would be refused has none" {
  var trek = with_rain_gear(2)
  walk_to_the_lodge(edit trek)
  pack(edit trek, "Book", :gear, 3800, :hook(:left_behind))
  put(edit trek, 1, "Book", inside(trek, "Daypack"))
  with_enter = "{rain_gear_solved} With enter, on day 2: {at_the_lodge}"
  expect offers(trek, 0) == ["{with_enter} With l, on day 2: Ana is 0.4 kg over the limit of 7 kg."]

  // The rain gear is a bag, which comes out of a heavy sack and has the daypack in it on day 2.
  trek.items[item_named(trek, "Rain gear")].kind = :bag
  pack(edit trek, "Sack", :bag, 5000, on(mora))
  put(edit trek, 0, "Rain gear", inside(trek, "Sack"))
  put(edit trek, 1, "Daypack", inside(trek, "Rain gear"))
  expect offers(trek, 0) == [
    "Rain gear: Mora top → Daypack (Ana) This solves it. With enter, on day 2: Daypack spent the night at Lodge, so it can't be loaded on Mora, and 3 more can't be either.",
  ]
  var screen = Screen.new(trek)
  screen.press("pl")
  expect screen.app.trek() == trek and screen.shows("a bag inside itself on day 2")
}

test "a meal that's no longer missed can leave a later day short" {
  var trek = camps(3)
  nuts = pack(edit trek, "Nuts", :food, 500, on(mora))
  trek.days[0].needs.push(Need { item: nuts, when: :all_day(ana), eaten: 300 })
  trek.days[2].needs.push(Need { item: nuts, when: :at_time("Camp 3", 1200), eaten: 400 })
  short = "on day 3: Nuts runs out, 0.2 kg short."
  expect offers(trek, 0)
    == ["Nuts: Mora top → Ana This solves it. With enter, {short} With l, {short}"]
}

test "a ration that's no longer missed can leave a later day short, by what everyone eats" {
  var trek = camps.meadows()
  trek.days[0].needs = [Need { item: camps.rice, when: :all_day(ana), eaten: 200, per: :person }]
  trek.days[2].needs = [
    Need { item: camps.rice, when: :on_route(:evening_camp, ana, none), eaten: 250, per: :person },
  ]
  short = "on day 3: Rice runs out, 0.15 kg short."
  expect offers(trek, 0)[0]
    == "Rice: Mora top → Ana This solves it. With enter, {short} With l, {short}"
}

test "a trade that strands another thing is named, though just as many are stranded" {
  var trek = camps(2)
  walk_to_the_lodge(edit trek)
  rain_gear = pack(edit trek, "Rain gear", :gear, 600, on(mora))
  book = pack(edit trek, "Book", :gear, 7000, on(ana))
  trek.days[0].needs.push(Need { item: rain_gear, when: :all_day(ana) })
  trek.days[1].packing.move(book, on(mora))
  expect offers(trek, 0) == [
    "Rain gear: Mora top → Ana Book: Ana → Mora top This solves it. With enter, on day 2: {at_the_lodge}",
  ]
}

// Ben's camera puts him over his limit. Each day, Duffel is in that day's holder.
fn with_camera(duffel_holders: [Holder]) -> Trek {
  var trek = village()
  trek.carriers[ben].limit = 2000
  daypack = pack(edit trek, "Daypack", :bag, 500, on(ben))
  pack(edit trek, "Camera", :gear, 2000, :bag(daypack))
  duffel = pack(edit trek, "Duffel", :bag, 1000, on(ana))
  for index, edit day in trek.days { day.packing.move(duffel, duffel_holders[index]) }
  trek
}

const behind = Holder.hook(:left_behind)
const camera_solved = "Camera: Ben → Duffel (Ana) This solves it."

test "a proposal says that l would leave a thing behind, and l still does it" {
  trek = with_camera([on(ana), behind, behind])
  expect offers(trek, 0)[0] == "{camera_solved} With l, on day 2: Camera is left behind."

  var screen = Screen.new(trek)
  screen.press("pl")
  expect screen.app.trek().days.map(day => day.carrier_of(item_named(trek, "Camera")))
    == [ana, none, none]
  expect screen.warnings_by_day() == [[], [], []]
}

test "that comes after the day's own problems, and before a later day's lesser ones" {
  (needed_on, line) =
    each((1, "Camera won't be with Ben all day: it's left behind."), (2, "Camera is left behind."))

  var trek = with_camera([on(ana), behind, behind])
  trek.days[needed_on].needs.push(Need { item: item_named(trek, "Camera"), when: :all_day(ben) })
  expect offers(trek, 0)[0] == "{camera_solved} With l, on day 2: {line}"
}

test "a later overload is named before it, and a thing that was already left behind isn't" {
  var trek = with_camera([on(ana), behind, on(ana)])
  tent = pack(edit trek, "Tent", :gear, 4000, behind)
  trek.days[2].packing.move(tent, on(ana))
  expect offers(trek, 0)[0]
    == "{camera_solved} With l, on day 3: Ana is 0.6 kg over the limit of 7 kg."

  trek = with_camera([on(ana), behind, on(ana)])
  put(edit trek, 1, "Camera", behind)
  expect offers(trek, 0)[0]
    == "{camera_solved} With l, on day 3: Camera spent the night at Camp 1, so it can't be loaded on Ana, and 1 more can't be either."
}

test "a trade names the first of its things that would be left behind" {
  (is_duffel_carried, name) = each((false, "Camera"), (true, "Book"))
  var trek = with_camera([on(ana), if is_duffel_carried { on(ana) } else { behind }, behind])
  (duffel, daypack) = (item_named(trek, "Duffel"), item_named(trek, "Daypack"))
  book = pack(edit trek, "Book", :gear, 1500, :bag(duffel))
  trek.remove_item(camps.rice)
  trek.carriers[ana].limit = 3500
  trek.carriers[luis].limit = 0
  put(edit trek, 1, "Camera", on(ana))
  trek.days[1].packing.move(book, on(ana))
  trek.days[1].packing.move(daypack, behind)
  expect offers(trek, 0)[0].starts_with(
    "Camera: Ben → Duffel (Ana) Book: Ana → Daypack (Ben) This solves it. With l, on day 2: {name} is left behind."
  )
}

test "a proposal passes over a bag that's in another camp" {
  trek = with_camera([on(luis), on(ana), on(luis)])
  expect offers(trek, 1) == ["Camera: Ben → Ana This solves it."]
}

test "a proposal says that l would put a thing in a bag that stays, even on the same carrier" {
  var trek = with_camera([on(ana), on(ana), on(ana)])
  crate = pack(edit trek, "Crate", :bag, 1000, on(luis))
  trek.days[1].packing.move(crate, on(ana))
  put(edit trek, 1, "Duffel", inside(trek, "Crate"))
  put(edit trek, 1, "Camera", on(ana))
  expect offers(trek, 0)[0]
    == "{camera_solved} With l, on day 2: Crate spent the night at Village, so it can't be loaded on Ana, and 2 more can't be either."
}

fn had_already(before: App, after: App, day: Size, problem: Problem) -> Bool {
  if problem.trouble is :stranded(carrier, _) {
    // Whatever can't be loaded on them now was on them before, and couldn't be loaded then.
    (was, now) = (before.trek(), after.trek())
    (went, goes) = (model.taken_along(was, day), model.taken_along(now, day))
    return now.items.keys()
      .filter(item => model.carrier_of(now.days[day], item) == carrier and not goes.has(item))
      .all(item => model.carrier_of(was.days[day], item) == carrier and not went.has(item))
  }

  before.problems.value[day].any(was => was.trouble == problem.trouble and was.size >= problem.size)
}

// Really takes the proposal, and then reads what the later days show.
fn line_for(before: App, advice: Advice, key: Str) -> Text? {
  var after = copy before, lines = List<Text>(), overloads = List<Text>()
  after.take_advice(advice, later_too: key == "l")
  for day in before.day + 1..before.trek().days.size {
    after.go_to_day(day)
    for problem in after.todays_problems() {
      if had_already(before, after, day, problem) { continue }
      line =
        "With {key}, on day {day + 1}: {describe_problem(after.trek(), after.morning(), problem)}"
      if problem.trouble is :overloaded(_) { overloads.push(line) } else { lines.push(line) }
    }

    // Any thing at all that's left behind needs a line, and not just one that the proposal lists.
    dropped = before.trek().items.keys().filter(item => {
      model.carrier_of(before.trek().days[day], item) is not none
        and model.carrier_of(after.today(), item) is none
    })

    if dropped.is_empty() { continue }
    move = advice.offers[advice.selected].proposal.moves.first_where(move => dropped.has(move.item))
      else panic("a thing is left behind, and none that the proposal lists is")
    lines.push("With {key}, on day {day + 1}: {after.trek().items[move.item].name} is left behind.")
  }

  (overloads + lines).first()
}

fn expect_true_lines(trek: Trek, day: Size) {
  var screen = Screen.new(trek)
  screen.press(right.repeat(day) + "p")
  for _ in screen.app.todays_problems().first_items(3) {
    some(:advice(advice)) = copy screen.app.dialog else panic("the box is open")
    effects = screen.box_text().split_text(" This ").list()[1..].map(text => copy text)
    expect effects.size == advice.offers.size
    for selected, effect in effects {
      lines =
        ["enter", "l"].filter_map(key => line_for(screen.app, Advice { ..advice, selected }, key))
      expect effect.contains(lines.join(" ")) and effect.count("With ") == lines.size
    }

    screen.press(right)
  }
}

type Room = Int where 0 <= it <= 3000

test "the box says just what each key does to the later days" (
  changes: List<Change>,
  choice: u8,
  room: Room?,
  camps_apart: Bool,
) {
  var trek = varied(changes)
  day = choice % (trek.days.size - 1)
  if camps_apart {
    trek.change_route(day, walkers, (edit route) => route.stops.push(Stop {
      place: "Lodge",
      meters: 500,
    }))
  }

  if room is some(grams) {
    today = copy mornings(trek)[day]
    for id in trek.carriers.keys() { trek.carriers[id].limit = today.load_of(id) + grams }
  }

  expect_true_lines(trek, day)
}

// For each day, where the food is, and whether Ana eats a kilogram of it on the way.
data Ration { size: u8, holders: [u8; 3], is_eaten: [Bool; 3] }

test "the box is right when each day is packed differently" (
  rations: [Ration; 5],
  camps_apart: Bool,
) {
  var trek = camps(3)
  if camps_apart { walk_to_the_lodge(edit trek) }
  daypack = pack(edit trek, "Daypack", :bag, 1000, on(ana))
  holders = [on(mora, :left), on(mora, :right), on(mora), :bag(daypack), :hook(:left_behind)]
  for index, ration in rations {
    grams = 500 * Int(ration.size % 10)
    item = pack(edit trek, "Ration {index}", :food, grams, on(mora))
    for number, edit day in trek.days {
      day.packing.move(item, holders[ration.holders[number] % holders.size])
      if ration.is_eaten[number] {
        day.needs.push(Need { item, when: :all_day(ana), eaten: 1000 })
      }
    }
  }

  expect_true_lines(trek, 0)
}

// For each day, where it is.
data Wanderer { size: u8, holders: [u8; 3] }

fn add_wanderer(edit trek: Trek, kind: ItemKind, wanderer: Wanderer, holders: [Holder]) -> ItemId {
  item = pack(edit trek, "Thing {trek.items.size}", kind, 500 * Int(1 + wanderer.size % 4), behind)
  for index, edit day in trek.days {
    day.packing.move(item, pick(holders, wanderer.holders[index]))
  }

  item
}

test "the box is right when bags change hands, go to other camps and are left behind" (
  bags: [Wanderer; 2],
  things: [Wanderer; 3],
) {
  var trek = village()
  trek.carriers[ben].limit = 1000
  daypack = Holder.bag(pack(edit trek, "Daypack", :bag, 500, on(ben)))
  var holders: List<Holder> = [daypack, daypack, daypack, on(ana)]
  for bag in bags {
    holders.push(:bag(add_wanderer(edit trek, :bag, bag, [on(ana), on(luis), on(ana), behind])))
  }

  for thing in things { _ = add_wanderer(edit trek, :gear, thing, holders) }
  expect_true_lines(trek, each(0, 1))
}
