import ./camps {
  ana, camps, luis, meadows, mora, on, pack, rice, rice_dinner, short_days, village, with_daily,
  with_fodder,
}
import ./day { Party }
import ./model
import ./morning { mornings }
import ./route { Route, Stop }
import ./sample { carrier_named, cook, hire, item_named, mules, salkantay, walkers }
import ./screens { warnings }
import ./trek { Item, Trek }
import ./units { Minute }
import ./variations { Change, Leg, inside, put, varied, with_mules_at_pasture }

// The sample, with nothing wrong on its first day.
fn sound_trek() -> Trek {
  var trek = salkantay()
  put(edit trek, 0, "Lunch stove", inside(trek, "Cook's pack"))
  put(edit trek, 0, "Ben's rain gear", inside(trek, "Ben's daypack"))
  trek
}

test "the sample's mistakes are found" {
  expect warnings(salkantay(), 0) == [
    "Ben's rain gear won't be with Ben all day: it's on Tormenta, with Mules.",
    "Lunch stove won't be at Challacancha for Rosa (10:40): it's on Canela, who arrives at 11:00.",
  ]
  expect warnings(salkantay(), 1).has("Canela is 3.5 kg heavier on the left.")
  expect warnings(salkantay(), 2).has(
    "Lunch stove won't be at Waterfall for Rosa (10:00): it's on Canela, who doesn't go there."
  )
  expect warnings(sound_trek(), 0).is_empty()
}

test "a load may reach its limit, but not pass it by a gram" {
  var trek = sound_trek()
  trek.carriers[carrier_named(trek, "Ana")].limit = 4800
  expect warnings(trek, 0).is_empty()
  trek.carriers[carrier_named(trek, "Ana")].limit = 4799
  expect warnings(trek, 0) == ["Ana is 0.001 kg over the limit of 4.799 kg."]
}

test "sides may differ by the tolerance, and a top load doesn't count" {
  var trek = sound_trek()
  trek.items[item_named(trek, "Table")].grams = 9000
  trek.items[item_named(trek, "Fruit")].grams = 6200
  expect warnings(trek, 0).is_empty()
  trek.items[item_named(trek, "Fruit")].grams = 6201
  expect warnings(trek, 0) == ["Canela is 2.001 kg heavier on the right."]
}

test "a meal on the way can unbalance a mule, but dinner in camp can't" {
  var trek = sound_trek()
  fruit = item_named(trek, "Fruit")
  trek.days[0].needs.push(Need { item: fruit, when: :at_time("Soraypampa", 1200), eaten: 4000 })
  expect warnings(trek, 0).is_empty()
  trek.days[0].needs.push(Need { item: fruit, when: :at_time("Challacancha", 660), eaten: 4000 })
  expect warnings(trek, 0)
    == ["Canela is 3.7 kg heavier on the left from 11:00.", "Fruit runs out, 3.5 kg short."]
}

test "a meal late on a long route unbalances a mule, even at a place that it comes back to" {
  var trek = sound_trek()
  trek.days[0].parties[mules].route.stops = ["Lake", "Pass", "Ruins", "Lake", "Soraypampa"].map(
    place => Stop { place, meters: 4000, pause: 30 }
  )
  expect warnings(trek, 0).is_empty()

  fruit = item_named(trek, "Fruit")
  trek.days[0].needs.push(Need { item: fruit, when: :at_time("Lake", 13 * 60 + 45), eaten: 4000 })
  expect warnings(trek, 0) == ["Canela is 3.7 kg heavier on the left from 14:00."]
}

test "fodder that's eaten all day unbalances a mule by the end of the walk" {
  expect warnings(with_fodder(5000), 0)
    == ["Mora is 5 kg heavier on the right by the end of the walk."]
  expect warnings(with_fodder(2000), 0).is_empty()
  expect warnings(with_fodder(2001), 0)
    == ["Mora is 2.001 kg heavier on the right by the end of the walk."]
}

test "fodder doesn't unbalance a mule that eats it in camp, or that goes nowhere" {
  var trek = with_fodder(5000)
  match each(0..2) {
    0 => trek.days[0].needs[0].when = :on_arrival("Camp 1", mora)
    else => trek.days[0].parties[mules].route.stops = []
  }

  expect warnings(trek, 0).is_empty()
}

test "only the fodder that's really eaten counts" {
  expect warnings(with_fodder(12_000), 0) == [
    "Mora is 10 kg heavier on the right by the end of the walk.",
    "Fodder runs out, 2 kg short.",
  ]

  var trek = with_fodder(5000)
  trek.days[0].needs[0].when = :all_day(ana)
  expect warnings(trek, 0) == ["Fodder won't be with Ana all day: it's on Mora, with Mules."]
}

test "a mule has one warning, for its worst moment, and the earliest wins a tie" {
  var trek = camps(1)
  trek.days[0].parties[mules].route.stops = [
    Stop { place: "Pass", meters: 6000, pause: 30 },
    Stop { place: "Camp 1", meters: 6000 },
  ]

  fodder = pack(edit trek, "Fodder", :food, 10_000, on(mora, :left))
  bread = pack(edit trek, "Bread", :food, 10_000, on(mora, :right))
  trek.days[0].needs = [
    Need { item: fodder, when: :all_day(mora), eaten: 5000 },
    Need { item: bread, when: :on_arrival("Pass", mora), eaten: 2000 },
  ]
  expect warnings(trek, 0) == ["Mora is 3 kg heavier on the right by the end of the walk."]
  trek.days[0].needs[1].eaten = 2500
  expect warnings(trek, 0) == ["Mora is 2.5 kg heavier on the left from 10:00."]
}

// The guide walks as Ana does, with the first aid kit that she needs, and pauses in camp.
fn with_guide(change: fn(edit Route)) -> Trek {
  var trek = camps(1), route = copy trek.days[0].parties[walkers].route
  route.stops[0].pause = 30
  change(edit route)
  guides = trek.add_party(0, Party { name: "Guides", route })
  guide = hire(edit trek, "Guide", :person, 10_000, guides)
  kit = pack(edit trek, "First aid", :gear, 1000, on(guide))
  trek.days[0].needs.push(Need { item: kit, when: :all_day(ana) })
  trek
}

test "parties keep together if their times are the same, however those were entered" {
  expect warnings(with_guide((edit _route) => {}), 0).is_empty()
  expect warnings(with_guide((edit route) => (route.speed, route.stops[0].speed) = (4000, 3000)), 0)
    .is_empty()
  expect warnings(with_guide((edit route) => route.start += 1), 0)
    == ["First aid won't be with Ana all day: it's on Guide, with Guides."]
}

test "it says why a thing won't be there" {
  var trek = sound_trek()
  trek.days[0].parties[cook].route.stops[0].pause = 10
  trek.days[0].parties[walkers].route.stops[1].place = "Lodge"
  put(edit trek, 0, "Quinoa", :hook(:left_behind))
  expect warnings(trek, 0)[..4] == [
    "Soup won't be at Challacancha for Ana (12:00): it's on Rosa, who left at 10:50.",
    "Bread won't be at Challacancha for Ana (12:00): it's on Rosa, who left at 10:50.",
    "Walkers' tent won't be at Soraypampa for Ana: Ana doesn't go there.",
    "Quinoa won't be at Soraypampa at 19:00: it's left behind.",
  ]
}

test "a need that follows someone with no route isn't met" {
  var trek = meadows()
  trek.days[0].party_of.swap_remove(ana)
  trek.days[0].needs = [Need { item: rice, when: :on_route(:evening_camp, ana, 1140), eaten: 300 }]
  expect warnings(trek, 0) == ["Rice won't be at the evening camp at 19:00: Ana has no route."]
  trek.days[0].needs[0].when = :on_route(:morning_camp, ana, none)
  expect warnings(trek, 0) == ["Rice won't be at the morning camp for Ana: Ana has no route."]
}

test "a ration that nobody is there to eat gets a warning, unless it's of nothing" {
  expect warnings(with_daily(rice_dinner(12 * 60 + 59)), 0)
    == ["Nobody is there to eat Rice at Camp 1 (evening camp) at 12:59."]
  expect warnings(with_daily(rice_dinner(13 * 60)), 0).is_empty()
  expect warnings(with_daily(Need { ..rice_dinner(12 * 60 + 59), eaten: 0 }), 0).is_empty()
}

test "that warning comes besides any other" {
  var trek = with_daily(rice_dinner())
  trek.days[0].party_of.swap_remove(ana)
  expect warnings(trek, 0) == [
    "Rice won't be at the evening camp at 19:00: Ana has no route.",
    "Nobody is there to eat Rice at the evening camp at 19:00.",
  ]
}

test "a ration of fodder unbalances a mule by what all its animals eat" {
  var trek = meadows()
  pinta = hire(edit trek, "Pinta", :animal(2000), 40_000, mules)
  item = pack(edit trek, "Fodder", :food, 10_000, on(mora, :left))
  pack(edit trek, "Tent", :gear, 10_000, on(mora, :right))
  trek.days[0].needs = [Need { item, when: :all_day(mora), eaten: 1500, per: :animal }]
  expect warnings(trek, 0) == ["Mora is 3 kg heavier on the right by the end of the walk."]
  trek.days[0].party_of[pinta] = walkers
  expect warnings(trek, 0).is_empty()
  trek.days[0].needs[0].per = :person
  expect warnings(trek, 0) == ["Nobody is there to eat Fodder with Mora all day."]
}

test "a thing can't change hands between two camps" {
  var trek = with_mules_at_pasture()
  expect not warnings(trek, 1).any(line => line.contains("night"))
  put(edit trek, 1, "Kitchen box", inside(trek, "Cook's pack"))
  expect warnings(trek, 1).has(
    "Kitchen box spent the night at Pasture, so it can't be loaded on Rosa, and 3 more can't be either."
  )
}

test "a loose thing can't change hands between two camps either, unless it was never carried" {
  var trek = with_mules_at_pasture()
  table_id = item_named(trek, "Table")
  trek.days[1].packing.move(table_id, :hook(:on(carrier_named(trek, "Rosa"), :top)))
  expect warnings(trek, 1).has("Table spent the night at Pasture, so it can't be loaded on Rosa.")
  trek.days[0].packing.move(table_id, :hook(:left_behind))
  expect not warnings(trek, 1).any(line => line.contains("night"))
}

// On day 2 only, Ana has Luis's duffel, with her tent in it. She needs the tent in camp.
fn with_borrowed_duffel(has_sack: Bool = false) -> Trek {
  var trek = village()
  tent = pack(edit trek, "Tent", :gear, 2000, on(ana))
  pack(edit trek, "Duffel", :bag, 1000, on(luis))
  if has_sack {
    pack(edit trek, "Sack", :bag, 200, on(ana))
    for day in 0..3 { put(edit trek, day, "Tent", inside(trek, "Sack")) }
  }

  put(edit trek, 1, "Duffel", on(ana))
  put(edit trek, 1, if has_sack { "Sack" } else { "Tent" }, inside(trek, "Duffel"))
  trek.days[1].needs.push(Need { item: tent, when: :on_route(:evening_camp, ana, none) })
  trek
}

const tent_missing = "Tent won't be at Camp 2 (evening camp) for Ana (10:00)"

test "a thing doesn't set off in a bag that's in another camp, but counts in the load" {
  (has_sack, others, load) = each((false, 1, 3800), (true, 2, 4000))
  trek = with_borrowed_duffel(has_sack)
  expect warnings(trek, 1) == [
    "{tent_missing}: it's in Duffel, which spent the night at Village.",
    "Duffel spent the night at Village, so it can't be loaded on Ana, and {others} more can't be either.",
  ]
  expect mornings(trek)[1].load_of(ana) == load
}

test "it stays where it spent the night, and isn't eaten" {
  var trek = with_borrowed_duffel()
  expect warnings(trek, 2) == ["Tent spent the night at Camp 1, so it can't be loaded on Ana."]
  put(edit trek, 1, "Rice", inside(trek, "Duffel"))
  expect mornings(trek).map(morning => morning.at_dawn[rice]) == [1000, 800, 800]
}

test "the reason names the outermost bag that's away, if nothing else is wrong" {
  var trek = with_borrowed_duffel(has_sack: true)
  put(edit trek, 0, "Tent", on(ana))
  put(edit trek, 0, "Sack", inside(trek, "Duffel"))
  expect warnings(trek, 1)[0] == "{tent_missing}: it's in Duffel, which spent the night at Village."
  put(edit trek, 0, "Sack", on(luis))
  put(edit trek, 0, "Duffel", on(ana))
  expect warnings(trek, 1)[0] == "{tent_missing}: it's in Sack, which spent the night at Village."
  trek.days[1].needs[1].when = :at_time("Camp 2", 9 * 60)
  expect warnings(trek, 1)[0]
    == "Tent won't be at Camp 2 at 09:00: it's on Ana, who arrives at 10:00."
}

test "a bag that comes in before the start is too late for what's needed before that" {
  var trek = with_borrowed_duffel()
  trek.change_route(0, cook, (edit route) => route.stops[0] = Stop {
    place: "Camp 1",
    meters: 69_000,
  })

  trek.days[1].needs[1].when = :at_time("Camp 1", 7 * 60)
  expect warnings(trek, 1).is_empty()
  trek.days[1].needs[1].when = :at_time("Camp 1", 7 * 60 - 1)
  expect warnings(trek, 1)
    == ["Tent won't be at Camp 1 at 06:59: it's in Duffel, which won't reach Camp 1 until 07:00."]
}

test "a thing that can't be loaded still counts in a mule's load and balance" {
  var trek = short_days(2, [mora, luis])
  pack(edit trek, "Gas", :gear, 10_000, on(mora))
  pack(edit trek, "Tent", :gear, 10_000, on(luis))
  put(edit trek, 1, "Gas", on(mora, :left))
  put(edit trek, 1, "Tent", on(mora, :right))
  expect mornings(trek)[1].load_of(mora) == 20_000
  expect warnings(trek, 1) == ["Tent spent the night at Village, so it can't be loaded on Mora."]
}

test "it says who is late, or in the wrong camp" {
  var trek = salkantay()
  trek.days[0].parties[mules].route.stops[1].speed = 300
  expect warnings(trek, 1).has(
    "Red pannier won't reach Soraypampa until 10:20, so it can't be loaded on Canela, and 9 more can't be either."
  )

  trek = salkantay()
  trek.days[0].packing.unload(carrier_named(trek, "Rosa"))
  trek.days[0].parties[cook].route.stops[1].place = "Lodge"
  expect warnings(trek, 1).has(
    "Rosa spent the night at Lodge, so Cook's pack can't be loaded, and 3 more can't be either."
  )
}

test "a party has to be in camp by 23:59" {
  var trek = Trek.new()
  trek.days[0].parties[mules].route.stops = [Stop { place: "Camp", meters: 959, speed: 60 }]
  expect warnings(trek, 0).is_empty()
  trek.days[0].parties[mules].route.stops[0].meters += 1
  expect warnings(trek, 0) == ["Mules won't reach camp before midnight."]
}

test "a carrier with no party, and a party that's out all night" {
  var trek = sound_trek()
  trek.days[0].party_of.swap_remove(carrier_named(trek, "Ben"))
  trek.days[0].parties[cook].route.stops[1].speed = 100
  expect warnings(trek, 0)
    == ["Ben has a load, but isn't in any party.", "Cook won't reach camp before midnight."]
}

test "overloads, missing things and lopsided mules agree with the model" (changes: List<Change>) {
  trek = varied(changes)
  for index, morning in mornings(trek) {
    day = morning.day
    troubles = problems_of(morning).map(problem => problem.trouble)
    expect warnings(trek, index).size == troubles.size
    ground = model.ground_at(trek, index)
    for need in day.needs {
      expect troubles.has(:missing(need)) != model.is_available(ground, day, need)
      expect troubles.has(:no_eaters(need))
        == (need.eaten > 0 and model.asked(trek, ground, day, need) == 0)
    }

    for id, carrier in trek.carriers {
      expect troubles.has(:overloaded(id)) == (model.load(trek, index, id) > carrier.limit)
      :animal(tolerance) = carrier.kind else continue
      lean = model.worst_lean(trek, index, id)
      expect troubles.has(:unbalanced(id)) == (lean > tolerance)
      expect worst_balance(morning, id).difference() == lean
    }
  }
}

test "the warnings end with just those who miss their party's start, loaded or not" (
  changes: List<Change>,
  are_unloaded: Bool,
) {
  var trek = varied(changes)
  for edit day in trek.days {
    for id, _ in trek.carriers {
      if are_unloaded { day.packing.unload(id) }
    }
  }

  for index, day in trek.days {
    ground = model.ground_at(trek, index)
    absent = trek.carriers.keys().filter(id => model.misses_start(ground, day, id))
    lines = warnings(trek, index)
    expect lines.count(line => line.contains(", so isn't with ")) == absent.size
    for position, line in lines.last_items(absent.size) {
      id = absent[position]
      expect line.starts_with("{trek.carriers[id].name} ")
      expect line.contains(ground.carriers[id].place)
      expect line.ends_with(", so isn't with {day.parties[day.party_of[id]].name}.")
    }
  }
}

type Portion = Int where 0 <= it <= 3000

// At each stop, something is eaten from one side.
data Halt { leg: Leg, side: Side, eaten: Portion }

test "on any route, a mule never walks more lopsided than was reported" (halts: List<Halt>) {
  var trek = Trek.new()
  mule = hire(edit trek, "Luna", :animal(0), 40_000, mules)
  trek.days[0].parties[mules].route.start = 0
  trek.days[0].parties[mules].route.stops = halts.first_items(8).map(halt => halt.leg.stop())
  stays = model.stays(trek.days[0], mule)
  for index, stay in stays[1..] {
    sack = trek.add_item(
      Item { name: "Sack", kind: :food, grams: 2000 },
      :hook(:on(mule, halts[index].side)),
    )
    minute = Minute.of(stay.arrives) else continue
    trek.days[0].needs.push(Need {
      item: sack,
      when: :at_time(stay.place, minute),
      eaten: halts[index].eaten,
    })
  }

  reported = worst_balance(mornings(trek)[0], mule).difference()
  expect reported == model.worst_lean(trek, 0, mule)

  // This is the last minute of each stretch, when any meal on the way would have been eaten.
  for stay in stays[1..] {
    expect model.lean_at(trek, 0, mule, stay.arrives - 1) <= reported
  }
}

// Some is eaten all day, and some at one of the places before camp.
data Sack { side: Side, grams: Portion, snack: Portion, stay: u8, meal: Portion }

// With no dinner in camp, a mule wakes with just what it walked in with.
test "a mule that wakes up lopsided was warned about the day before" (
  sacks: List<Sack>,
  legs: List<Leg>,
) {
  var trek = camps(1)
  edit route = trek.days[0].parties[mules].route
  route.start = 0
  route.stops = legs.first_items(4).map(leg => leg.stop()) + route.stops
  stays = model.stays(trek.days[0], mora).filter(stay => stay.leaves is not none)
  for sack in sacks {
    item = pack(edit trek, "Sack", :food, sack.grams, on(mora, sack.side))
    trek.days[0].needs.push(Need { item, when: :all_day(mora), eaten: sack.snack })
    stay = stays[sack.stay % stays.size]
    minute = Minute.of(stay.arrives) else continue
    trek.days[0].needs.push(Need { item, when: :at_time(stay.place, minute), eaten: sack.meal })
  }

  trek.add_day_after(0, "Rest")
  morning = copy mornings(trek)[0]
  expect worst_balance(morning, mora).difference() == model.worst_lean(trek, 0, mora)
  if model.lean_at(trek, 1, mora, 0) > 2000 {
    expect problems_of(morning).any(problem => problem.trouble == :unbalanced(mora))
  }
}
