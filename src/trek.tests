import ./camps { ben, booked, luis, meadows, rice }
import ./day { Need, When }
import ./model
import ./morning { mornings }
import ./sample { carrier_named, cook, item_named, mules, salkantay, walkers }
import ./variations { Change, pick, varied }

test "a new trek and the sample are sound" {
  Trek.new().check()
  salkantay().check()
}

test "a new day starts from the last camp, with the same packing and no meals" {
  var trek = salkantay()
  trek.days[0].needs.push(Need {
    item: item_named(trek, "Bread"),
    when: :all_day(carrier_named(trek, "Rosa")),
    eaten: 100,
  })

  trek.add_day_after(0, "Rest")
  trek.check()

  added = trek.days[1]
  expect added.title == "Rest" and trek.days[2].title == "Over the pass"
  expect added.packing == trek.days[0].packing and added.places() == ["Soraypampa"]
  expect added.needs.map(need => trek.items[need.item].name)
    == ["Ana's rain gear", "Ben's rain gear"]
}

test "a new day has the needs that follow the route, meals included, and all-day rations" {
  var trek = meadows()
  daily: List<Need> = [
    Need { item: rice, when: :on_route(:lunch_stop, camps.ana, none) },
    Need { item: rice, when: :on_route(:evening_camp, camps.ana, 1140), eaten: 300 },
    Need { item: rice, when: :all_day(camps.mora), eaten: 100, per: :animal },
  ]
  trek.days[0].needs = daily + [
    Need { item: rice, when: :at_time("Camp 1", 1140), eaten: 300 },
    Need { item: rice, when: :at_time("Camp 1", 1140), eaten: 100, per: :person },
  ]
  trek.add_day_after(0, "Rest")
  expect trek.days[1].needs == daily
}

test "a repeated need follows each day's route, and leaves needs at named places alone" {
  var trek = meadows()
  dinner = Need { item: rice, when: :on_route(:evening_camp, camps.ana, 1140), eaten: 300 }
  named = Need { item: rice, when: :at_time("Camp 2", 1140), eaten: 100 }
  trek.days[0].needs = [dinner]
  trek.days[1].needs = [Need { ..dinner, eaten: 200 }, named]
  trek.repeat_need(0, dinner)
  expect trek.days[1].needs == [named, dinner] and trek.days[2].needs == [dinner]
  expect trek.days[2].place_of(dinner.when) == "Camp 3"
}

test "a need that follows someone's route goes when they do" {
  var trek = meadows()
  trek.days[0].needs = [
    Need { item: rice, when: :on_route(:evening_camp, camps.ana, 1140), eaten: 300 },
  ]
  trek.remove_carrier(camps.ana)
  expect trek.days[0].needs.is_empty()
}

test "a ration of any kind passes to someone in the party, and keeps its turn in the list" {
  (hers, his) = each(
    (When.all_day(camps.ana), When.all_day(ben)),
    (When.on_arrival("Meadow 1", camps.ana), When.on_arrival("Meadow 1", ben)),
    (When.on_route(:lunch_stop, camps.ana, none), When.on_route(:lunch_stop, ben, none)),
    (When.on_route(:morning_camp, camps.ana, 420), When.on_route(:morning_camp, ben, 420)),
  )

  var trek = meadows()
  ration = Need { item: rice, when: hers, eaten: each(0, 100), per: each(:person, :animal) }
  others: List<Need> = [
    Need { ..ration, when: :at_time("Camp 1", 1140) },
    Need { ..ration, when: :all_day(luis) },
  ]
  trek.days[0].needs = [ration] + others
  trek.remove_carrier(camps.ana)
  expect trek.days[0].needs == [Need { ..ration, when: his }] + others
}

test "each day's rations pass to the first carrier listed in that day's party, or else go" {
  var trek = booked()

  // Mora is the last to join the walkers, but is listed first.
  trek.days[0].party_of.retain((id, _) => id != camps.mora)
  trek.days[0].party_of[camps.mora] = walkers
  trek.days[1].party_of[camps.ana] = cook

  // Those who are in no party aren't in the same one.
  trek.days[2].party_of.retain((id, _) => id != camps.ana and id != ben)
  trek.remove_carrier(camps.ana)
  expect trek.days.map(day => day.needs.filter_map(need => need.when.who()))
    == [[camps.mora], [luis], []]
}

test "a moved camp carries through rest days, as far as the party next sets off" {
  var trek = salkantay()
  trek.add_day_after(0, "Rest")
  trek.days[1].parties[cook].route.from = "Lodge"
  trek.remove_party(1, walkers)
  for party in [mules, cook, walkers] {
    trek.change_route(0, party, (edit route) => route.stops[1].place = "Pasture")
  }

  starts = [mules, cook, walkers].map(party => {
    trek.days.map(day => day.parties.get(party)?.route.from else "-").join(" ")
  })

  expect starts == [
    "Mollepata Pasture Pasture Chaullay",
    "Mollepata Lodge Soraypampa Chaullay",
    "Mollepata - Soraypampa Chaullay",
  ]
}

test "it does so for a party that was added day by day, and then renamed" {
  var trek = camps.camps(2)
  porters = trek.add_party(0, Party { ..trek.days[0].parties[walkers], name: "Porters" })
  route = Route { from: "Camp 1", start: 480, speed: 3000 }
  resting = trek.add_party(1, Party { name: "Porters", route })
  trek.add_day_after(1, "Onward")
  trek.days[2].parties[resting].name = each("Porters", "Crew")
  trek.change_route(0, porters, (edit moved) => moved.stops[0].place = "Lodge")
  expect trek.days[1..].all(day => day.parties[resting].route.from == "Lodge")
}

test "respelling a place changes nothing about what's available" {
  var trek = salkantay()
  trek.respell("Soraypampa", "SorayPampa")
  expect trek.days[1].places()[0] == "SorayPampa" and not trek.days[0].places().has("Soraypampa")
  for index, morning in mornings(salkantay()) {
    respelled = copy mornings(trek)[index]
    expect respelled.day.needs.map(need => respelled.is_available(need))
      == morning.day.needs.map(need => morning.is_available(need))
  }
}

test "removing a carrier leaves the load behind" {
  var trek = salkantay()
  trek.remove_carrier(carrier_named(trek, "Ana"))
  trek.check()
  expect trek.days.all(day => day.packing.spots[item_named(trek, "Camera")].hook is :left_behind)
}

test "anything can be removed without leaving a broken link" {
  whole = salkantay()
  for id in whole.items.keys() {
    var trek = copy whole
    trek.remove_item(id)
    trek.check()
    expect trek.items.size == whole.items.size - 1
  }

  for id in whole.carriers.keys() {
    var trek = copy whole
    trek.remove_carrier(id)
    trek.remove_party(0, mules)
    trek.check()
  }
}

test "each kind of flaw is found" {
  var trek = salkantay()
  flaw = each(Flaw.all)
  match flaw {
    :no_days => trek.days.clear()
    :no_parties => trek.days[0].parties.clear()
    :repeated_day => trek.days[1].id = trek.days[0].id
    :broken_link => _ = trek.carriers.swap_remove(carrier_named(trek, "Ana"))
    :not_a_bag => trek.items[item_named(trek, "Kitchen box")].kind = :gear
    :no_such_side => trek.carriers[carrier_named(trek, "Canela")].kind = :person
    :not_food => trek.items[item_named(trek, "Soup")].kind = :gear
  }

  expect trek.check() fails found and found == flaw
}

test "each kind of link is checked" {
  var trek = salkantay()
  (ana, camera) = (carrier_named(trek, "Ana"), item_named(trek, "Camera"))
  nobody = CarrierId(99)
  edit day = trek.days[2]
  match each(0..7) {
    0 => day.packing.add(ItemId(99), :hook(:on(ana, :top)))
    1 => day.packing.remove(camera)
    2 => day.packing.move(camera, :hook(:on(nobody, :top)))
    3 => day.needs.push(Need { item: ItemId(99), when: :all_day(ana) })
    4 => day.needs.push(Need { item: camera, when: :all_day(nobody) })
    5 => day.party_of[nobody] = mules
    else => day.party_of[ana] = PartyId(99)
  }

  expect trek.check() fails Flaw.broken_link
}

test "a copy's name swaps only the owner's name at its very start" {
  (thing, copied) = each(
    ("Ana's hat", "Cleo's hat"),
    ("Ana's Ana's hat", "Cleo's Ana's hat"),
    ("Ana's", "Ana's (Cleo)"),
    ("ana's hat", "ana's hat (Cleo)"),
    ("Anabel's hat", "Anabel's hat (Cleo)"),
    ("Ben's hat", "Ben's hat (Cleo)"),
    ("Rope for Ana's tent", "Rope for Ana's tent (Cleo)"),
  )

  expect name_of_copy(thing, "Ana", "Cleo") == copied
}

test "on any trek, a copy is packed like today's load, and needs what the carrier does" (
  changes: List<Change>,
  day_choice: u8,
  carrier_choice: u8,
) {
  was = varied(changes)
  (today, original) = (day_choice % was.days.size, pick(was.carriers.keys(), carrier_choice))
  var trek = copy was
  newcomer = trek.copy_carrier(today, original, "Cleo")
  trek.check()

  things = was.items.keys().filter(id => model.carrier_of(was.days[today], id) == original)
  copies = copy trek.items.keys()[was.items.size..]
  expect copies.size == things.size
  copy_of = Map.of_pairs(List.filled_by(things.size, index => (things[index], copies[index])))

  for index, day in trek.days {
    expect day.party_of.get(newcomer) == day.party_of.get(original)
    for thing, twin in copy_of {
      expect trek.items[twin] == Item { ..was.items[thing], name: trek.items[twin].name }
      expect day.packing.spots[twin].holder()
        == match was.days[today].packing.spots[thing].holder() {
          :bag(bag) => Holder.bag(copy_of[bag])
          :hook(:on(_, side)) => camps.on(newcomer, side)
          :hook(:left_behind) => panic("it's carried")
        }
    }

    var needs = copy was.days[index].needs
    for need in was.days[index].needs {
      item = copy_of.get(need.item) else continue
      if need.per is not none { continue }
      when: When = match need.when {
        :all_day(who) if who == original => :all_day(newcomer)
        :on_arrival(place, who) if who == original => :on_arrival(place, newcomer)
        :on_route(stop, who, minute) if who == original => :on_route(stop, newcomer, minute)
        else => continue
      }

      needs.push(Need { ..need, item, when })
    }

    expect day.needs == needs
  }

  // Whatever is done to the copies, the trek is as it was once they and the newcomer are gone.
  for twin in copies {
    trek = trek.repacked(0, [Move { item: twin, to: :hook(:left_behind) }], later_too: true)
    trek.items[twin].grams = 0
    trek.remove_item(twin)
  }

  trek.remove_carrier(newcomer)
  expect trek == was
}

// Where and when each of the day's rations is eaten, and by whom, apart from the leaver.
fn sittings(trek: Trek, index: Size, leaver: CarrierId) -> List<(Text?, Int?, List<CarrierId>)> {
  (day, ground) = (trek.days[index], model.ground_at(trek, index))
  day.needs.filter(need => need.per is not none).map(need => {
    eaters = model.eaters(trek, ground, day, need).filter(id => id != leaver)
    (model.place_needed(day, need), model.time_needed(day, need), eaters)
  })
}

fn meal_count(trek: Trek) -> Int {
  trek.days.sum(day => day.needs.count(need => need.eaten > 0))
}

test "on any trek, a removal leaves the party's rations as they were, and counts what goes" (
  changes: List<Change>,
  choice: u8,
  are_all_rations: Bool,
) {
  var was = varied(changes)
  for edit day in was.days {
    for edit need in day.needs {
      if are_all_rations { need.per = :person }
    }
  }

  leaver = pick(was.carriers.keys(), choice)
  var trek = copy was
  trek.remove_carrier(leaver)
  trek.check()
  expect was.meals_lost_with(leaver) == meal_count(was) - meal_count(trek)

  for index in 0..was.days.size {
    edit day = was.days[index]
    is_alone = day.party_of.count((_, party) => party == day.party_of.get(leaver)) <= 1
    if is_alone { day.needs.retain(need => need.when.who() != leaver) }
    expect sittings(trek, index, leaver) == sittings(was, index, leaver)
  }
}
