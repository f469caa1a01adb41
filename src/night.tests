import ./camps { ana, on, pack, village }
import ./day { When }
import ./model
import ./morning { mornings }
import ./problems { problems_of }
import ./route { Stop, Waypoint }
import ./sample { carrier_named, item_named, mules, salkantay }
import ./trek { Trek }
import ./units { Minute }
import ./variations { Change, Loan, lend, varied }
import ./wording { describe_problem }

fn has_fruit(trek: Trek, day: Size, when: When) -> Bool {
  mornings(trek)[day].is_available(Need { item: item_named(trek, "Fruit"), when })
}

// The mules reach their first camp at that time on the second day, when they set off at 08:00.
fn with_mules_in_at(minute: Minute) -> Trek {
  var trek = salkantay()
  trek.days[0].parties[mules].route.stops = [
    Stop { place: "Soraypampa", meters: 16 * 60 + minute, speed: 60 },
  ]
  trek
}

test "a thing that comes in after midnight is there from that minute" {
  expect has_fruit(with_mules_in_at(420), 1, :at_time("Soraypampa", 420))
  expect not has_fruit(with_mules_in_at(420), 1, :at_time("Soraypampa", 419))
}

test "it only goes on if it's in by the start" {
  expect has_fruit(with_mules_in_at(480), 1, :at_time("Chaullay", 1200))
  expect not has_fruit(with_mules_in_at(481), 1, :at_time("Chaullay", 1200))
}

test "a thing that's left in camp on a rest day goes on afterward" {
  var trek = salkantay()
  trek.add_day_after(0, "Rest")
  trek.days[1].packing.unload(carrier_named(trek, "Canela"))
  expect has_fruit(trek, 2, :at_time("Chaullay", 1200))
}

test "a fresh mule, and a resupply that was never carried, can join anywhere" {
  var trek = salkantay()
  canela = carrier_named(trek, "Canela")
  trek.days[0].packing.unload(canela)
  trek.days[0].party_of.swap_remove(canela)
  expect has_fruit(trek, 1, :at_time("Chaullay", 1200))
}

test "a need that follows the route is met just when one at that place and minute is" (
  changes: List<Change>,
  waypoint: Waypoint,
  time: Minute?,
) {
  for morning in mornings(varied(changes)) {
    for who, _ in morning.carriers {
      for item, _ in morning.at_dawn {
        is_met = morning.is_available(Need { item, when: :on_route(waypoint, who, time) })
        if model.stay_at(morning.day, who, waypoint) is some(stay) {
          // A named place can't be given a time after midnight.
          minute = Minute.of(time else stay.arrives) else continue
          expect is_met == morning.is_available(Need { item, when: :at_time(stay.place, minute) })
        } else {
          expect not is_met
        }
      }
    }
  }
}

test "when bags are lent between camps, things go just where the model takes them" (
  loans: List<Loan>,
) {
  var trek = village()
  for id in trek.carriers.keys() {
    bag = pack(edit trek, "Bag", :bag, 500, on(id))
    pack(edit trek, "Thing", :gear, 500, :bag(bag))
  }

  lend(edit trek, loans)
  for index, morning in mornings(trek) {
    ground = model.ground_at(trek, index)
    for item, spot in morning.day.packing.spots {
      expect morning.night.things.get(item)?.place == ground.things.get(item)?.place
      expect not morning.is_taken(item) or spot.bags.all(bag => morning.is_taken(bag))
      need = Need { item, when: :on_route(:evening_camp, ana, none) }
      expect morning.is_available(need) == model.is_available(ground, morning.day, need)
    }

    for problem in problems_of(morning) {
      expect not describe_problem(trek, morning, problem).is_empty()
    }
  }
}
