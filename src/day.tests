import ./model
import ./night { Night }
import ./route { Stop }
import ./variations { Leg }

const ana = CarrierId(1)
const guide = CarrierId(2)
const mule = CarrierId(3)
const stray = CarrierId(4)
const stove = ItemId(1)
const walkers = PartyId(1)
const mules = PartyId(2)

// The walkers are at the lake from 12:00 to 13:00, and in camp at 15:00. The mules pass the lake at
// 11:00 without a pause, and are in camp at 12:30.
fn day_with_stove_on(carrier: CarrierId) -> Day {
  var day = Day { id: DayId(1), title: "To the lake", packing: Packing.new() }
  day.packing.add(stove, :hook(:on(carrier, :top)))
  day.parties[walkers] = Party { name: "Walkers", route: by_the_lake(3000, pause: 60) }
  day.parties[mules] = Party { name: "Mules", route: by_the_lake(4000, pause: 0) }
  day.party_of = Map.of_pairs([(ana, walkers), (guide, walkers), (mule, mules)])
  day
}

fn by_the_lake(speed: Int, pause: Minute) -> Route {
  stops: List<Stop> = [
    Stop { place: "Lake", meters: 12_000, pause },
    Stop { place: "Camp", meters: 6000 },
  ]
  Route { from: "Village", start: 480, speed, stops }
}

fn has_stove(day: Day, when: When) -> Bool {
  Night {}.is_available(day, Need { item: stove, when })
}

test "a thing that has already gone past isn't available" {
  expect not has_stove(day_with_stove_on(mule), :on_arrival("Lake", ana))
  expect has_stove(day_with_stove_on(guide), :on_arrival("Lake", ana))
}

test "a thing that waits in camp is available, and one that's still on its way isn't" {
  expect has_stove(day_with_stove_on(mule), :on_arrival("Camp", ana))
  expect not has_stove(day_with_stove_on(ana), :on_arrival("Camp", mule))
  expect has_stove(day_with_stove_on(mule), :at_time("Camp", 750))
  expect not has_stove(day_with_stove_on(mule), :at_time("Camp", 749))
}

test "a thing on another path isn't available" {
  var day = day_with_stove_on(mule)
  day.parties[mules].route.stops[0].place = "Low trail"
  for minute in 0..1440 { expect not has_stove(day, :at_time("Lake", minute)) }
  expect not has_stove(day, :on_arrival("Low trail", ana))
  expect day.places() == ["Village", "Lake", "Camp", "Low trail"]
}

test "a thing that's needed all day has to travel with whoever needs it" {
  expect has_stove(day_with_stove_on(each(ana, guide)), :all_day(ana))
  expect not has_stove(day_with_stove_on(each(mule, stray)), :all_day(ana))
}

// A small change to a route, which may or may not change its times. Each u8 chooses a stop.
type Tweak = start | speed | spell_out_speeds | place(u8) | meters(u8) | pace(u8) | pause(u8)

test "routes that are nearly alike keep together just when the model says" (
  first: Leg,
  more: List<Leg>,
  tweaks: List<Tweak>,
) {
  var day = day_with_stove_on(mule)
  day.parties[walkers].route.stops = [first.stop()] + more.first_items(3).map(leg => leg.stop())
  var route = copy day.parties[walkers].route
  size = route.stops.size
  for tweak in tweaks.first_items(3) {
    match tweak {
      :start => route.start += 1
      :speed => route.speed += 1
      :spell_out_speeds => for edit stop in route.stops { stop.speed = stop.speed else route.speed }
      :place(at) => route.stops[at % size].place = "Elsewhere"
      :meters(at) => route.stops[at % size].meters += 1
      :pace(at) =>
        route.stops[at % size].speed = (route.stops[at % size].speed else route.speed) + 40
      :pause(at) => route.stops[at % size].pause += 1
    }

    day.parties[mules].route = route
    expect has_stove(day, :all_day(ana))
      == model.is_available(model.Ground {}, day, Need { item: stove, when: :all_day(ana) })
  }
}

test "parties that rest in the same camp are together" {
  var day = day_with_stove_on(mule)
  day.parties[mules].route.stops = []
  expect not has_stove(day, :all_day(ana))
  day.parties[walkers].route.stops = []
  expect has_stove(day, :all_day(ana))
}

test "a thing that's left behind, or whose carrier has no route, is nowhere" {
  var day = day_with_stove_on(stray)
  expect not has_stove(day, :at_time("Village", 0))
  day.packing.unload(stray)
  expect not has_stove(day, :at_time("Village", 0)) and not has_stove(day, :all_day(stray))
}
