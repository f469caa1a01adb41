// Small treks, for tests that follow a single thing. Their mule is Mora. The tickets' cases call
// her Rosa, but in the code that name is only for the sample's cook.
import ./day { Need }
import ./packing { CarrierId, Holder, ItemId, Side }
import ./route { Route, Stop }
import ./sample { cook, hire, mules, walkers }
import ./trek { Item, ItemKind, Trek }
import ./units { Grams, Minute, Name }

pub const mora = CarrierId(1)
pub const ana = CarrierId(2)

// Each party sets off at 08:00, and goes 12 km a day: to Camp 1, then to Camp 2, and so on.
pub fn camps(days: Size) -> Trek {
  var trek = Trek.new()
  hire(edit trek, "Mora", :animal(2000), 40_000, mules)
  hire(edit trek, "Ana", :person, 7000, walkers)
  for day in 0..days {
    if day > 0 { trek.add_day_after(day - 1, "Onward") }
    for party in trek.days[day].parties.keys() {
      trek.days[day].parties[party].route.stops = [Stop { place: "Camp {day + 1}", meters: 12_000 }]
    }
  }

  trek
}

pub fn on(carrier: CarrierId, side: Side = :top) -> Holder { :hook(:on(carrier, side)) }

pub fn pack(
  edit trek: Trek,
  name: Name,
  kind: ItemKind,
  grams: Grams,
  holder: Holder,
) -> ignorable ItemId {
  trek.add_item(Item { name, kind, grams }, holder)
}

// Mora sets off level, and eats from her left side all day.
pub fn with_fodder(eaten: Grams) -> Trek {
  var trek = camps(1)
  fodder = pack(edit trek, "Fodder", :food, 10_000, on(mora, :left))
  pack(edit trek, "Tent", :gear, 10_000, on(mora, :right))
  trek.days[0].needs.push(Need { item: fodder, when: :all_day(mora), eaten })
  trek
}

pub const ben = CarrierId(3)
pub const luis = CarrierId(4)
pub const rice = ItemId(1)
pub const bread = ItemId(2)

// Three days of 6 km to a meadow and 6 km to camp. The mules pass the meadow at 09:30, the kitchen
// is there from then to 11:30, and the walkers from 10:00 to 11:00. All the people are in at 13:00.
pub fn meadows() -> Trek {
  var trek = camps(3)
  hire(edit trek, "Ben", :person, 7000, walkers)
  hire(edit trek, "Luis", :person, 12_000, cook)
  pack(edit trek, "Rice", :food, 1000, on(mora))
  pack(edit trek, "Bread", :food, 2000, on(luis))
  for index, edit day in trek.days {
    day.parties[cook].name = "Kitchen"
    day.parties[cook].route.speed = 4000
    for (party, pause) in [(mules, 0), (cook, 120), (walkers, 60)] {
      day.parties[party].route.stops = [
        Stop { place: "Meadow {index + 1}", meters: 6000, pause },
        Stop { place: "Camp {index + 1}", meters: 6000 },
      ]
    }
  }

  trek
}

// The people in Ana's evening camp have 0.1 kg of rice each.
pub fn rice_dinner(minute: Minute = 19 * 60) -> Need {
  Need { item: rice, when: :on_route(:evening_camp, ana, minute), eaten: 100, per: :person }
}

// Those three days, with that meal on each.
pub fn with_daily(meal: Need) -> Trek {
  var trek = meadows()
  for edit day in trek.days { day.needs = [meal] }
  trek
}

// Those three days, with a packed mule, a daypack for Ana, and four needs on each.
pub fn booked() -> Trek {
  var trek = meadows()
  for food in [rice, bread] { trek.remove_item(food) }
  pannier = pack(edit trek, "Pannier", :bag, 1500, on(mora, :left))
  tent = pack(edit trek, "Tent", :gear, 4000, :bag(pannier))
  pack(edit trek, "Gas", :gear, 5000, on(mora, :right))
  grain = pack(edit trek, "Rice", :food, 1000, on(mora))
  daypack = pack(edit trek, "Ana's daypack", :bag, 800, on(ana))
  rain_gear = pack(edit trek, "Ana's rain gear", :gear, 600, :bag(daypack))
  nuts = pack(edit trek, "Nuts", :food, 500, :bag(daypack))
  for edit day in trek.days {
    day.needs = [
      Need { ..rice_dinner(), item: grain },
      Need { item: tent, when: :on_route(:evening_camp, ana, none) },
      Need { item: rain_gear, when: :all_day(ana) },
      Need { item: nuts, when: :all_day(ana), eaten: 100 },
    ]
  }

  trek
}

// Each party sets off at 08:00 at 3 km/h. Walkers and Mules go 6 km a day, while Cook goes 6 km to
// Village and rests there. Of Mora, Ana, Ben and Luis, the trek has just those who are listed.
pub fn short_days(days: Size, carriers: [CarrierId]) -> Trek {
  var trek = camps(days)
  hire(edit trek, "Ben", :person, 7000, walkers)
  hire(edit trek, "Luis", :person, 12_000, cook)
  for id in trek.carriers.keys() {
    if not carriers.has(id) { trek.remove_carrier(id) }
  }

  for edit day in trek.days {
    day.parties[cook].route = Route { from: "Village", start: 8 * 60, speed: 3000 }
    for party in [mules, walkers] {
      edit route = day.parties[party].route
      (route.speed, route.stops[0].meters) = (3000, 6000)
    }
  }

  edit route = trek.days[0].parties[cook].route
  (route.from, route.stops) = ("Trailhead", [Stop { place: "Village", meters: 6000 }])
  trek
}

// Three short days for the people. Ana carries the rice for each evening's dinner.
pub fn village() -> Trek {
  var trek = short_days(3, [ana, ben, luis])
  pack(edit trek, "Rice", :food, 1000, on(ana))
  for edit day in trek.days { day.needs = [rice_dinner()] }
  trek
}

// Short days, on which Ana has Daypack, and Mora has Duffel on top.
pub fn with_daypack(days: Size) -> Trek {
  var trek = short_days(days, [mora, ana])
  pack(edit trek, "Daypack", :bag, 3000, on(ana))
  pack(edit trek, "Duffel", :bag, 5000, on(mora))
  trek
}
