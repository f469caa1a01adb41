// A trek of one mule and one walker, for tests that follow a single thing.
import ./day { Need }
import ./packing { CarrierId, Holder, ItemId, Side }
import ./route { Stop }
import ./sample { mules, walkers }
import ./trek { Carrier, Item, ItemKind, Trek }
import ./units { Grams, Name }

pub const rosa = CarrierId(1)
pub const ana = CarrierId(2)

// Each party sets off at 08:00, and goes 12 km a day: to Camp 1, then to Camp 2, and so on.
pub fn camps(days: Size) -> Trek {
  var trek = Trek.new()
  trek.add_carrier(Carrier { name: "Rosa", kind: :animal(2000), limit: 40_000 }, mules)
  trek.add_carrier(Carrier { name: "Ana", kind: :person, limit: 7000 }, walkers)
  for day in 0..days {
    if day > 0 { trek.add_day_after(day - 1, "Onward") }
    for party in trek.days[day].parties.keys() {
      trek.days[day].parties[party].route.stops = [Stop { place: "Camp {day + 1}", meters: 12_000 }]
    }
  }

  trek
}

pub fn on(carrier: CarrierId, side: Side = :top) -> Holder { :hook(:on(carrier, side)) }

pub fn pack(
  edit trek: Trek,
  name: Name,
  kind: ItemKind,
  grams: Grams,
  holder: Holder,
) -> ignorable ItemId {
  trek.add_item(Item { name, kind, grams }, holder)
}

// Rosa sets off level, and eats from her left side all day.
pub fn with_fodder(eaten: Grams) -> Trek {
  var trek = camps(1)
  fodder = pack(edit trek, "Fodder", :food, 10_000, on(rosa, :left))
  pack(edit trek, "Tent", :gear, 10_000, on(rosa, :right))
  trek.days[0].needs.push(Need { item: fodder, when: :all_day(rosa), eaten })
  trek
}
