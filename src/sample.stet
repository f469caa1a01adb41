// A small trek to learn the program on. It has a few mistakes in it, for the program to find.
import ./day { Need, PartyId, When }
import ./packing { CarrierId, Holder, ItemId, Side }
import ./route { Route, Stop }
import ./trek { Carrier, CarrierKind, Item, ItemKind, Trek }
import ./units { Grams, Name }

pub const mules = PartyId(1)
pub const cook = PartyId(2)
pub const walkers = PartyId(3)

pub fn salkantay() -> Trek {
  var trek = Trek { ..Trek.new(), title: "Salkantay" }
  pack_mules(edit trek)
  pack_people(edit trek)
  first_day(edit trek)
  second_day(edit trek)
  third_day(edit trek)
  trek
}

pub fn item_named(trek: Trek, name: Str) -> ItemId {
  trek.items.keys().first_where(id => trek.items[id].name == name) else panic("there's no {name}")
}

pub fn carrier_named(trek: Trek, name: Str) -> CarrierId {
  trek.carriers.keys().first_where(id => trek.carriers[id].name == name)
    else panic("there's no {name}")
}

// Adds a carrier to one of the first day's parties, or to none.
pub fn hire(
  edit trek: Trek,
  name: Name,
  kind: CarrierKind,
  limit: Grams,
  party: PartyId?,
) -> ignorable CarrierId {
  trek.add_carrier(Carrier { name, kind, limit }, party, today: 0)
}

fn hang(edit trek: Trek, carrier: CarrierId, side: Side, name: Name, grams: Grams) -> Holder {
  :bag(trek.add_item(Item { name, kind: :bag, grams }, :hook(:on(carrier, side))))
}

fn fill(edit trek: Trek, holder: Holder, kind: ItemKind, things: [(Str, Int)]) {
  for (name, grams) in things { trek.add_item(Item { name, kind, grams }, holder) }
}

fn pack_mules(edit trek: Trek) {
  canela = hire(edit trek, "Canela", :animal(2000), 40_000, mules)
  red = hang(edit trek, canela, :left, "Red pannier", 1800)
  kitchen = Holder.bag(trek.add_item(Item { name: "Kitchen box", kind: :bag, grams: 1200 }, red))
  fill(edit trek, kitchen, :gear, [("Pots", 3400), ("Lunch stove", 900), ("Camp stove", 3100)])
  fill(edit trek, red, :gear, [("Gas bottle", 6500)])
  blue = hang(edit trek, canela, :right, "Blue pannier", 1800)
  fill(edit trek, blue, :food, [("Potatoes", 7000), ("Quinoa", 3000), ("Fruit", 4500)])

  tormenta = hire(edit trek, "Tormenta", :animal(2000), 40_000, mules)
  green = hang(edit trek, tormenta, :left, "Green duffel", 1100)
  fill(edit trek, green, :gear, [("Walkers' tent", 4200), ("Sleeping bags", 5600), ("Mats", 2400)])
  grey = hang(edit trek, tormenta, :right, "Grey duffel", 1100)
  fill(edit trek, grey, :gear, [("Cook tent", 7800), ("Clothes", 4300), ("Ben's rain gear", 650)])
  fill(edit trek, :hook(:on(tormenta, :top)), :gear, [("Table", 3900)])
}

fn pack_people(edit trek: Trek) {
  rosa = hire(edit trek, "Rosa", :person, 12_000, cook)
  basket = hang(edit trek, rosa, :top, "Cook's pack", 1300)
  fill(edit trek, basket, :food, [("Soup", 2400), ("Bread", 1800)])
  fill(edit trek, basket, :gear, [("Lunch pot", 1100)])

  ana = hire(edit trek, "Ana", :person, 6000, walkers)
  anas = hang(edit trek, ana, :top, "Ana's daypack", 800)
  fill(edit trek, anas, :gear, [("Ana's water", 2000), ("Ana's rain gear", 600), ("Camera", 1400)])

  ben = hire(edit trek, "Ben", :person, 7000, walkers)
  bens = hang(edit trek, ben, :top, "Ben's daypack", 900)
  fill(edit trek, bens, :gear, [("Ben's water", 2000), ("First aid kit", 950)])
}

fn need(edit trek: Trek, name: Str, when: When, eaten: Grams = 0) {
  item = item_named(trek, name)
  trek.days[trek.days.size - 1].needs.push(Need { item, when, eaten })
}

fn route_of(edit trek: Trek, party: PartyId) -> edit Route {
  trek.days[trek.days.size - 1].parties[party].route
}

// The mules pass the lunch spot without a pause. The cook gets there first, and waits.
fn walk(edit trek: Trek, lunch: Stop, camp: Stop, cooks_wait: Int) {
  route_of(edit trek, mules).stops = [lunch, camp]
  route_of(edit trek, cook).stops = [Stop { ..lunch, pause: cooks_wait }, camp]
  route_of(edit trek, walkers).stops = [Stop { ..lunch, pause: 60 }, camp]

  (rosa, ana) = (carrier_named(trek, "Rosa"), carrier_named(trek, "Ana"))
  need(edit trek, "Lunch stove", :on_arrival(lunch.place, rosa))
  need(edit trek, "Soup", :on_arrival(lunch.place, ana), 800)
  need(edit trek, "Bread", :on_arrival(lunch.place, ana), 600)
  need(edit trek, "Walkers' tent", :on_arrival(camp.place, ana))
  need(edit trek, "Potatoes", :at_time(camp.place, 19 * 60), 2000)
  need(edit trek, "Quinoa", :at_time(camp.place, 19 * 60), 900)
}

fn first_day(edit trek: Trek) {
  trek.days[0].title = "Up to Soraypampa"
  for party in [mules, cook, walkers] { route_of(edit trek, party).from = "Mollepata" }
  need(edit trek, "Ana's rain gear", :all_day(carrier_named(trek, "Ana")))
  need(edit trek, "Ben's rain gear", :all_day(carrier_named(trek, "Ben")))
  lunch = Stop { place: "Challacancha", meters: 12_000 }
  walk(edit trek, lunch, Stop { place: "Soraypampa", meters: 7000 }, cooks_wait: 150)
}

fn second_day(edit trek: Trek) {
  trek.add_day_after(0, "Over the pass")
  lunch = Stop { place: "Huayracmachay", meters: 12_000 }
  walk(edit trek, lunch, Stop { place: "Chaullay", meters: 9000 }, cooks_wait: 210)

  // The walkers set off early, and go slowly over the top.
  edit route = route_of(edit trek, walkers)
  route.start = 7 * 60
  route.stops[0].meters = 5500
  route.stops.insert(0, Stop { place: "Salkantay Pass", meters: 7000, speed: 2200, pause: 20 })
}

fn third_day(edit trek: Trek) {
  trek.add_day_after(1, "Down to La Playa")
  lunch = Stop { place: "Waterfall", meters: 9000 }
  walk(edit trek, lunch, Stop { place: "La Playa", meters: 7000 }, cooks_wait: 90)
  route_of(edit trek, walkers).start = 7 * 60 + 30

  // The river path is too narrow for mules, so they take the road.
  route_of(edit trek, mules).stops = [Stop { place: "La Playa", meters: 18_000 }]
}
