// Makes treks for other tests, by changing the sample in chosen or generated ways.
import ./day { Eater, Need, When }
import ./model
import ./packing { Holder }
import ./route { Stop, Waypoint }
import ./sample { item_named, mules, salkantay }
import ./trek { Item, ItemKind, Trek }
import ./units { Minute, Name }

type Weight = Int where 0 <= it <= 15_000
type Portion = Int where 0 <= it <= 1500

type Distance = Int where 1 <= it <= 12_000
type Pace = Int where 1000 <= it <= 6000
type Pause = Int where 0 <= it <= 240

// A stretch of a route, to one of a few places, so that routes often meet and come back.
pub data Leg { place: u8, meters: Distance, speed: Pace?, pause: Pause }

const places: List<Name> = ["Soraypampa", "Challacancha", "Mollepata", "Chaullay", "Lake"]

pub fn Leg.stop(self) -> Stop {
  Stop { place: pick(places, @place), meters: @meters, speed: @speed, pause: @pause }
}

// Each u8 chooses one of whatever there is.
pub type Change =
  | move(day: u8, item: u8, holder: u8)
  | reweigh(item: u8, grams: Weight)
  | limit(carrier: u8, grams: Weight)
  | start(day: u8, party: u8, minute: Minute)
  | join(day: u8, carrier: u8, party: u8?)
  | need(day: u8, item: u8, when: u8, choice: u8, minute: Minute, eaten: Weight)
  | follow_route(day: u8, need: u8, waypoint: Waypoint, who: u8, minute: Minute?)
  | ration(day: u8, meal: u8, per: Eater)
  | dinners(food: u8, who: u8, minute: Minute?, eaten: Portion, per: Eater)
  | rest_day(after: u8)
  | remove_day(day: u8)
  | detour(day: u8, party: u8, at: u8, legs: List<Leg>)
  | shortcut(day: u8, party: u8, stop: u8)
  | follow(day: u8, party: u8, leader: u8)
  | picnic(day: u8, food: u8, stay: u8, eaten: Weight)
  | add_item(kind: ItemKind, grams: Weight, holder: u8)
  | remove_item(item: u8)
  | copy_carrier(day: u8, carrier: u8)
  | remove_carrier(carrier: u8)

pub fn pick<T: Copy>(list: [T], choice: u8) -> T { list[choice % list.size] }

fn holders(trek: Trek) -> List<Holder> {
  var list: List<Holder> = [:hook(:left_behind)]
  for id, carrier in trek.carriers {
    for side in carrier.sides() { list.push(:hook(:on(id, side))) }
  }

  list + trek.items.filter_map((id, item) => if item.kind is :bag { Holder.bag(id) } else { none })
}

pub fn apply(edit trek: Trek, change: Change) {
  (items, carriers, days) = (trek.items.keys(), trek.carriers.keys(), trek.days.size)
  foods = items.filter(id => trek.items[id].kind is :food)
  match change {
    :move(day, item, holder) => {
      target = pick(holders(trek), holder)
      trek.days[day % days].packing.move(pick(items, item), target) catch _ {}
    }
    :reweigh(item, grams) => trek.items[pick(items, item)].grams = grams
    :limit(carrier, grams) => trek.carriers[pick(carriers, carrier)].limit = grams * 3
    :start(day, party, minute) => {
      edit parties = trek.days[day % days].parties
      parties.value_at(party % parties.size).route.start = minute
    }
    :join(index, carrier, party) => {
      edit day = trek.days[index % days]
      if party is some(choice) {
        day.party_of[pick(carriers, carrier)] = pick(day.parties.keys(), choice)
      } else {
        day.party_of.swap_remove(pick(carriers, carrier))
      }
    }
    :need(index, item, kind, choice, minute, grams) => {
      (id, who) = (pick(items, item), pick(carriers, choice))
      place = pick(trek.days[index % days].places(), choice)
      whens: List<When> = [:at_time(place, minute), :on_arrival(place, who), :all_day(who)]
      eaten = if trek.items[id].kind is :food { grams } else { 0 }
      trek.days[index % days].needs.push(Need { item: id, when: pick(whens, kind), eaten })
    }
    :follow_route(day, need, waypoint, who, minute) => {
      edit needs = trek.days[day % days].needs
      if needs.is_empty() { return }
      needs[need % needs.size].when = :on_route(waypoint, pick(carriers, who), minute)
    }
    :ration(day, meal, per) => {
      edit needs = trek.days[day % days].needs
      meals = List.filled_by(needs.size, index => index).filter(index => needs[index].eaten > 0)
      if not meals.is_empty() { needs[pick(meals, meal)].per = per }
    }
    :dinners(food, who, minute, eaten, per) => {
      if foods.is_empty() { return }
      when = When.on_route(:evening_camp, pick(carriers, who), minute)
      for edit day in trek.days {
        day.needs.push(Need { item: pick(foods, food), when, eaten, per })
      }
    }
    :rest_day(after) => if days < 5 { trek.add_day_after(after % days, "Rest") }
    :remove_day(day) => if days > 3 { trek.days.remove(day % days) }
    :detour(day, party, at, legs) => {
      id = pick(trek.days[day % days].parties.keys(), party)
      trek.change_route(day % days, id, (edit route) => {
        for leg in legs.first_items(6) {
          route.stops.insert(at % (route.stops.size + 1), leg.stop())
        }
      })
    }
    :shortcut(day, party, stop) => {
      id = pick(trek.days[day % days].parties.keys(), party)
      trek.change_route(day % days, id, (edit route) => {
        if not route.stops.is_empty() { route.stops.remove(stop % route.stops.size) }
      })
    }
    :follow(day, party, leader) => {
      edit parties = trek.days[day % days].parties
      route = copy parties.value_at(leader % parties.size).route
      parties.value_at(party % parties.size).route = route
    }

    // Unlike a need at any place and time, this meal is on its carrier's route.
    :picnic(index, food, stay, eaten) => {
      if foods.is_empty() { return }
      edit day = trek.days[index % days]
      item = pick(foods, food)
      stays = model.stays(day, day.carrier_of(item) else return)
      if stays.is_empty() { return }
      chosen = pick(stays, stay)
      minute = Minute.of(chosen.leaves else chosen.arrives) else return
      day.needs.push(Need { item, when: :at_time(chosen.place, minute), eaten })
    }
    :add_item(kind, grams, holder) =>
      trek.add_item(Item { name: "Extra", kind, grams }, pick(holders(trek), holder))
    :remove_item(item) => if items.size > 1 { trek.remove_item(pick(items, item)) }
    :copy_carrier(day, carrier) => if carriers.size < 7 {
      trek.copy_carrier(day % days, pick(carriers, carrier), "Extra {carriers.size}")
    }
    :remove_carrier(carrier) => if carriers.size > 4 {
      trek.remove_carrier(pick(carriers, carrier))
    }
  }
}

pub fn varied(changes: [Change]) -> Trek {
  var trek = salkantay()
  for change in changes { apply(edit trek, change) }
  trek.check()
  trek
}

// For a day, a thing is somewhere other than usual. Each u8 chooses one of whatever there is.
pub data Loan { day: u8, item: u8, holder: u8 }

pub fn lend(edit trek: Trek, loans: [Loan]) {
  for loan in loans { apply(edit trek, :move(loan.day, loan.item, loan.holder)) }
}

// Moves the thing with that name, for one day.
pub fn put(edit trek: Trek, day: Size, name: Str, holder: Holder) {
  trek.days[day].packing.move(item_named(trek, name), holder)
}

pub fn inside(trek: Trek, bag: Str) -> Holder { :bag(item_named(trek, bag)) }

// The sample, with the mules spending their first night apart from everyone else.
pub fn with_mules_at_pasture() -> Trek {
  var trek = salkantay()
  trek.change_route(0, mules, (edit route) => route.stops[1].place = "Pasture")
  trek
}
