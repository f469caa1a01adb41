// Generates treks for other tests, by making changes to the sample.
import ./day { Need, When }
import ./packing { Holder }
import ./sample { item_named, salkantay }
import ./trek { Trek }
import ./units { Minute }

type Weight = Int where 0 <= it <= 15_000

// Each u8 chooses one of whatever there is.
pub type Change =
  | move(day: u8, item: u8, holder: u8)
  | reweigh(item: u8, grams: Weight)
  | limit(carrier: u8, grams: Weight)
  | start(day: u8, party: u8, minute: Minute)
  | join(day: u8, carrier: u8, party: u8?)
  | need(day: u8, item: u8, when: u8, choice: u8, minute: Minute, eaten: Weight)
  | rest_day(after: u8)

fn pick<T: Copy>(list: [T], choice: u8) -> T { list[choice % list.size] }

fn holders(trek: Trek) -> List<Holder> {
  var list: List<Holder> = [:hook(:left_behind)]
  for id, carrier in trek.carriers {
    for side in carrier.sides() { list.push(:hook(:on(id, side))) }
  }

  list + trek.items.filter_map((id, item) => if item.kind is :bag { Holder.bag(id) } else { none })
}

pub fn apply(edit trek: Trek, change: Change) {
  (items, carriers, days) = (trek.items.keys(), trek.carriers.keys(), trek.days.size)
  match change {
    :move(day, item, holder) => {
      target = pick(holders(trek), holder)
      trek.days[day % days].packing.move(pick(items, item), target) catch _ {}
    }
    :reweigh(item, grams) => trek.items[pick(items, item)].grams = grams
    :limit(carrier, grams) => trek.carriers[pick(carriers, carrier)].limit = grams * 3
    :start(day, party, minute) => {
      edit parties = trek.days[day % days].parties
      parties.value_at(party % parties.size).route.start = minute
    }
    :join(index, carrier, party) => {
      edit day = trek.days[index % days]
      if party is some(choice) {
        day.party_of[pick(carriers, carrier)] = pick(day.parties.keys(), choice)
      } else {
        day.party_of.swap_remove(pick(carriers, carrier))
      }
    }
    :need(index, item, kind, choice, minute, grams) => {
      (id, who) = (pick(items, item), pick(carriers, choice))
      place = pick(trek.days[index % days].places(), choice)
      whens: List<When> = [:at_time(place, minute), :on_arrival(place, who), :all_day(who)]
      eaten = if trek.items[id].kind is :food { grams } else { 0 }
      trek.days[index % days].needs.push(Need { item: id, when: pick(whens, kind), eaten })
    }
    :rest_day(after) => if days < 5 { trek.add_day_after(after % days, "Rest") }
  }
}

pub fn varied(changes: [Change]) -> Trek {
  var trek = salkantay()
  for change in changes { apply(edit trek, change) }
  trek.check()
  trek
}

pub fn repack(edit trek: Trek, day: Size, item: Str, bag: Str) {
  (id, holder) = (item_named(trek, item), Holder.bag(item_named(trek, bag)))
  trek.days[day].packing.move(id, holder)
}
