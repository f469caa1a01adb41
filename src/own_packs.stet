// Which bags are people's own packs, which a proposal mustn't take from them. Nobody enters that,
// so it's guessed from the days, by two rules:
// - A usual pack is theirs wherever it is today. Only days that it hangs straight on them count.
// - Today's pack is one of the bags that hang on them today. Days inside another bag count too.
import ./day { Day }
import ./packing { CarrierId, ItemId, Move, Packing, Spot }
import ./trek { Trek }

// For one day. `usual` has the owner of each usual pack. A bag can be of both kinds.
pub type OwnPacks { usual: Map<ItemId, CarrierId>, todays: Set<ItemId> }

pub fn OwnPacks.new(trek: Trek, today: Day) -> OwnPacks {
  OwnPacks { usual: usual_packs(trek), todays: todays_packs(trek, today) }
}

// For each person, a count of days for some of the bags.
type Tallies = Map<CarrierId, Map<ItemId, Int>>

// The bag that hangs straight on a person on the most days, if that's more than half of them.
fn usual_packs(trek: Trek) -> Map<ItemId, CarrierId> {
  var days_hung = Tallies()
  for day in trek.days {
    for id, spot in day.packing.spots {
      person = wearer_of(trek, id, spot) else continue
      days_hung.get_or_insert(person, Map()).increment(id)
    }
  }

  var owners = Map<ItemId, CarrierId>()
  for person, days in days_hung {
    for bag in on_most_days(days) {
      if 2 * days[bag] > trek.days.size { owners[bag] = person }
    }
  }

  owners
}

// Of the bags that hang straight on a person today, the one that they carry on the most days.
fn todays_packs(trek: Trek, today: Day) -> Set<ItemId> {
  var days_carried = Tallies()
  for id, spot in today.packing.spots {
    person = wearer_of(trek, id, spot) else continue
    days_carried.get_or_insert(person, Map())[id] =
      trek.days.count(day => day.carrier_of(id) == person)
  }

  var packs = Set<ItemId>()
  for _, days in days_carried { packs.extend(on_most_days(days)) }
  packs
}

// The person on whom the thing hangs, if it's a bag and isn't inside another.
fn wearer_of(trek: Trek, item: ItemId, spot: Spot) -> CarrierId? {
  :hook(:on(carrier, _)) = spot.holder() else return none
  if trek.items[item].kind is :bag and trek.carriers[carrier].kind is :person {
    carrier
  } else {
    none
  }
}

// If several bags tie, this has each of them.
fn on_most_days(days: Map<ItemId, Int>) -> List<ItemId> {
  most = days.values().max()
  days.filter_map((bag, count) => if count == most { bag } else { none })
}

// Of those bags, the one to put things in. For a person, that's today's pack if it's among them.
pub fn OwnPacks.best_of(self, bags: [ItemId]) -> ItemId? {
  bags.first_where(bag => @todays.has(bag)) else bags.first()
}

// A usual pack goes back to hang on its owner. In a bag, `l` could send it off on later days.
pub fn OwnPacks.must_hang(self, item: ItemId) -> Bool { @usual.has(item) }

// Today's pack never moves. A usual pack only goes back to its owner, and isn't taken off them
// inside another bag. The move has to be to another hook, and a person has just one.
pub fn OwnPacks.forbid(self, packing: Packing, move: Move) -> Bool {
  if @todays.has(move.item) { return true }
  if @usual.get(move.item) is some(owner) and move.to != :hook(:on(owner, :top)) { return true }
  carrier = packing.spots[move.item].hook.carrier() else return false
  packing.spots.any((id, spot) => spot.bags.has(move.item) and @usual.get(id) == carrier)
}
