// All that the outfitter enters about a trek, and the small edits of its carriers and things. Each
// other kind of edit is in a part, as are the checks.
part trek/cancelling, trek/copying, trek/days, trek/flaws, trek/parties, trek/places

import unicode
import ./day { Day, DayId, Need, Party, PartyId }
import ./packing { CarrierId, Holder, ItemId, Move, Packing, Side, are_distinct }
import ./route { Route }
import ./units { Grams, Name }

// An animal's two sides may differ by its tolerance, and still count as balanced.
pub type CarrierKind = person | animal(tolerance: Grams)

pub data Carrier { name: Name, kind: CarrierKind, limit: Grams }

pub fn Carrier.sides(self) -> List<Side> {
  if @kind is :person { [:top] } else { [:left, :right, :top] }
}

pub type ItemKind = gear | bag | food

// `grams` is what a bag weighs when it's empty, and what food weighs before any is eaten.
pub data Item { name: Name, kind: ItemKind, grams: Grams }

pub data Trek {
  title: Name,
  carriers: Map<CarrierId, Carrier> = Map(),
  items: Map<ItemId, Item> = Map(),
  days: List<Day>,
}

// A trek begins with one day, and the three parties that most treks have.
pub fn Trek.new() -> Trek {
  var day = Day { id: DayId(1), title: "First day", packing: Packing.new() }
  for index, (name, speed) in [("Mules", 4000), ("Cook", 4500), ("Walkers", 3000)] {
    route = Route { from: "Trailhead", start: 8 * 60, speed }
    day.parties[PartyId(index + 1)] = Party { name, route }
  }

  Trek { title: "New trek", days: [day] }
}

fn first_unused(is_used: fn(Int) -> Bool) -> Int {
  claim not is_used(result)

  var number = 1
  while is_used(number) { number += 1 }
  number
}

// The party is one of today's, and the carrier joins it on each day that has it.
pub fn Trek.add_carrier(
  edit self,
  carrier: Carrier,
  party: PartyId?,
  today: Size,
) -> ignorable CarrierId {
  id = CarrierId(first_unused(number => @carriers.has(CarrierId(number))))
  @carriers[id] = carrier
  chosen = party else return id
  name = copy @days[today].parties[chosen].name
  for edit day in @days {
    if day.party_like(chosen, name) is some(joined) { day.party_of[id] = joined }
  }

  id
}

fn Trek.unused_item_id(self) -> ItemId {
  ItemId(first_unused(number => @items.has(ItemId(number))))
}

// A new thing is in the same holder on every day, so that no day forgets its weight.
pub fn Trek.add_item(edit self, item: Item, holder: Holder) -> ignorable ItemId {
  id = @unused_item_id()
  @items[id] = item
  for edit day in @days { day.packing.add(id, holder) }
  id
}

pub fn Trek.remove_item(edit self, id: ItemId) {
  @items.retain((other, _) => other != id)
  for edit day in @days {
    day.packing.remove(id)
    day.needs.retain(need => need.item != id)
  }
}

// A move would put a bag inside itself on that day.
pub data Tangled { day: Size }

// The trek with those moves made on that day, and perhaps on each later one.
pub fn Trek.repacked(self, day_index: Size, moves: [Move], later_too: Bool) -> Trek {
  var trek = copy self
  for day in day_index..(if later_too { @days.size } else { day_index + 1 }) {
    for move in moves {
      trek.days[day].packing.move(move.item, move.to) catch _ { fail Tangled { day } }
    }
  }

  trek
}
