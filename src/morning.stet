// What everything weighs on one day, as its food is eaten.
import ./day { Day, Need }
import ./night { Night }
import ./packing { CarrierId, Hook, ItemId, Move, Spot }
import ./rations { Heads, Helping, are_heads_of, asked_by, count_heads, helping_for }
import ./trek { Carrier, Trek }
import ./units { Grams }

// Snacks that last all day have no `minute`, and are still carried until the day is over.
pub data Meal { item: ItemId, grams: Helping, minute: Int? }

// Food is only eaten if it's there. Otherwise a missed meal would hide weight from later days.
pub fn meals_of(night: Night, day: Day, heads: Heads) -> List<Meal> {
  claim every meal in result {
    any need in day.needs {
      need.item == meal.item
        and asked_by(need, heads) == meal.grams
        and night.is_available(day, need)
        and meal.minute == day.time_of(need.when)
    }
  }

  claim result.size == day.needs.count(need => need.eaten > 0 and night.is_available(day, need))

  // Each of those needs is served once, so none is dropped and none is counted twice.
  spec served = day.needs.filter(need => need.eaten > 0 and night.is_available(day, need))
  claim every index, need in served {
    result[index].item == need.item
      and result[index].grams == asked_by(need, heads)
      and result[index].minute == day.time_of(need.when)
  }

  // So what a day takes from any food is just what the needs that are met ask for.
  claim every item: ItemId {
    result.sum(meal => if meal.item == item { meal.grams } else { 0 })
      == day.needs.sum(need => if need.item == item and night.is_available(day, need) {
        asked_by(need, heads)
      } else {
        0
      })
  }

  day.needs.filter(need => need.eaten > 0 and night.is_available(day, need)).map(need => Meal {
    item: need.item,
    grams: helping_for(need, heads),
    minute: day.time_of(need.when),
  })
}

// A day, with all that it inherits from the days before. Nothing else is needed to judge it.
pub type Morning {
  pub readonly carriers: Map<CarrierId, Carrier>,
  pub readonly day: Day,
  pub readonly at_dawn: Map<ItemId, Grams>,
  pub readonly night: Night,
  pub readonly heads: Heads,
  pub readonly meals: List<Meal>,
}
  claim @meals == meals_of(@night, @day, @heads)

pub fn Morning.is_available(self, need: Need) -> Bool { @night.is_available(@day, need) }

// Whether the thing really sets off with a party.
pub fn Morning.is_taken(self, item: ItemId) -> Bool { @night.route_taken(@day, item) is not none }

spec fn Morning.eaten_by(self, item: ItemId, minute: Int) -> Int {
  @meals.sum(meal => if meal.item == item and meal.minute is some(time) and time <= minute {
    meal.grams
  } else {
    0
  })
}

spec fn Morning.left_at(self, item: ItemId, minute: Int) -> Int {
  max((@at_dawn.get(item) else 0) - @eaten_by(item, minute), 0)
}

spec fn Morning.snacked(self, item: ItemId) -> Int {
  @meals.sum(meal => if meal.item == item and meal.minute is none { meal.grams } else { 0 })
}

// What hangs on the hook at that time, less all that's eaten from it as the day's snacks.
pub spec fn Morning.sum_after_snacks(self, hook: Hook, minute: Int) -> Int {
  @day.packing.spots.entry_list().sum(thing => if thing.value.hook == hook {
    max(@left_at(thing.key, minute) - @snacked(thing.key), 0)
  } else {
    0
  })
}

// The sum of every thing whose spot is chosen, each counted once.
pub spec fn Morning.sum_where(self, minute: Int, is_chosen: fn(Spot) -> Bool) -> Int {
  @day.packing.spots.entry_list()
    .sum(thing => if is_chosen(thing.value) { @left_at(thing.key, minute) } else { 0 })
}

pub spec fn Morning.carried(self, carrier: CarrierId, minute: Int) -> Int {
  @sum_where(minute, spot => spot.hook is :on(who, _) and who == carrier)
}

// What one thing weighs at that time, without anything that's in it. A meal that asks for more than
// there is finishes what's left.
pub fn Morning.grams_at(self, item: ItemId, minute: Int) -> Grams {
  claim result == @left_at(item, minute)

  eaten = @meals.sum(meal => if meal.item == item and meal.minute is some(time) and time <= minute {
    meal.grams
  } else {
    0
  })

  max(@at_dawn[item] - eaten, 0)
}

// What a thing weighs with all that's nested in it.
pub fn Morning.weight_of(self, item: ItemId, minute: Int) -> Int {
  claim result == @left_at(item, minute) + @sum_where(minute, spot => spot.bags.has(item))

  @grams_at(item, minute) + @total(minute, spot => spot.bags.has(item))
}

pub fn Morning.load_on(self, hook: Hook, minute: Int) -> Int {
  claim result == @sum_where(minute, spot => spot.hook == hook)

  @total(minute, spot => spot.hook == hook)
}

// What the hook would hold at that time, if the day's snacks had all been eaten by then.
pub fn Morning.load_after_snacks(self, hook: Hook, minute: Int) -> Int {
  claim result == @sum_after_snacks(hook, minute)

  var total = 0
  for id, spot in @day.packing.spots {
    if spot.hook != hook { continue }
    snacks =
      @meals.sum(meal => if meal.item == id and meal.minute is none { meal.grams } else { 0 })
    total += max(@grams_at(id, minute) - snacks, 0)
  }

  total
}

// The carrier's whole load as they set off.
pub fn Morning.load_of(self, carrier: CarrierId) -> Int {
  claim result == @carried(carrier, @start_of(carrier))

  @total(@loading_time(carrier), spot => spot.hook.carrier() == carrier)
}

inline fn Morning.total(self, minute: Int, is_chosen: fn(Spot) -> Bool) -> Int {
  var total = 0
  for id, spot in @day.packing.spots {
    if is_chosen(spot) { total += @grams_at(id, minute) }
  }

  total
}

// The start that was entered for the carrier's party. With no party, it's as the day begins.
pub spec fn Morning.start_of(self, carrier: CarrierId) -> Int {
  id = @day.party_of.get(carrier) else return 0
  party = @day.parties.get(id) else return 0
  party.route.start
}

// When the carrier's load is picked up. Breakfast has been eaten by then.
pub fn Morning.loading_time(self, carrier: CarrierId?) -> Int {
  claim result == if carrier is some(id) { @start_of(id) } else { 0 }

  if carrier is some(id) and @day.route_of(id) is some(route) { route.start } else { 0 }
}

pub proof fn a_load_only_gets_lighter(morning: Morning, carrier: CarrierId, early: Int, late: Int) {
  require early <= late

  claim morning.carried(carrier, late) <= morning.carried(carrier, early)
}

pub fn Morning.eaten_all_day(self, item: ItemId) -> Int {
  @meals.sum(meal => if meal.item == item { meal.grams } else { 0 })
}

// What's left at dawn is what there was the dawn before, less that day's meals.
pub spec fn follows(earlier: Morning, at_dawn: Map<ItemId, Grams>) -> Bool {
  every id, grams in earlier.at_dawn {
    at_dawn.get(id) is some(left)
      and left
        == max(grams - earlier.meals.sum(meal => if meal.item == id { meal.grams } else { 0 }), 0)
  }
}

fn Morning.at_dusk(self) -> Map<ItemId, Grams> {
  claim follows(self, result)

  var left = Map<ItemId, Grams>()
  for id, grams in @at_dawn { left[id] = max(grams - @eaten_all_day(id), 0) }
  left
}

fn entered_weights(trek: Trek) -> Map<ItemId, Grams> {
  claim every id, item in trek.items { result.get(id) == item.grams }

  var weights = Map<ItemId, Grams>()
  for id, item in trek.items { weights[id] = item.grams }
  weights
}

// These are the mornings of that trek, starting from the weights that were entered.
pub spec fn are_mornings_of(list: [Morning], trek: Trek) -> Bool {
  list.size <= trek.days.size and every index, morning in list {
    identical(morning.day, trek.days[index])
      and identical(morning.carriers, trek.carriers)
      and are_heads_of(morning.heads, trek.carriers, morning.night, morning.day)
      and if index == 0 {
        identical(morning.night, Night {})
          and every id, item in trek.items { morning.at_dawn.get(id) == item.grams }
      } else {
        follows(list[index - 1], morning.at_dawn)
          and identical(morning.night, list[index - 1].night.after(list[index - 1].day))
      }
  }
}

pub fn mornings(trek: Trek) -> List<Morning> {
  claim result.size == trek.days.size and are_mornings_of(result, trek)

  var list = List<Morning>()
  for index, day in trek.days {
    invariant list.size == index and are_mornings_of(list, trek)

    (at_dawn, night) = if list.last() is some(last) {
      (last.at_dusk(), last.night.after(last.day))
    } else {
      (entered_weights(trek), Night {})
    }

    heads = count_heads(trek.carriers, night, day)
    meals = meals_of(night, day, heads)
    list.push(Morning { carriers: trek.carriers, day, at_dawn, night, heads, meals })
  }

  list
}

// The same morning with only these carriers in it, where none stands for what's left behind. A move
// between them can't affect anyone else that day, so it can be judged on this much smaller value.
pub fn Morning.part_with(self, chosen: [CarrierId?]) -> Morning {
  packing = @day.packing.part_with(chosen)
  day = Day {
    id: @day.id,
    title: @day.title,
    packing,
    parties: @day.parties,
    party_of: @day.party_of,
    needs: @day.needs.filter(need => packing.spots.has(need.item)),
  }

  night = Night {
    things: @night.things.filter((id, _) => packing.spots.has(id)),
    carriers: @night.carriers.filter((id, _) => chosen.has(id)),
  }

  // Those who are left out still eat, so the heads aren't counted again.
  heads = @heads.filter((need, _) => packing.spots.has(need.item))
  Morning {
    carriers: @carriers.filter((id, _) => chosen.has(id)),
    day,
    at_dawn: @at_dawn.filter((id, _) => packing.spots.has(id)),
    night,
    heads,
    meals: meals_of(night, day, heads),
  }
}

pub fn Morning.after(self, moves: [Move]) -> Morning {
  var day = copy @day
  for move in moves { day.packing.move(move.item, move.to) }
  Morning {
    carriers: @carriers,
    day,
    at_dawn: @at_dawn,
    night: @night,
    heads: @heads,
    meals: meals_of(@night, day, @heads),
  }
}
