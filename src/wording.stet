// Puts routes, needs, problems and supplies into words, for the screen and for the cards.
import ./day { Day, Need, When }
import ./morning { Morning }
import ./night { Absence, Holdup }
import ./packing { CarrierId, Hook, ItemId, Move }
import ./problems { Problem, worst_balance }
import ./rations { helping_for }
import ./route { Route }
import ./supplies { Supply }
import ./trek { Trek }
import ./units { clock, kg }

pub fn hook_name(trek: Trek, hook: Hook) -> Text {
  :on(id, side) = hook else return "Left behind"
  carrier = trek.carriers[id]
  if carrier.kind is :person { carrier.name } else { "{carrier.name} {side}" }
}

pub fn party_name(day: Day, carrier: CarrierId) -> Text {
  if day.party_of.get(carrier) is some(party) { day.parties[party].name } else { "no party" }
}

// When a party sets off from its first place, for a timetable.
pub fn describe_start(route: Route) -> Text {
  if route.stops.is_empty() { "all day" } else { clock(route.start) }
}

// When a party is at one of its stops, as in "12:00-13:00".
pub fn describe_stay(route: Route, index: Size) -> Text {
  arrival = route.arrival(index)
  leaves = route.departure(index) else arrival
  if leaves == arrival { clock(arrival) } else { "{clock(arrival)}-{clock(leaves)}" }
}

pub fn describe_when(trek: Trek, day: Day, when: When) -> Text {
  match when {
    :at_time(place, minute) => "at {place} at {clock(minute)}"
    :on_arrival(place, who) => "at {place} {for_arrival(trek, day, when, who)}"
    :all_day(who) => "with {trek.carriers[who].name} all day"
    :on_route(waypoint, who, minute) => {
      place = if day.place_of(when) is some(name) {
        "{name} ({waypoint.title})"
      } else {
        "the {waypoint.title}"
      }

      time = if minute is some(given) {
        "at {clock(given)}"
      } else {
        for_arrival(trek, day, when, who)
      }

      "at {place} {time}"
    }
  }
}

fn for_arrival(trek: Trek, day: Day, when: When, who: CarrierId) -> Text {
  time = if day.time_of(when) is some(minute) { " ({clock(minute)})" } else { "" }
  "for {trek.carriers[who].name}{time}"
}

pub fn describe_need(trek: Trek, morning: Morning, need: Need) -> Text {
  ration = if need.per is none { "" } else { " ({morning.heads[need]} × {kg(need.eaten)})" }
  meal = if need.eaten > 0 { ", {kg(helping_for(need, morning.heads))}{ration}," } else { "" }
  "{trek.items[need.item].name}{meal} {describe_when(trek, morning.day, need.when)}"
}

// Says where the thing is instead, for a need that isn't met.
pub fn why_missing(trek: Trek, morning: Morning, need: Need) -> Text {
  day = morning.day
  carrier = day.carrier_of(need.item) else return "it's left behind"
  name = trek.carriers[carrier].name
  route = day.route_of(carrier) else return "it's on {name}, who has no route"
  if need.when.who() is some(who) and day.route_of(who) is none {
    return "{trek.carriers[who].name} has no route"
  }

  if morning.night.holdup_for(day, need) is some(holdup) {
    why = describe_absence(holdup.absence)
    match holdup.culprit {
      :itself => return "it {why}"
      :carrier => return "it's on {name}, who {why}"
      // A bag is only blamed if nothing else is wrong.
      :bag(bag) => if day.is_there(carrier, need.when) {
        return "it's in {trek.items[bag].name}, which {why}"
      }
    }
  }

  match need.when {
    :all_day(_) => "it's on {name}, with {party_name(day, carrier)}"
    :at_time(place, minute) => "it's on {name}, who {whereabouts(route, place, minute)}"
    :on_arrival(place, who) => {
      minute = day.time_of(need.when) else return "{trek.carriers[who].name} doesn't go there"
      "it's on {name}, who {whereabouts(route, place, minute)}"
    }
    :on_route(_, _, _) => {
      (some(place), some(minute)) =
        (day.place_of(need.when), day.time_of(need.when)) else panic("a route has every waypoint")
      "it's on {name}, who {whereabouts(route, place, minute)}"
    }
  }
}

fn describe_absence(absence: Absence) -> Text {
  match absence {
    :elsewhere(camp) => "spent the night at {camp.place}"
    :late(camp) => "won't reach {camp.place} until {clock(camp.arrives)}"
  }
}

fn describe_holdup(trek: Trek, carrier: CarrierId, holdup: Holdup) -> Text {
  (name, thing) = (trek.carriers[carrier].name, trek.items[holdup.item].name)
  why = describe_absence(holdup.absence)
  match holdup.culprit {
    :itself => "{thing} {why}, so it can't be loaded on {name}"
    :bag(bag) => "{trek.items[bag].name} {why}, so it can't be loaded on {name}"
    :carrier => "{name} {why}, so {thing} can't be loaded"
  }
}

fn whereabouts(route: Route, place: Str, minute: Int) -> Text {
  var left_at: Int? = if route.from == place { route.start } else { none }
  for index, stop in route.stops {
    if stop.place != place { continue }
    if route.arrival(index) > minute { return "arrives at {clock(route.arrival(index))}" }
    left_at = route.departure(index)
  }

  if left_at is some(time) { "left at {clock(time)}" } else { "doesn't go there" }
}

pub fn describe_problem(trek: Trek, morning: Morning, problem: Problem) -> Text {
  day = morning.day
  match problem.trouble {
    :overloaded(id) => "{trek.carriers[id].name} is {kg(problem.size)} over the limit of {kg(trek.carriers[id].limit)}."
    :missing(need) => {
      when = describe_when(trek, day, need.when)
      "{trek.items[need.item].name} won't be {when}: {why_missing(trek, morning, need)}."
    }
    :stranded(id, holdup) => {
      others = if problem.size > 1 { ", and {problem.size - 1} more can't be either" } else { "" }
      "{describe_holdup(trek, id, holdup)}{others}."
    }
    :unbalanced(id) => {
      balance = worst_balance(morning, id)
      side = if balance.left > balance.right { "left" } else { "right" }
      when = if balance.is_at_end {
        " by the end of the walk"
      } else if balance.minute > morning.loading_time(id) {
        " from {clock(balance.minute)}"
      } else {
        ""
      }

      "{trek.carriers[id].name} is {kg(balance.difference())} heavier on the {side}{when}."
    }
    :runs_out(id) => "{trek.items[id].name} runs out, {kg(problem.size)} short."
    :no_eaters(need) =>
      "Nobody is there to eat {trek.items[need.item].name} {describe_when(trek, day, need.when)}."
    :no_route(id) => "{trek.carriers[id].name} has a load, but isn't in any party."
    :benighted(id) => "{day.parties[id].name} won't reach camp before midnight."
    :absent(id, absence) =>
      "{trek.carriers[id].name} {describe_absence(absence)}, so isn't with {party_name(day, id)}."
  }
}

pub fn describe_move(trek: Trek, day: Day, move: Move) -> Text {
  from = hook_name(trek, day.packing.spots[move.item].hook)
  to = match move.to {
    :hook(hook) => hook_name(trek, hook)
    :bag(bag) => "{trek.items[bag].name} ({hook_name(trek, day.packing.spots[bag].hook)})"
  }

  "{trek.items[move.item].name}: {from} → {to}"
}

pub fn describe_supply(trek: Trek, food: ItemId, supply: Supply) -> Text {
  rest = if supply.short_from is some(day) {
    "{kg(supply.planned - supply.packed)} short from day {day + 1}"
  } else {
    "{kg(supply.packed - supply.planned)} spare"
  }

  "{trek.items[food].name}: {kg(supply.packed)} packed, {kg(supply.planned)} planned, {rest}"
}
