// For each thing that can be entered or edited, its form, and what that does to the trek.
import unicode
import ./day { Day, Eater, Need, Party, PartyId, When }
import ./form { Condition, Field, Form }
import ./outline { Subject }
import ./packing { CarrierId, Holder, ItemId }
import ./route { Route, Stop, Waypoint }
import ./trek { Carrier, CarrierKind, Item, ItemKind, Trek }
import ./units { Name, clock, short }

pub type Purpose =
  | new_item(Holder)
  | item(ItemId)
  | new_carrier
  | copy_of(CarrierId)
  | carrier(CarrierId)
  | new_party(like: PartyId)
  | party(PartyId)
  | new_stop(party: PartyId, index: Size)
  | stop(party: PartyId, index: Size)
  | new_need(ItemId)
  | need(index: Size)
  | new_day
  | titles

pub fn form_for(trek: Trek, day: Day, purpose: Purpose) -> Form {
  match purpose {
    :new_item(_) => item_form("Add a thing, a bag or food", none)
    :item(id) => item_form("Edit {trek.items[id].name}", trek.items[id])
    :new_carrier => carrier_form("Add an animal or a person", none, day, day.parties.keys().first())
    :copy_of(id) => Form {
      title: "Add a newcomer like {trek.carriers[id].name}",
      fields: [Field { label: "Name" }],
    }
    :carrier(id) =>
      carrier_form("Edit {trek.carriers[id].name}", trek.carriers[id], day, day.party_of.get(id))
    :new_party(like) =>
      party_form("Add a party, with a copy of this route", "", day.parties[like].route)
    :party(id) =>
      party_form("Edit the party, for today", day.parties[id].name, day.parties[id].route)
    :new_stop(party, _) => stop_form("Add a stop for {day.parties[party].name}", none)
    :stop(party, index) => stop_form("Edit the stop", day.parties[party].route.stops[index])
    :new_need(item) => need_form(trek, day, item, none)
    :need(index) => need_form(trek, day, day.needs[index].item, day.needs[index])
    :new_day => Form {
      title: "Add a day after this one",
      fields: [Field { label: "Day", hint: "its title" }],
    }
    :titles => Form {
      title: "Titles",
      fields: [
        Field { label: "Day", typed: day.title },
        Field { label: "Trek", typed: trek.title },
      ],
    }
  }
}

// Fails if a field is invalid. Returns what was added to the outline, if anything was.
pub fn apply(edit trek: Trek, today: Size, purpose: Purpose, form: Form) -> Subject? {
  match purpose {
    :new_item(holder) => return :item(trek.add_item(read_item(form), holder))
    :item(id) => trek.items[id] = read_item(form)
    :new_carrier => {
      party = read_party_choice(trek.days[today], form)
      return :carrier(trek.add_carrier(read_carrier(form), party, today))
    }
    :copy_of(id) => return :carrier(trek.copy_carrier(today, id, form.name("Name")))
    :carrier(id) => {
      trek.carriers[id] = read_carrier(form)
      edit day = trek.days[today]
      if read_party_choice(day, form) is some(party) {
        day.party_of[id] = party
      } else {
        day.party_of.swap_remove(id)
      }
    }
    :new_party(like) => {
      name = form.name("Name")
      route = read_start(edit trek, today, like, form)
      trek.add_party(today, Party { name, route })
    }
    :party(id) => {
      trek.days[today].parties[id].name = form.name("Name")
      edited = read_start(edit trek, today, id, form)
      trek.change_route(today, id, (edit route) => route = edited)
    }
    :new_stop(party, index) => {
      stop = read_stop(trek.spelling_of(form.name("Place")), form)
      trek.change_route(today, party, (edit route) => route.stops.insert(index, stop))
    }
    :stop(party, index) => {
      was = copy trek.days[today].parties[party].route.stops[index].place
      stop = read_stop(retyped_place(edit trek, was, form.name("Place")), form)
      trek.change_route(today, party, (edit route) => route.stops[index] = stop)
    }
    :new_need(item) => {
      need = read_need(trek, item, form)
      trek.days[today].needs.push(need)
    }
    :need(index) =>
      trek.days[today].needs[index] = read_need(trek, trek.days[today].needs[index].item, form)
    :new_day => trek.add_day_after(today, form.name("Day"))
    :titles => (trek.days[today].title, trek.title) = (form.name("Day"), form.name("Trek"))
  }

  none
}

fn item_form(title: Str, item: Item?) -> Form {
  fields: List<Field> = [
    Field { label: "Name", typed: item?.name else "" },
    Field { label: "Weight", typed: shortened(item?.grams), hint: "kg; bags empty, food uneaten" },
    Field {
      label: "Kind",
      choices: ItemKind.all.map(kind => kind.name),
      chosen: Int(item?.kind else ItemKind.gear),
    },
  ]
  Form { title, fields }
}

fn read_item(form: Form) -> Item {
  Item {
    name: form.name("Name"),
    grams: form.weight("Weight"),
    kind: ItemKind.all[form.chosen("Kind")],
  }
}

const animal_choice = 0
const usual_tolerance = 2000

fn carrier_form(title: Str, carrier: Carrier?, day: Day, party: PartyId?) -> Form {
  kind = carrier?.kind else CarrierKind.animal(usual_tolerance)
  tolerance = if kind is :animal(grams) { grams } else { usual_tolerance }
  fields: List<Field> = [
    Field { label: "Name", typed: carrier?.name else "" },
    Field { label: "Limit", typed: shortened(carrier?.limit), hint: "kg" },
    Field {
      label: "Kind",
      choices: ["animal", "person"],
      chosen: if kind is :person { 1 } else { 0 },
    },
    Field {
      label: "Party",
      choices: day.parties.map((_, each) => each.name) + ["none"],
      chosen: day.parties.keys().find_where(id => id == party) else day.parties.size,
      hint: if carrier is none { "on every day" } else { "today only" },
    },
    Field {
      label: "Tolerance",
      typed: short(tolerance),
      hint: "kg between the two sides",
      only_if: [Condition { label: "Kind", chosen: [animal_choice] }],
    },
  ]
  Form { title, fields }
}

fn read_carrier(form: Form) -> Carrier {
  Carrier {
    name: form.name("Name"),
    limit: form.weight("Limit"),
    kind: if form.chosen("Kind") == animal_choice {
      :animal(form.weight("Tolerance"))
    } else {
      :person
    },
  }
}

fn read_party_choice(day: Day, form: Form) -> PartyId? {
  day.parties.keys().get(form.chosen("Party"))
}

fn party_form(title: Str, name: Str, route: Route) -> Form {
  fields: List<Field> = [
    Field { label: "Name", typed: name },
    Field { label: "From", typed: route.from },
    Field { label: "Start", typed: clock(route.start) },
    Field { label: "Speed", typed: short(route.speed), hint: "km/h" },
  ]
  Form { title, fields }
}

// Returns the party's route, with the start that's in the form.
fn read_start(edit trek: Trek, today: Size, id: PartyId, form: Form) -> Route {
  was = copy trek.days[today].parties[id].route.from
  from = retyped_place(edit trek, was, form.name("From"))
  stops = trek.days[today].parties[id].route.stops
  Route { from, start: form.clock("Start"), speed: form.speed("Speed"), stops }
}

fn stop_form(title: Str, stop: Stop?) -> Form {
  fields: List<Field> = [
    Field { label: "Place", typed: stop?.place else "" },
    Field { label: "Distance", typed: shortened(stop?.meters), hint: "km from the place before" },
    Field {
      label: "Pause",
      typed: if stop is some(known) { "{known.pause}" } else { "" },
      hint: "minutes",
    },
    Field { label: "Speed", typed: shortened(stop?.speed), hint: "km/h, or blank for the usual" },
  ]
  Form { title, fields }
}

fn read_stop(place: Name, form: Form) -> Stop {
  Stop {
    place,
    meters: form.distance("Distance"),
    pause: if form.is_blank("Pause") { 0 } else { form.pause("Pause") },
    speed: if form.is_blank("Speed") { none } else { form.speed("Speed") },
  }
}

// Changing only a place's capitals corrects its spelling all through the trek.
fn retyped_place(edit trek: Trek, was: Name, typed: Name) -> Name {
  if unicode.name_key(was) != unicode.name_key(typed) { return trek.spelling_of(typed) }
  trek.respell(was, typed)
  typed
}

table Timing | title: Str {
  on_arrival | "when someone gets to a place"
  all_day    | "with someone all day"
  at_time    | "at a place and a time"
}

table Amount | title: Str   | per: Eater? {
  in_all     | "in all"     | none
  per_person | "per person" | some(:person)
  per_animal | "per animal" | some(:animal)
}

fn only_for(timings: [Timing]) -> Condition {
  Condition { label: "When", chosen: timings.map(timing => Size(Int(timing))) }
}

// The trek has to have a carrier to choose.
fn need_form(trek: Trek, day: Day, item: ItemId, need: Need?) -> Form {
  (timing, time) = match need?.when {
    none | some(:on_arrival(_, _) | :on_route(_, _, none)) => (Timing.on_arrival, "")
    some(:all_day(_)) => (Timing.all_day, "")
    some(:at_time(_, minute) | :on_route(_, _, some(minute))) => (Timing.at_time, clock(minute))
  }

  // A need may be for a place that no route goes to any longer.
  place = need?.when.named_place()
  var places = day.places()
  if place is some(at) { places.push_unique(at) }

  // The waypoints come after the named places.
  waypoints = Waypoint.all.map(waypoint => Size(places.size + Int(waypoint)))
  chosen_place = if need?.when is some(:on_route(waypoint, _, _)) {
    waypoints[Int(waypoint)]
  } else {
    places.find_where(name => name == place) else 0
  }

  who = if need is some(known) { known.when.who() } else { likely_user(trek, day, item) }
  var fields: List<Field> = [
    Field { label: "When", choices: Timing.all.map(each => each.title), chosen: Int(timing) },
    Field {
      label: "Who",
      choices: trek.carriers.map((_, carrier) => carrier.name),
      chosen: trek.carriers.keys().find_where(id => id == who) else 0,
      only_if: [only_for([:on_arrival, :all_day]), Condition { label: "Place", chosen: waypoints }],
    },
    Field {
      label: "Place",
      choices: places.map(name => name) + Waypoint.all.map(waypoint => waypoint.title),
      chosen: chosen_place,
      only_if: [only_for([:on_arrival, :at_time])],
    },
    Field { label: "Time", typed: time, only_if: [only_for([:at_time])] },
  ]

  if trek.items[item].kind is :food {
    fields.push(Field { label: "Eaten", typed: shortened(need?.eaten), hint: "kg" })
    fields.push(Field {
      label: "Amount",
      choices: Amount.all.map(amount => amount.title),
      chosen: Amount.all.find_where(amount => amount.per == need?.per) else panic("each has a row"),
    })
  }

  Form { title: "When is {trek.items[item].name} needed today?", fields }
}

// The person who carries the thing, or else the first person on the trek.
fn likely_user(trek: Trek, day: Day, item: ItemId) -> CarrierId? {
  people = trek.carriers.keys().filter(id => trek.carriers[id].kind is :person)
  people.first_where(id => id == day.carrier_of(item)) else people.first()
}

// This goes by the choice's position, since a place may itself be named "lunch stop".
fn read_waypoint(form: Form) -> Waypoint? {
  named_places = form.choices("Place").size - Waypoint.all.size
  Waypoint.all.get(form.chosen("Place") - named_places)
}

fn read_need(trek: Trek, item: ItemId, form: Form) -> Need {
  who = trek.carriers.key_at(form.chosen("Who"))
  when: When = match (Timing.all[form.chosen("When")], read_waypoint(form)) {
    (:on_arrival, none) => :on_arrival(form.choice("Place"), who)
    (:on_arrival, some(waypoint)) => :on_route(waypoint, who, none)
    (:all_day, _) => :all_day(who)
    (:at_time, none) => :at_time(form.choice("Place"), form.clock("Time"))
    (:at_time, some(waypoint)) => :on_route(waypoint, who, form.clock("Time"))
  }

  if trek.items[item].kind is not :food { return Need { item, when } }
  Need { item, when, eaten: form.weight("Eaten"), per: Amount.all[form.chosen("Amount")].per }
}

fn shortened(thousandths: Int?) -> Text {
  if thousandths is some(number) { short(number) } else { "" }
}
