// For each thing that can be entered or edited, its form, and what that does to the trek.
import ./day { Day, PartyId }
import ./form { Field, Form }
import ./outline { Subject }
import ./packing { CarrierId, Holder, ItemId }
import ./trek { Carrier, CarrierKind, Item, ItemKind, Trek }
import ./units { short }

pub type Purpose = new_item(Holder) | item(ItemId) | new_carrier | carrier(CarrierId)

pub fn form_for(trek: Trek, day: Day, purpose: Purpose) -> Form {
  match purpose {
    :new_item(_) => item_form("Add a thing, a bag or food", none)
    :item(id) => item_form("Edit {trek.items[id].name}", trek.items[id])
    :new_carrier => carrier_form("Add an animal or a person", none, day, day.parties.keys().first())
    :carrier(id) =>
      carrier_form("Edit {trek.carriers[id].name}", trek.carriers[id], day, day.party_of.get(id))
  }
}

// Fails if a field is invalid. Returns what was added to the outline, if anything was.
pub fn apply(edit trek: Trek, today: Size, purpose: Purpose, form: Form) -> Subject? {
  match purpose {
    :new_item(holder) => return :item(trek.add_item(read_item(form), holder))
    :item(id) => trek.items[id] = read_item(form)
    :new_carrier => {
      party = read_party_choice(trek.days[today], form)
      return :carrier(trek.add_carrier(read_carrier(form), party))
    }
    :carrier(id) => {
      trek.carriers[id] = read_carrier(form)
      edit day = trek.days[today]
      if read_party_choice(day, form) is some(party) {
        day.party_of[id] = party
      } else {
        day.party_of.swap_remove(id)
      }
    }
  }

  none
}

fn item_form(title: Str, item: Item?) -> Form {
  fields: List<Field> = [
    Field { label: "Name", typed: item?.name else "" },
    Field {
      label: "Weight",
      typed: shortened(item?.grams),
      hint: "kg; a bag empty, food before any meal",
    },
    Field {
      label: "Kind",
      choices: ItemKind.all.map(kind => kind.name),
      chosen: Int(item?.kind else ItemKind.gear),
    },
  ]
  Form { title, fields }
}

fn read_item(form: Form) -> Item {
  Item {
    name: form.name("Name"),
    grams: form.weight("Weight"),
    kind: ItemKind.all[form.chosen("Kind")],
  }
}

const animal_choice = 0
const usual_tolerance = 2000

fn carrier_form(title: Str, carrier: Carrier?, day: Day, party: PartyId?) -> Form {
  kind = carrier?.kind else CarrierKind.animal(usual_tolerance)
  tolerance = if kind is :animal(grams) { grams } else { usual_tolerance }
  fields: List<Field> = [
    Field { label: "Name", typed: carrier?.name else "" },
    Field { label: "Limit", typed: shortened(carrier?.limit), hint: "kg" },
    Field {
      label: "Kind",
      choices: ["animal", "person"],
      chosen: if kind is :person { 1 } else { 0 },
    },
    Field {
      label: "Party",
      choices: day.parties.map((_, each) => each.name) + ["none"],
      chosen: day.parties.keys().find_where(id => id == party) else day.parties.size,
      hint: if carrier is none { "on every day" } else { "today only" },
    },
    Field {
      label: "Tolerance",
      typed: short(tolerance),
      hint: "kg that the sides may differ by",
      only_if: ("Kind", [animal_choice]),
    },
  ]
  Form { title, fields }
}

fn read_carrier(form: Form) -> Carrier {
  Carrier {
    name: form.name("Name"),
    limit: form.weight("Limit"),
    kind: if form.chosen("Kind") == animal_choice {
      :animal(form.weight("Tolerance"))
    } else {
      :person
    },
  }
}

fn read_party_choice(day: Day, form: Form) -> PartyId? {
  day.parties.keys().get(form.chosen("Party"))
}

fn shortened(thousandths: Int?) -> Text {
  if thousandths is some(number) { short(number) } else { "" }
}
