import ./camps { camps }
import ./form { Invalid }
import ./sample { carrier_named, mules, salkantay }
import ./variations { Change, pick, varied }

fn edit_purposes(trek: Trek, day: Day) -> List<Purpose> {
  var purposes: List<Purpose> = [:titles]
  for id, _ in trek.items { purposes.push(:item(id)) }
  for id, _ in trek.carriers { purposes.push(:carrier(id)) }
  for index in 0..day.needs.size { purposes.push(:need(index)) }
  for id, party in day.parties {
    purposes.push(:party(id))
    for index in 0..party.route.stops.size { purposes.push(:stop(id, index)) }
  }

  purposes
}

test "on any trek, saving any form as it opened changes nothing" (changes: List<Change>, day: u8) {
  trek = varied(changes)
  today = day % trek.days.size
  for purpose in edit_purposes(trek, trek.days[today]) {
    var saved = copy trek
    _ = apply(edit saved, today, purpose, form_for(trek, trek.days[today], purpose))
    expect saved == trek
  }
}

// Opens a form, types into the fields with those labels, and saves it.
fn submit(edit trek: Trek, today: Size, purpose: Purpose, entries: [(Str, Str)]) {
  var form = form_for(trek, trek.days[today], purpose)
  for (label, typed) in entries {
    edit field = form.fields.first_where(field => field.label == label) else panic("no {label}")
    if field.choices.is_empty() {
      field.typed = typed
    } else {
      field.chosen = field.choices.find(typed) else panic("{label} has no such choice")
    }
  }

  _ = apply(edit trek, today, purpose, form)
}

// The sample's second day, after typing into one field of a form.
fn after_typing(purpose: Purpose, label: Str, typed: Str) -> Trek {
  var trek = salkantay()
  submit(edit trek, 1, purpose, [(label, typed)])
  trek
}

test "the limit and the tolerance are the ones that were typed" {
  canela = carrier_named(salkantay(), "Canela")
  expect after_typing(:carrier(canela), "Limit", "35.001").carriers[canela].limit == 35_001
  expect after_typing(:carrier(canela), "Tolerance", "750 g").carriers[canela].kind == :animal(750)
}

test "a carrier leaves their party for that day only" {
  canela = carrier_named(salkantay(), "Canela")
  trek = after_typing(:carrier(canela), "Party", "none")
  expect trek.days.map(day => day.party_of.has(canela)) == [true, false, true]
}

test "a field that can't be read is named" {
  (purpose, label) = each(
    (Purpose.party(mules), "Name"),
    (Purpose.party(mules), "Start"),
    (Purpose.party(mules), "Speed"),
    (Purpose.stop(mules, 0), "Pause"),
  )
  expect after_typing(purpose, label, "-1\t1") fails Invalid { label: found, .. } and found == label
}

const party_names: List<Text> = ["Porters", "porters", "PORTERS", "Walkers", "Crew"]

type PartyEdit = add | rename | remove

// Each u8 chooses one of whatever there is.
data Regrouping { kind: PartyEdit, day: u8, party: u8, name: u8 }

// Four days, whose parties have been added, renamed and removed one day at a time.
fn regrouped(steps: [Regrouping]) -> Trek {
  var trek = camps(4)
  for step in steps {
    today = step.day % 4
    (party, name) =
      (pick(trek.days[today].parties.keys(), step.party), pick(party_names, step.name))
    match step.kind {
      :add => submit(edit trek, today, :new_party(party), [("Name", name)])
      :rename => submit(edit trek, today, :party(party), [("Name", name)])
      :remove => if trek.days[today].parties.size > 1 { trek.remove_party(today, party) }
    }
  }

  trek
}

// The party itself, and then those with its name.
fn stand_ins(day: Day, id: PartyId, name: Str) -> List<PartyId> {
  ids = day.parties.keys()
  ids.filter(other => other == id)
    + ids.filter(other => day.parties[other].name.lower_ascii() == name.lower_ascii())
}

test "however parties were entered, a new carrier is in theirs on each day that has it" (
  steps: List<Regrouping>,
  day_choice: u8,
  party_choice: u8,
) {
  (was, today) = (regrouped(steps), day_choice % 4)
  name = was.days[today].parties[pick(was.days[today].parties.keys(), party_choice)].name
  id = was.days[today].parties.keys().first_where(id => was.days[today].parties[id].name == name)
    else panic("it was picked")

  var trek = copy was
  submit(edit trek, today, :new_carrier, [("Name", "Pedro"), ("Limit", "20"), ("Party", name)])
  pedro = carrier_named(trek, "Pedro")
  for index, day in trek.days {
    expect day.party_of.get(pedro) == stand_ins(was.days[index], id, name).first()
  }

  trek.remove_carrier(pedro)
  expect trek == was
}

test "however parties were entered, a moved camp moves just its own party's next start" (
  steps: List<Regrouping>,
  day_choice: u8,
  party_choice: u8,
) {
  (was, today) = (regrouped(steps), day_choice % 3)
  id = pick(was.days[today].parties.keys(), party_choice)
  var trek = copy was
  submit(edit trek, today, :stop(id, 0), [("Place", "Lodge")])

  own = stand_ins(was.days[today + 1], id, was.days[today].parties[id].name).first()
  for other, party in trek.days[today + 1].parties {
    expect party.route.from == if other == own { "Lodge" } else { "Camp {today + 1}" }
  }

  expect trek.days[today + 2..] == was.days[today + 2..]
}
