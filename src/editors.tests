import ./form { Invalid }
import ./sample { carrier_named, mules, salkantay }
import ./variations { Change, varied }

fn edit_purposes(trek: Trek, day: Day) -> List<Purpose> {
  var purposes: List<Purpose> = [:titles]
  for id, _ in trek.items { purposes.push(:item(id)) }
  for id, _ in trek.carriers { purposes.push(:carrier(id)) }
  for index in 0..day.needs.size { purposes.push(:need(index)) }
  for id, party in day.parties {
    purposes.push(:party(id))
    for index in 0..party.route.stops.size { purposes.push(:stop(id, index)) }
  }

  purposes
}

test "on any trek, saving any form as it opened changes nothing" (changes: List<Change>, day: u8) {
  trek = varied(changes)
  today = day % trek.days.size
  for purpose in edit_purposes(trek, trek.days[today]) {
    var saved = copy trek
    _ = apply(edit saved, today, purpose, form_for(trek, trek.days[today], purpose))
    expect saved == trek
  }
}

// The sample's second day, after typing into one field of a form.
fn after_typing(purpose: Purpose, label: Str, typed: Str) -> Trek {
  var trek = salkantay()
  var form = form_for(trek, trek.days[1], purpose)
  for edit field in form.fields {
    if field.label != label { continue }
    if field.choices.is_empty() {
      field.typed = typed
    } else {
      field.chosen = field.choices.find(typed) else panic("{label} has no such choice")
    }
  }

  _ = apply(edit trek, 1, purpose, form)
  trek
}

test "the limit and the tolerance are the ones that were typed" {
  canela = carrier_named(salkantay(), "Canela")
  expect after_typing(:carrier(canela), "Limit", "35.001").carriers[canela].limit == 35_001
  expect after_typing(:carrier(canela), "Tolerance", "750 g").carriers[canela].kind == :animal(750)
}

test "a carrier leaves their party for that day only" {
  canela = carrier_named(salkantay(), "Canela")
  trek = after_typing(:carrier(canela), "Party", "none")
  expect trek.days.map(day => day.party_of.has(canela)) == [true, false, true]
}

test "a field that can't be read is named" {
  (purpose, label) = each(
    (Purpose.party(mules), "Name"),
    (Purpose.party(mules), "Start"),
    (Purpose.party(mules), "Speed"),
    (Purpose.stop(mules, 0), "Pause"),
  )
  expect after_typing(purpose, label, "-1\t1") fails Invalid { label: found, .. } and found == label
}
