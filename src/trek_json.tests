import ./card { card }
import ./saved_treks { Retouches, approved_sample, before_rations, first_release, retouched }
import ./variations { Change, varied }

test "a trek reads back as it was, in the same order" (changes: List<Change>) {
  var plan = Plan.new(varied(changes))
  plan.approve(0) catch _ {}
  again = from_json(to_json(plan).text).plan
  expect again.trek == plan.trek and again.approved == plan.approved
  expect card(again, 0) == card(plan, 0)
}

test "what's written has the stamp that's read from it" (changes: List<Change>) {
  var plan = Plan.new(varied(changes))
  plan.approve(0) catch _ {}
  written = to_json(plan)
  expect stamp_of(written.text) == written.stamp
}

test "no sound trek is refused for want of a stamp" (changes: Retouches) {
  text = retouched(changes)
  saved = json.decode_saved<Saved>(text) catch _ { return }
  expect stamp_of(text) == Stamp { checksum: saved.checksum }
}

test "editing the file can't approve an overload" {
  edited = to_json(approved_sample()).text.replace(`"limit": 6000`, `"limit": 4000`)
  expect from_json(edited).plan.approved == [false, false, false]
  expect from_json(to_json(approved_sample()).text).plan.approved == [false, true, false]
}

test "any edit of the trek by hand withdraws its approvals" {
  edited = to_json(approved_sample()).text.replace(`"grams": 1400`, `"grams": 1401`)
  expect from_json(edited).plan.approved == [false, false, false]
}

test "a changed list of approvals doesn't approve another day" {
  text = json.encode(json.decode_saved<Saved>(to_json(approved_sample()).text))
  expect from_json(text).plan.approved == [false, true, false]
  edited = text.replace(`"approved_days":[2]`, each(`"approved_days":[3]`, `"approved_days":[1,2]`))
  expect edited != text and from_json(edited).plan.approved == [false, false, false]
}

test "a file from the first release keeps its approvals" {
  plan = from_json(first_release).plan
  expect plan.approved == [false, true]
    and from_json(to_json(plan).text).plan.approved == [false, true]
  expect from_json(first_release.replace("900", "901")).plan.approved == [false, false]
}

// The checksum is of the trek as this release writes it, so a new field mustn't show in an old one.
test "a file with each older kind of need keeps its approvals and its answers" {
  plan = from_json(before_rations).plan
  expect plan.approved == [true, false] and to_json(plan).text == before_rations
  expect plan.mornings[1].at_dawn.values() == [650]
  expect card(plan, 0).lines().last_items(3) == [
    "  Rice, 0.3 kg, at Lake at 19:00",
    "  Rice at Lake for Ana (10:00)",
    "  Rice, 0.05 kg, with Ana all day",
  ]
}

test "a file with any number changed is refused, or can be carded" (place: u16, number: Int) {
  var lines = to_json(approved_sample()).text.lines().map(line => "{line}")
  with_numbers = List
    .filled_by(lines.size, index => index)
    .filter(index => lines[index].bytes.any(byte => byte.is_digit()))
  edit line = lines[with_numbers[place % with_numbers.size]]
  first = line.bytes.find_where(byte => byte.is_digit()) else panic("it has a digit")
  last = line.bytes.find_last_where(byte => byte.is_digit()) else panic("it has a digit")
  line = "{line[..first]}{number}{line[last + 1..]}"

  Opened { plan, .. } = from_json(lines.join("\n")) catch Damaged(_) { return }
  for day in 0..plan.trek.days.size { expect card(plan, day).contains("loading card") }
  expect not plan.approved.has(true) or to_json(plan) == to_json(approved_sample())
}

test "a damaged file is refused" {
  (right, wrong) = each(
    (`"grams": 900`, `"grams": -900`),
    (`"speed": 4000`, `"speed": 0`),
    (`"kind": "bag"`, `"kind": "gear"`),
    (`"name": "Pots"`, `"name": "\u001b[2J"`),
    (`"title"`, `"colour": 1, "title"`),
    (`"bags": []`, `"bags": [1]`),
    (`"item": 4`, `"item": 400`),
  )
  text = to_json(approved_sample()).text
  expect text.contains(right)
  expect from_json(text.replace(right, wrong)) fails Damaged { .. }
}
