// The loading card for one morning, and the list of food for the market, as plain text to print.
import unicode
import ./day { Day }
import ./outline { Row, outline, title_of }
import ./packing { CarrierId, Holder, ItemId }
import ./plan { Plan }
import ./problems { problems_of }
import ./route { Route }
import ./supplies { foods_of, supply_of }
import ./units { kg, three_places }
import ./wording {
  describe_need, describe_problem, describe_start, describe_stay, describe_supply, hook_name,
  party_name,
}

const name_columns = 36
const approved_mark = "APPROVED"

pub fn card(plan: Plan, index: Size) -> Text {
  (trek, morning) = (plan.trek, plan.mornings[index])
  var lines: List<Text> = [
    "{trek.title}: loading card for day {index + 1}, {morning.day.title}",
    if plan.approved[index] { approved_mark } else { "DRAFT. Don't load by this card." },
  ]

  warnings = problems_of(morning).map(problem => "! {describe_problem(trek, morning, problem)}")
  add_section(edit lines, "Warnings", warnings)

  for row in outline(trek, morning) {
    if row.depth == 0 { lines.push("") }
    lines.push(load_line(plan, index, row))
  }

  for _, party in morning.day.parties {
    add_section(edit lines, "Route for {party.name}", timetable(party.route))
  }

  needs = morning.day.needs.map(need => describe_need(trek, morning, need))
  add_section(edit lines, "Needed today", needs)
  lines.join("\n") + "\n"
}

pub fn food_card(plan: Plan) -> Text {
  foods_of(plan.trek).map(id => describe_supply(plan.trek, id, supply_of(plan, id)) + "\n").join("")
}

pub fn is_approved_card(text: Str) -> Bool { text.lines().get(1) == approved_mark }

fn add_section(edit lines: List<Text>, title: Str, entries: [Text]) {
  if entries.is_empty() { return }
  lines.append(["", title])
  for entry in entries { lines.push("  {entry}") }
}

fn load_line(plan: Plan, index: Size, row: Row) -> Text {
  (box, remark) = match row.subject {
    :carrier(id) => ("", carrier_remark(plan, index, id))
    :hook(_) => ("", "")
    :item(id) => ("[ ] ", move_remark(plan, index, id))
  }

  name = "  ".repeat(row.depth) + box + title_of(plan.trek, row.subject)
  "{unicode.pad_end(name, name_columns)} {three_places(row.grams).pad_start(8)} kg  {remark}".trim_end()
}

fn carrier_remark(plan: Plan, index: Size, id: CarrierId) -> Text {
  "limit {kg(plan.trek.carriers[id].limit)}, with {party_name(plan.trek.days[index], id)}"
}

// Points out what has to be repacked this morning. A thing that moves with its bag doesn't.
fn move_remark(plan: Plan, index: Size, id: ItemId) -> Text {
  if index == 0 { return "" }
  was = holder_on(plan.trek.days[index - 1], id)
  if was == holder_on(plan.trek.days[index], id) { return "" }
  match was {
    :bag(bag) => "<- from {plan.trek.items[bag].name}"
    :hook(:left_behind) => "<- new today"
    :hook(hook) => "<- from {hook_name(plan.trek, hook)}"
  }
}

fn holder_on(day: Day, id: ItemId) -> Holder { day.packing.spots[id].holder() }

fn timetable(route: Route) -> List<Text> {
  var lines: List<Text> = ["{describe_start(route).pad_end(12)} {route.from}"]
  for index, stop in route.stops {
    lines.push("{describe_stay(route, index).pad_end(12)} {stop.place}")
  }

  lines
}
