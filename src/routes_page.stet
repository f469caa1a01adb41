// Where each party goes today, and when it gets there.
import extra/term_ui as ui
import ./app { App }
import ./day { Day, PartyId }
import ./styles { muted, strong, warning }
import ./units { short }
import ./wording { describe_start, describe_stay }

// A party's own row is followed by its starting place, and then by each of its stops.
type Part = heading | start | stop(Size)
data Row { party: PartyId, part: Part }

fn rows_of(day: Day) -> List<Row> {
  var rows = List<Row>()
  for party, details in day.parties {
    rows.append([Row { party, part: :heading }, Row { party, part: :start }])
    for index in 0..details.route.stops.size { rows.push(Row { party, part: :stop(index) }) }
  }

  rows
}

pub fn show(edit app: App) {
  rows = rows_of(app.today())
  app.selected = ui.list("routes", rows.size, app.selected, index => show_row(app, rows[index]))
  strays = members(app, none)
  if not strays.is_empty() { ui.label("In no party: {strays}", style: warning) }

  // Every day has a party, so there's always a row.
  Row { party, part } = rows[app.selected]
  if ui.is_pressed(:char('a'), help: "add stop") {
    if part is :heading { app.selected += 1 }
    app.open_form(:new_stop(party, if part is :stop(index) { index + 1 } else { 0 }))
  }

  if ui.is_pressed(:char('c'), help: "new party") { app.open_form(:new_party(party)) }
  if ui.is_pressed(:char('e'), help: "edit") or ui.is_pressed(:enter) {
    app.open_form(if part is :stop(index) { :stop(party, index) } else { :party(party) })
  }

  if ui.is_pressed(:char('x')) { remove(edit app, party, part) }
}

fn remove(edit app: App, id: PartyId, part: Part) {
  (day, party) = (app.day, copy app.today().parties[id])
  match part {
    :heading => app.remove("{party.name} from today", (edit trek) => trek.remove_party(day, id))
    :start => app.say("A route has to start somewhere.")
    :stop(index) => app.remove("the stop at {party.route.stops[index].place}", (edit trek) => {
      trek.change_route(day, id, (edit route) => _ = route.stops.remove(index))
    })
  }
}

fn members(app: App, party: PartyId?) -> Text {
  app.trek().carriers
    .filter_map((id, carrier) => if app.today().party_of.get(id) == party {
      carrier.name
    } else {
      none
    })
    .join(", ")
}

fn show_row(app: App, row: Row) {
  party = app.today().parties[row.party]
  route = party.route
  match row.part {
    :heading => ui.row(gap: 1, () => {
      ui.label(party.name, style: strong)
      names = members(app, row.party)
      ui.label("({if names.is_empty() { "nobody" } else { names }})", width: :fill)
    })
    :start => show_place(describe_start(route), route.from, "")
    :stop(index) => {
      stop = route.stops[index]
      leg = "{short(stop.meters)} km at {short(stop.speed else route.speed)} km/h"
      show_place(describe_stay(route, index), stop.place, leg)
    }
  }
}

fn show_place(time: Str, place: Str, leg: Str) {
  ui.row(gap: 1, () => {
    ui.label("  {time.pad_end(12)} {place}", width: :percent(55))
    ui.label(leg, style: muted, width: :fill)
  })
}
