// The outline of who carries what.
import extra/term_ui as ui
import extra/tui { Run }
import ./app { App }
import ./outline { Row, title_of }
import ./packing { CarrierId, ItemId }
import ./problems { worst_balance }
import ./styles { accent, danger, good, muted, plain, strong, warning }
import ./units { kg, three_places }
import ./wording { party_name }

const gauge_cells = 10

pub fn show(edit app: App) {
  if app.trek().carriers.is_empty() {
    ui.text("Press c to add an animal or a person.", style: accent)
  }

  rows = app.rows()
  app.selected = ui.list("loads", rows.size, app.selected, index => show_row(app, rows[index]))

  if ui.is_pressed(:char(' ')) { app.toggle_fold() }
  if app.held is not none {
    if ui.is_pressed(:enter, help: "put here today") { app.put_down(later_too: false) }
    if ui.is_pressed(:char('l'), help: "and on later days") { app.put_down(later_too: true) }
    if ui.is_pressed(:escape, help: "cancel") { app.held = none }
    return
  }

  if ui.is_pressed(:char('a'), help: "add") { add_thing(edit app) }
  if ui.is_pressed(:char('c')) { app.open_form(:new_carrier) }
  if ui.is_pressed(:char('C')) { copy_selected(edit app) }
  if ui.is_pressed(:char('e'), help: "edit") or ui.is_pressed(:enter) { edit_selected(edit app) }
  if ui.is_pressed(:char('m'), help: "move") { app.pick_up() }
  if ui.is_pressed(:char('n'), help: "need") { add_need(edit app) }
  if ui.is_pressed(:char('x')) { remove_selected(edit app) }
}

fn add_thing(edit app: App) {
  holder = app.selected_holder() else return app.say("Choose a side, or the top.")
  app.open_form(:new_item(holder))
}

fn add_need(edit app: App) {
  :item(id) = app.subject() else return app.say("Choose the thing that's needed.")
  app.open_need_form(:new_need(id))
}

fn copy_selected(edit app: App) {
  :carrier(id) = app.subject() else return app.say("Choose an animal or a person to copy.")
  app.open_form(:copy_of(id))
}

fn edit_selected(edit app: App) {
  match app.subject() {
    :item(id) => app.open_form(:item(id))
    :carrier(id) | :hook(:on(id, _)) => app.open_form(:carrier(id))
    :hook(:left_behind) => app.say("Choose a thing or a carrier to edit.")
  }
}

fn remove_selected(edit app: App) {
  subject = app.subject()
  what = "{title_of(app.trek(), subject)} from every day"
  match subject {
    :item(id) => app.remove(what, (edit trek) => trek.remove_item(id))
    :carrier(id) => {
      meals = app.trek().meals_lost_with(id)
      also = if meals == 0 { "" } else { ", and {meals.with_noun("meal")}" }
      app.remove(what + also, (edit trek) => trek.remove_carrier(id))
    }
    :hook(_) => app.say("Choose a thing or a carrier to remove.")
  }
}

fn show_row(app: App, row: Row) {
  is_leaf = row.subject is :item(id) and app.trek().items[id].kind is not :bag
  marker = if is_leaf { " " } else if app.folded.has(row.subject) { "▸" } else { "▾" }
  style = if row.depth == 0 { strong } else if row.subject is :hook(_) { accent } else { plain }
  remarks = match row.subject {
    :carrier(id) => carrier_remarks(app, id, row.grams)
    :hook(:on(id, side)) if side is not :top => side_remarks(app, id, side is :left)
    :hook(_) => []
    :item(id) => item_remarks(app, id)
  }

  ui.row(gap: 1, () => {
    title = "{"  ".repeat(row.depth)}{marker} {title_of(app.trek(), row.subject)}"
    ui.label(title, style: style, width: :percent(40))
    ui.label("{three_places(row.grams)} kg", style: style, align: :right, width: :fixed(11))
    ui.styled_text(remarks, wraps: false, width: :fill)
  })
}

fn carrier_remarks(app: App, id: CarrierId, load: Int) -> List<Run> {
  limit = app.trek().carriers[id].limit
  if load > limit {
    return [Run { text: " {kg(load - limit)} OVER {kg(limit)}", style: danger }]
  }

  filled = if load == 0 { 0 } else { load * gauge_cells / limit }
  [
    Run { text: " " + "█".repeat(filled), style: good },
    Run { text: "░".repeat(gauge_cells - filled), style: muted },
    Run { text: " of {kg(limit)}, {party_name(app.today(), id)}" },
  ]
}

// Only the heavier side has a remark.
fn side_remarks(app: App, animal: CarrierId, is_left: Bool) -> List<Run> {
  balance = worst_balance(app.morning(), animal)
  if balance.difference() == 0 or is_left != (balance.left > balance.right) { return [] }

  is_too_much = app.todays_problems().any(problem => problem.trouble == :unbalanced(animal))
  is_later = balance.minute > app.morning().loading_time(animal)
  text = "{kg(balance.difference())} heavier{if is_later { " after a meal" } else { "" }}"
  [
    if is_too_much {
      Run { text: " ! {text}", style: warning }
    } else {
      Run { text: " {text}", style: muted }
    },
  ]
}

fn item_remarks(app: App, id: ItemId) -> List<Run> {
  if app.held == id { return [Run { text: " ◆ moving", style: accent }] }

  var remarks = List<Run>()
  if app.todays_problems().any(problem => problem.trouble is :missing(need) and need.item == id) {
    remarks.push(Run { text: " ! won't be there", style: warning })
  } else if app.today().needs.any(need => need.item == id) {
    remarks.push(Run { text: " ✓ needed", style: good })
  }

  item = app.trek().items[id]
  if item.kind is :food {
    remarks.push(Run { text: " ({kg(item.grams)} before meals)", style: muted })
  }

  if item.kind is :bag {
    remarks.push(Run { text: " ({kg(item.grams)} empty)", style: muted })
  }

  remarks
}
