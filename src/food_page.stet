// How much of each food is packed and planned, for the whole trek.
import extra/term_ui as ui
import ./app { App }
import ./packing { ItemId }
import ./styles { accent, plain, warning }
import ./supplies { foods_of, supply_of }
import ./wording { describe_supply }

pub fn show(edit app: App) {
  foods = foods_of(app.trek())
  if foods.is_empty() {
    ui.text("There's no food yet. On the Loads page, press a to add some.", style: accent)
    return ui.spacer()
  }

  app.selected = ui.list("food", foods.size, app.selected, index => show_food(app, foods[index]))
}

fn show_food(app: App, food: ItemId) {
  supply = supply_of(app.plan.value, food)
  style = if supply.short_from is none { plain } else { warning }
  ui.text(describe_supply(app.trek(), food, supply), style: style)
}
