// How much of each food is packed and planned, for the whole trek.
import extra/term_ui as ui
import ./app { App }
import ./packing { ItemId }
import ./styles { accent, plain, warning }
import ./supplies { foods_of, stocked, supply_of }
import ./units { kg }
import ./wording { describe_supply }

pub fn show(edit app: App) {
  foods = foods_of(app.trek())
  if foods.is_empty() {
    ui.text("There's no food yet. On the Loads page, press a to add some.", style: accent)
    return ui.spacer()
  }

  app.selected = ui.list("food", foods.size, app.selected, index => show_food(app, foods[index]))
  if ui.is_pressed(:char('b'), help: "buy what's planned") { buy(edit app, foods[app.selected]) }
}

fn buy(edit app: App, food: ItemId) {
  name = copy app.trek().items[food].name
  trek = stocked(app.plan.value, food) catch refusal {
    return app.say(match refusal {
      :nothing_planned => "Nothing is planned for {name}, so its weight stays as it is."
      :too_heavy => "That can't be done: {name} would weigh over a million kilograms."
    })
  }

  app.try_change(trek, "{name} now weighs {kg(trek.items[food].grams)}.")
}

fn show_food(app: App, food: ItemId) {
  supply = supply_of(app.plan.value, food)
  style = if supply.short_from is none { plain } else { warning }
  ui.text(describe_supply(app.trek(), food, supply), style: style)
}
