// What has to be where today, and whether it will be.
import extra/term_ui as ui
import extra/tui { Run }
import ./app { App }
import ./day { Need }
import ./styles { accent, good, muted, warning }
import ./wording { describe_need, why_missing }

pub fn show(edit app: App) {
  needs = copy app.today().needs
  if needs.is_empty() {
    ui.text("Nothing is needed today. On the Loads page, go to a thing and press n.", style: accent)
    return ui.spacer()
  }

  app.selected = ui.list("needs", needs.size, app.selected, index => show_need(app, needs[index]))

  (day, index) = (app.day, app.selected)
  if ui.is_pressed(:char('a')) {
    app.say("To add a need, go to the thing on the Loads page and press n.")
  }

  if ui.is_pressed(:char('e'), help: "edit") or ui.is_pressed(:enter) {
    app.open_need_form(:need(index))
  }

  if ui.is_pressed(:char('l'), help: "later days too") {
    repeat_on_later_days(edit app, needs[index])
  }

  if ui.is_pressed(:char('x'), help: "remove") {
    app.remove("the need", (edit trek) => _ = trek.days[day].needs.remove(index))
  }
}

fn repeat_on_later_days(edit app: App, need: Need) {
  var trek = copy app.trek()
  trek.repeat_need(app.day, need)
  app.try_change(trek, "It's needed on every later day too.")
}

fn show_need(app: App, need: Need) {
  (trek, day) = (app.trek(), app.today())
  text = describe_need(trek, app.morning(), need)
  ui.styled_text(
    if app.morning().is_available(need) and day.carrier_of(need.item) is some(carrier) {
      [
        Run { text: "✓ ", style: good },
        Run { text },
        Run { text: ": it's on {trek.carriers[carrier].name}", style: muted },
      ]
    } else {
      [Run { text: "! {text}: {why_missing(trek, app.morning(), need)}", style: warning }]
    }
  )
}
