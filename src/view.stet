// What the screen shows, and what each key does.
import extra/term_ui as ui
import ./app { App }
import ./units { kg }

pub fn show(edit app: App) {
  ui.panel(app.trek.title, height: :fill, () => {
    for _, carrier in app.trek.carriers { ui.label("{carrier.name}, up to {kg(carrier.limit)}") }
  })

  if ui.is_pressed(:char('q'), help: "quit") { ui.quit() }
  ui.key_help()
}
