// The boxes that open over the page.
import extra/term_ui as ui
import ./app { App }
import ./styles { warning }
import ./wording { describe_problem }

const dialog_width = ui.Length.fixed(76)

pub fn show(edit app: App) {
  dialog = app.dialog else return
  match dialog {
    :approval => approval(edit app)
  }
}

fn approval(edit app: App) {
  ui.dialog(
    "approval",
    "Approve day {app.day + 1} despite this?",
    width: dialog_width,
    gap: 1,
    () => {
      ui.column(
        () => for problem in app.todays_problems() {
          ui.text("! {describe_problem(app.trek(), app.morning(), problem)}", style: warning)
        }
      )

      if ui.is_pressed(:char('y'), help: "approve, with warnings on the card") { app.approve() }
      if ui.is_pressed(:escape, help: "go back") { app.dialog = none }
      ui.key_help()
    },
  )
}
