// The boxes that open over the page.
import extra/term_ui as ui
import ./app { Advice, App }
import ./problems { Trouble }
import ./proposals { Proposal }
import ./styles { muted, warning }
import ./units { kg }
import ./wording { describe_move, describe_problem }

const dialog_width = ui.Length.fixed(76)

pub fn show(edit app: App) {
  dialog = app.dialog else return
  match dialog {
    :approval => approval(edit app)
    :advice(advice) => proposals(edit app, advice)
  }
}

fn approval(edit app: App) {
  ui.dialog(
    "approval",
    "Approve day {app.day + 1} despite this?",
    width: dialog_width,
    gap: 1,
    () => {
      ui.column(
        () => for problem in app.todays_problems() {
          ui.text("! {describe_problem(app.trek(), app.morning(), problem)}", style: warning)
        }
      )

      if ui.is_pressed(:char('y'), help: "approve, with warnings on the card") { app.approve() }
      if ui.is_pressed(:escape, help: "go back") { app.dialog = none }
      ui.key_help()
    },
  )
}

fn proposals(edit app: App, advice: Advice) {
  problem = app.todays_problems()[advice.problem]
  title = "Problem {advice.problem + 1} of {app.todays_problems().size}"
  ui.dialog("advice", title, width: dialog_width, gap: 1, () => {
    ui.text(describe_problem(app.trek(), app.morning(), problem), style: warning)
    if advice.proposals.is_empty() {
      ui.text(
        "No small repacking helps without making something else worse. {hint(problem.trouble)}"
      )
    } else {
      selected = ui.list(
        "proposals",
        advice.proposals.size,
        advice.selected,
        height: :fit,
        index => { show_proposal(app, advice.proposals[index]) },
      )

      if selected != advice.selected { app.dialog = :advice(Advice { ..advice, selected }) }
      if ui.is_pressed(:enter, help: "do it today") { app.take_advice(advice, later_too: false) }
      if ui.is_pressed(:char('l'), help: "and later days") {
        app.take_advice(advice, later_too: true)
      }
    }

    if ui.is_pressed(:left) { app.advise(advice.problem - 1) }
    if ui.is_pressed(:right, help: "next problem") { app.advise(advice.problem + 1) }
    if ui.is_pressed(:escape, help: "close") { app.dialog = none }
    ui.key_help()
  })
}

fn show_proposal(app: App, proposal: Proposal) {
  for move in proposal.moves { ui.text(describe_move(app.trek(), app.today(), move)) }
  effect = match proposal.problem.trouble {
    _ if proposal.remaining == 0 => "solves it"
    :stranded(_) => "leaves {proposal.remaining.with_noun("thing", "things")} in the wrong camp"
    else => "helps, but leaves {kg(proposal.remaining)} too much"
  }

  ui.label("  This {effect}.", style: muted)
}

table hint(trouble: Trouble) -> Str {
  :overloaded(_) => "Add a carrier, or leave something behind."
  :missing(_)    => "Change a route, a start or a pause."
  :stranded(_)   => "Check where the routes begin and end."
  :unbalanced(_) => "Split a heavy thing in two."
  :runs_out(_)   => "Pack more of it, or eat less."
  :no_route(_)   => "Put them in a party."
  :benighted(_)  => "Start earlier, or camp sooner."
}
