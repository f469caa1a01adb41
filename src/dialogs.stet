// The boxes that open over the page.
import extra/term_ui as ui
import ./app { Advice, App, Offer }
import ./editors { Purpose }
import ./form { Field, Form }
import ./problems { Trouble }
import ./setbacks { Setback }
import ./styles { accent, danger, muted, plain, warning }
import ./units { kg }
import ./wording { describe_move, describe_problem }

const dialog_width = ui.Length.fixed(76)

pub fn show(edit app: App) {
  dialog = app.dialog else return
  match dialog {
    :help => help(edit app)
    :approval => approval(edit app)
    :advice(advice) => proposals(edit app, advice)
    :form(purpose, form) => entry_form(edit app, purpose, form)
  }
}

const help_text = """
  Everywhere                          Loads
    ← →    another day                  c      add an animal or a person
    1-5    another page                 C      copy one, with their things
    ↑ ↓    another row                  a      add a thing, a bag or food
    e      edit the row                 m      move it
    x      remove the row               n      say when it's needed or eaten
    u      undo                         space  fold or unfold
    p      propose repackings
    A      approve, or withdraw that  Routes
    D      add a day after this one     a      add a stop below
    X      remove this day              c      add a party like this one
    T      change the titles
    q      quit                       Needs
                                        l      repeat on later days

                                      Food
                                        b      buy just what's planned

  Days are marked ✓ approved, · draft, ! has warnings, ✗ over a limit.
  To put a carrier in another party, edit them on the Loads page.
  Changes are saved as you go, along with a card for each morning.
  """

fn help(edit app: App) {
  ui.dialog("help", "Keys", width: :fixed(80), () => {
    lines = help_text.lines()
    ui.scroll_list("keys", lines.size, height: :fit, index => ui.label(lines[index]))
    if ui.is_pressed(:escape, help: "close") or ui.is_pressed(:char('?')) { app.dialog = none }
    ui.key_help()
  })
}

fn approval(edit app: App) {
  ui.dialog(
    "approval",
    "Approve day {app.day + 1} despite this?",
    width: dialog_width,
    gap: 1,
    () => {
      problems = app.todays_problems()
      ui.scroll_list("warnings", problems.size, height: :fit, index => {
        ui.text("! {describe_problem(app.trek(), app.morning(), problems[index])}", style: warning)
      })

      if ui.is_pressed(:char('y'), help: "approve, with warnings on the card") { app.approve() }
      if ui.is_pressed(:escape, help: "go back") { app.dialog = none }
      ui.key_help()
    },
  )
}

fn proposals(edit app: App, advice: Advice) {
  problem = app.todays_problems()[advice.problem]
  title = "Problem {advice.problem + 1} of {app.todays_problems().size}"
  ui.dialog("advice", title, width: dialog_width, gap: 1, () => {
    ui.text(describe_problem(app.trek(), app.morning(), problem), style: warning)
    if advice.offers.is_empty() {
      ui.text(
        "No small repacking helps without making something else worse. {hint(problem.trouble)}"
      )
    } else {
      selected = ui.list("proposals", advice.offers.size, advice.selected, height: :fit, index => {
        show_offer(app, advice.offers[index])
      })

      if selected != advice.selected { app.dialog = :advice(Advice { ..advice, selected }) }
      if ui.is_pressed(:enter, help: "do it today") { app.take_advice(advice, later_too: false) }
      if ui.is_pressed(:char('l'), help: "and later days") {
        app.take_advice(advice, later_too: true)
      }
    }

    if ui.is_pressed(:left) { app.advise(advice.problem - 1) }
    if ui.is_pressed(:right, help: "next problem") { app.advise(advice.problem + 1) }
    if ui.is_pressed(:escape, help: "close") { app.dialog = none }
    ui.key_help()
  })
}

fn show_offer(app: App, offer: Offer) {
  proposal = offer.proposal
  for move in proposal.moves { ui.text(describe_move(app.trek(), app.today(), move)) }
  effect = match proposal.problem.trouble {
    _ if proposal.remaining == 0 => "solves it"
    :stranded(_, _) => "leaves {proposal.remaining.with_noun("thing", "things")} in the wrong camp"
    else => "helps, but leaves {kg(proposal.remaining)} too much"
  }

  ui.label("  This {effect}.", style: muted)
  show_setback("enter", offer.today_only)
  show_setback("l", offer.from_today_on)
}

fn show_setback(key: Str, setback: Setback?) {
  some(Setback { day, words }) = setback else return
  ui.row(() => {
    ui.label("", width: :fixed(2))
    ui.text("With {key}, on day {day + 1}: {words}", style: warning, width: :fill)
  })
}

table hint(trouble: Trouble) -> Str {
  :overloaded(_)  => "Add a carrier, or leave something behind."
  :missing(_)     => "Change a route, a start or a pause."
  :stranded(_, _) => "Check where the routes begin and end."
  :unbalanced(_)  => "Split a heavy thing in two."
  :runs_out(_)    => "Pack more of it, or eat less."
  :no_eaters(_)   => "Change the meal's place or time, or whom it's for."
  :no_route(_)    => "Put them in a party."
  :benighted(_)   => "Start earlier, or camp sooner."
  :absent(_, _)   => "Change their party, or where and when it starts."
}

fn entry_form(edit app: App, purpose: Purpose, shown: Form) {
  ui.dialog("form", shown.title, width: dialog_width, gap: 1, () => {
    var form = copy shown, is_submitted = false
    ui.column(
      () => for edit field in form.fields {
        if shown.is_shown(field) and show_field(edit field) { is_submitted = true }
      }
    )

    if form != shown { app.dialog = :form(purpose, form) }
    if not form.error.is_empty() { ui.text(form.error, style: danger) }
    ui.label("↑↓ field  ←→ choice  enter save  escape cancel", style: muted)

    if ui.is_pressed(:enter) or is_submitted {
      if app.submit(purpose, form) is some(label) { ui.focus(label) }
    }

    if ui.is_pressed(:escape) { app.dialog = none }
  })
}

// Returns true if Enter was pressed in it.
fn show_field(edit field: Field) -> Bool {
  var is_submitted = false
  ui.row(gap: 1, () => {
    style = if ui.has_focus(field.label) { accent } else { plain }
    ui.label(field.label, style: style, width: :fixed(10))
    if field.choices.is_empty() {
      is_submitted = ui.text_input(field.label, edit field.typed)
    } else {
      show_choice(edit field)
    }

    if not field.hint.is_empty() { ui.label(field.hint, style: muted, width: :fixed(30)) }
  })

  is_submitted
}

fn show_choice(edit field: Field) {
  ui.control(copy field.label, width: :fill, has_focus => {
    ui.label(
      "‹ {field.choices[field.chosen]} ›",
      style: if has_focus { ui.theme().selection } else { plain },
    )
    if ui.is_pressed(:left) { field.choose_next(-1) }
    if ui.is_pressed(:right) or ui.is_pressed(:char(' ')) { field.choose_next(1) }
  })
}
