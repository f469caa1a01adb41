// The frame of the screen, and the keys that work on every page.
import extra/term_ui as ui
import extra/tui { Run, Style }
import ./app { App, Page }
import ./card { card }
import ./dialogs
import ./food_page
import ./loads_page
import ./needs_page
import ./routes_page
import ./styles { accent, danger, good, muted, plain, strong, warning }
import ./wording { describe_problem }

const most_days_in_strip = 9
const problems_in_summary = 2

// This runs again after every key, so the state changes only inside a handler.
pub fn show(edit app: App) {
  ui.intercept_keys(_ => {
    app.notice.clear()
    false
  })

  heading(app)
  ui.row(() => {
    page_tabs(app)
    ui.with_size(height: :fixed(1), (columns, _) => day_strip(app, columns))
  })

  ui.separator()
  match app.page {
    :loads => loads_page.show(edit app)
    :routes => routes_page.show(edit app)
    :needs => needs_page.show(edit app)
    :card => card_page(app)
    :food => food_page.show(edit app)
  }

  ui.separator()
  summary(app)

  if ui.is_pressed(:left) { app.go_to_day(app.day - 1) }
  if ui.is_pressed(:right) { app.go_to_day(app.day + 1) }
  if app.held is none { common_keys(edit app) }

  if not app.notice.is_empty() {
    ui.text(app.notice, style: strong)
  } else if app.held is some(item) {
    ui.text("Moving {app.trek().items[item].name}. Go to where it belongs.", style: accent)
  }

  if app.dialog is none { ui.key_help() } else { ui.label("") }
  dialogs.show(edit app)
}

fn common_keys(edit app: App) {
  for page in Page.all {
    if ui.is_pressed(:char(page.key)) { app.turn_to(page) }
  }

  if ui.is_pressed(:char('p'), help: "propose") { app.advise(0) }
  if ui.is_pressed(:char('A'), help: "approve") { app.toggle_approval() }
  if ui.is_pressed(:char('u')) { app.undo() }
  if ui.is_pressed(:char('D')) { app.open_form(:new_day) }
  if ui.is_pressed(:char('T')) { app.open_form(:titles) }
  if ui.is_pressed(:char('X')) {
    day = app.day
    app.remove("day {day + 1}", (edit trek) => _ = trek.days.remove(day))
  }

  if ui.is_pressed(:char('?'), help: "help") { app.dialog = :help }
  if ui.is_pressed(:char('q'), help: "quit") { ui.quit() }
}

fn card_page(app: App) {
  text = card(app.plan.value, app.day)
  lines = text.lines()
  ui.scroll_list("card", lines.size, index => ui.text(lines[index]))
}

table Standing | mark: Str | title: Str       | style: Style {
  approved     | "✓"       | "APPROVED"       | good
  overloaded   | "✗"       | "OVER THE LIMIT" | danger
  doubtful     | "!"       | "DRAFT"          | warning
  draft        | "·"       | "DRAFT"          | plain
}

fn standing(app: App, day: Size) -> Standing {
  problems = app.problems.value[day]
  if app.plan.approved[day] { return :approved }
  if problems.any(problem => problem.trouble is :overloaded(_)) { return :overloaded }
  if problems.is_empty() { :draft } else { :doubtful }
}

fn heading(app: App) {
  ui.row(gap: 1, () => {
    day = "day {app.day + 1} of {app.trek().days.size}"
    ui.label("{app.trek().title}, {day}: {app.today().title}", style: strong, width: :fill)
    today = standing(app, app.day)
    ui.label(today.title, style: today.style)
  })
}

fn page_tabs(app: App) {
  runs = Page.all.map(page => Run {
    text: " {page.key} {page.title} ",
    style: Style { reverse: page == app.page },
  })

  ui.styled_text(runs, wraps: false)
}

// Shows how the days around this one stand, as many as there's room for.
fn day_strip(app: App, columns: Size) {
  count = app.trek().days.size
  room = (columns - "← →".char_count()) / " {count}!".size
  shown = room.clamp(1, most_days_in_strip)
  first = max(min(app.day - shown / 2, count - shown), 0)
  var runs: List<Run> = [Run { text: "←", style: muted }]
  for day in first..min(first + shown, count) {
    status = standing(app, day)
    runs.push(Run { text: " " })
    runs.push(Run {
      text: "{day + 1}{status.mark}",
      style: Style { ..status.style, reverse: day == app.day },
    })
  }

  runs.push(Run { text: " →", style: muted })
  ui.styled_text(runs, wraps: false, align: :right, width: :fill)
}

fn summary(app: App) {
  problems = app.todays_problems()
  if problems.is_empty() { return ui.label("No problems today.", style: good) }
  for problem in problems.first_items(problems_in_summary) {
    style = if problem.trouble is :overloaded(_) { danger } else { warning }
    ui.text("! {describe_problem(app.trek(), app.morning(), problem)}", style: style)
  }

  if problems.size > problems_in_summary {
    ui.label(
      "  And {problems.size - problems_in_summary} more. Press p to go through them.",
      style: warning,
    )
  }
}
