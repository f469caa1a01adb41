// Runs the view with no terminal, for the tests of each page.
import extra/term_ui as ui
import extra/tui { Frame }
import ./app { App }
import ./plan { Plan }
import ./sample { salkantay }
import ./trek { Trek }
import ./view
import ./wording { describe_problem }

pub const up = "\x1b[A"
pub const down = "\x1b[B"
pub const right = "\x1b[C"
pub const left = "\x1b[D"
pub const home = "\x1b[H"
pub const escape = "\x1b"
pub const erase = "\x15"  // Ctrl-U empties a field.

pub data Screen { app: App, session: ui.Session }

pub fn Screen.new(trek: Trek = salkantay(), size: (Int, Int) = (100, 60)) -> Screen {
  var screen = Screen { app: App.new(Plan.new(trek)), session: ui.Session.new(size) }
  _ = screen.frame()
  screen
}

pub fn Screen.frame(edit self) -> Frame {
  @session.render((edit provider) => with ui.View = edit provider { view.show(edit @app) })
}

pub fn Screen.press(edit self, keys: Str) {
  @session.send_keys(keys, uses_alt: false)
  _ = @frame()
}

fn squeezed(text: Str) -> Text { text.words().list().join(" ") }

// Runs of spaces count as one.
pub fn Screen.shows(edit self, text: Str) -> Bool { squeezed(@frame().text()).contains(text) }

// The lines in view inside the open box, without any scroll bar or blank line.
pub fn Screen.box_lines(edit self) -> List<Text> {
  text = @frame().text().replace("┃", " ")
  lines = text.lines().filter_map(line => squeezed(try line.split_text("│").get(1)))
  lines.filter(line => not line.is_empty())
}

pub fn Screen.box_text(edit self) -> Text { @box_lines().join(" ") }

pub fn Screen.cursor(edit self) -> Text {
  squeezed(ui.highlighted_text(@frame()).lines().last() else "")
}

// The day's problems as the app has them, in words.
pub fn warnings_in(app: App, day: Size) -> List<Text> {
  app.problems.value[day].map(problem => {
    describe_problem(app.trek(), app.plan.mornings[day], problem)
  })
}

// The same, for a trek that has just been opened.
pub fn warnings(trek: Trek, day: Size) -> List<Text> { warnings_in(App.new(Plan.new(trek)), day) }

pub fn Screen.warnings_by_day(self) -> List<List<Text>> {
  List.filled_by(@app.trek().days.size, day => warnings_in(@app, day))
}

// Moves the cursor to the first row that has the text.
pub fn Screen.go_to(edit self, text: Str) {
  @press(home)
  for _ in 0..100 {
    if @cursor().contains(text) { return }
    @press(down)
  }

  panic("no row has {text}")
}

// What the box says of each proposal for the day's first problem, as one line.
pub fn offers(trek: Trek, day: Size) -> List<Text> {
  var screen = Screen.new(trek, (80, 24)), found = List<Text>(), was_move = false
  screen.press(right.repeat(day) + "p")
  expect screen.box_text().starts_with(warnings_in(screen.app, day)[0])
  for line in screen.box_lines() {
    if line.starts_with("enter do it today") { break }
    is_move = line.contains(" → ")
    if is_move and not was_move {
      found.push(line)
    } else if edit found.last() is some(offer) {
      offer.add(" {line}")
    }

    was_move = is_move
  }

  found
}
