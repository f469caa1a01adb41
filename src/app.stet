// The state of the interface, and what the user can do to it. There are no ports here.
import ./day { Day }
import ./morning { Morning }
import ./outline { Row, Subject, outline }
import ./plan { Plan }
import ./problems { Problem, problems_of }
import ./trek { Trek }

// The event loop copies this for every key, so whatever is large is Frozen.
pub data App {
  plan: Frozen<Plan>,
  problems: Frozen<List<List<Problem>>>,  // For each day.
  // Counts the changes to the plan, so that main can tell when to save it.
  revision: Int = 0,
  day: Size = 0,
  selected: Size = 0,  // A row of the page.
  folded: Set<Subject> = Set(),
  notice: Text = "",
}

pub fn App.new(take plan: Plan) -> App {
  problems = plan.mornings.map(problems_of)
  App { plan: Frozen.of(plan), problems: Frozen.of(problems) }
}

pub fn App.trek(self) -> read Trek { @plan.trek }
pub fn App.today(self) -> read Day { @plan.trek.days[@day] }
pub fn App.morning(self) -> read Morning { @plan.mornings[@day] }
pub fn App.todays_problems(self) -> [Problem] { @problems.value[@day] }

// The outline, without what's inside a folded row.
pub fn App.rows(self) -> List<Row> {
  var shown = List<Row>(), folded_at: Size? = none
  for row in outline(@trek(), @morning()) {
    if folded_at is some(depth) and row.depth > depth { continue }
    folded_at = if @folded.has(row.subject) { row.depth } else { none }
    shown.push(row)
  }

  shown
}

// The outline always has a row, for what's left behind.
pub fn App.subject(self) -> Subject {
  rows = @rows()
  rows[min(@selected, rows.size - 1)].subject
}

pub fn App.select(edit self, subject: Subject) {
  if @rows().find_where(row => row.subject == subject) is some(index) { @selected = index }
}

pub fn App.toggle_fold(edit self) {
  subject = @subject()
  if subject is :item(id) and @trek().items[id].kind is not :bag { return }
  if @folded.has(subject) { @folded.swap_remove(subject) } else { @folded.add(subject) }
}

// The cursor stays on the same thing, so that it can be followed from day to day.
pub fn App.go_to_day(edit self, day: Int) {
  if not 0 <= day < @trek().days.size { return }
  subject = @subject()
  @day = day
  @select(subject)
}
