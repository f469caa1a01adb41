// The state of the interface, and what the user can do to it. There are no ports here.
import ./day { Day, DayId }
import ./editors { Purpose }
import ./form { Form, Invalid }
import ./morning { Morning }
import ./outline { Row, Subject, outline }
import ./packing { Holder, ItemId, Move }
import ./plan { Plan, is_within_limits }
import ./problems { Problem, problems_of }
import ./proposals { Proposal, proposals_for }
import ./setbacks { Setback, setback_from }
import ./storage { card_name }
import ./trek { Flaw, Trek }
import ./units { kg }
import ./wording { describe_move }

// Each step keeps a whole trek.
const undo_steps = 100

// A proposal, and what it would spoil if it were taken for today only, or from today on.
pub data Offer { proposal: Proposal, today_only: Setback?, from_today_on: Setback? }

// The proposals for one of today's problems, which is given by its position.
pub data Advice { problem: Size, offers: List<Offer>, selected: Size = 0 }

pub type Dialog = help | approval | advice(Advice) | form(Purpose, Form)

pub table Page | key: Char | title: Str {
  loads        | '1'       | "Loads"
  routes       | '2'       | "Routes"
  needs        | '3'       | "Needs"
  card         | '4'       | "Card"
  food         | '5'       | "Food"
}

// What undo goes back to, and the day on which the user left it.
pub data Version { trek: Trek, approved_days: List<DayId>, day: Size }

spec fn Version.is_of(self, plan: Plan) -> Bool {
  identical(@trek, plan.trek) and @approved_days == plan.approved_days()
}

// The event loop copies this for every key, so whatever is large is Frozen.
pub data App {
  plan: Frozen<Plan>,
  problems: Frozen<List<List<Problem>>>,  // For each day.
  // Counts the changes to the plan, so that main can tell when to save it.
  revision: Int = 0,
  day: Size = 0,
  page: Page = :loads,
  selected: Size = 0,  // A row of the page.
  folded: Set<Subject> = Set(),
  held: ItemId? = none,  // What the user has picked up to move.
  dialog: Dialog? = none,
  notice: Text = "",
  past: List<Frozen<Version>> = [],
}

pub fn App.new(take plan: Plan) -> App {
  problems = plan.mornings.map(problems_of)
  App { plan: Frozen.of(plan), problems: Frozen.of(problems) }
}

pub fn App.trek(self) -> read Trek { @plan.trek }
pub fn App.today(self) -> read Day { @plan.trek.days[@day] }
pub fn App.morning(self) -> read Morning { @plan.mornings[@day] }
pub fn App.todays_problems(self) -> [Problem] { @problems.value[@day] }

// The outline, without what's inside a folded row.
pub fn App.rows(self) -> List<Row> {
  var shown = List<Row>(), folded_at: Size? = none
  for row in outline(@trek(), @morning()) {
    if folded_at is some(depth) and row.depth > depth { continue }
    folded_at = if @folded.has(row.subject) { row.depth } else { none }
    shown.push(row)
  }

  shown
}

// The outline always has a row, for what's left behind.
pub fn App.subject(self) -> Subject {
  rows = @rows()
  rows[min(@selected, rows.size - 1)].subject
}

pub fn App.turn_to(edit self, page: Page) {
  if page != @page { (@page, @selected) = (page, 0) }
}

// Does nothing on a page other than the outline.
fn App.select(edit self, subject: Subject) {
  if @page is not :loads { return }
  if @rows().find_where(row => row.subject == subject) is some(index) { @selected = index }
}

// Unfolds whatever hides the subject, and selects it.
fn App.reveal_row(edit self, subject: Subject) {
  if subject is :item(id) {
    spot = copy @today().packing.spots[id]
    for bag in spot.bags { @folded.swap_remove(:item(bag)) }
    @folded.swap_remove(:hook(spot.hook))
    if spot.hook is :on(carrier, _) { @folded.swap_remove(:carrier(carrier)) }
  }

  @select(subject)
}

pub fn App.toggle_fold(edit self) {
  subject = @subject()
  if subject is :item(id) and @trek().items[id].kind is not :bag { return }
  if @folded.has(subject) { @folded.swap_remove(subject) } else { @folded.add(subject) }
}

// The cursor stays on the same thing, so that it can be followed from day to day.
pub fn App.go_to_day(edit self, day: Int) {
  if not 0 <= day < @trek().days.size { return }
  subject = @subject()
  @day = day
  @select(subject)
}

fn App.show_plan(edit self, take plan: Plan) {
  @problems = Frozen.of(plan.mornings.map(problems_of))
  @day = min(@day, plan.mornings.size - 1)
  @plan = Frozen.of(plan)
  @revision += 1
}

fn App.record(edit self, take plan: Plan) {
  claim identical(@plan.value, old plan) and @revision > old @revision
  claim @past.last() is some(version) and version.is_of(old @plan.value)

  if @past.size == undo_steps { @past.remove(0) }
  @past.push(Frozen.of(Version { trek: @trek(), approved_days: @plan.approved_days(), day: @day }))
  @show_plan(plan)
}

pub fn App.undo(edit self) {
  // The trek comes back as it was recorded, with the same days approved.
  claim every was: Plan {
    if (old @past).last() is some(version) and version.is_of(was) {
      identical(@plan.trek, was.trek)
        and @plan.approved == was.approved
        and @revision > old @revision
    }
  }

  version = @past.pop() else return @say("There's nothing to undo.")
  plan = Plan.new(version.trek, version.approved_days) catch _ { panic("it was a plan before") }
  @day = version.day
  @show_plan(plan)
  @say("Undone.")
}

pub fn App.say(edit self, notice: Str) { @notice = notice }

// Every edit of the trek comes through here. If the new trek has a flaw, this fails and changes
// nothing.
pub fn App.change(edit self, trek: Trek, done: Str) {
  claim if succeeds { identical(@plan.value, (old @plan.value).changed(trek)) }
  claim if fails { identical(self, old self) }

  plan = @plan.changed(trek)
  was_approved = @plan.approved_days()
  var lapsed = List<Text>()
  for index, day in trek.days {
    if was_approved.has(day.id) and not plan.approved[index] { lapsed.push("{index + 1}") }
  }

  @record(plan)
  @say(match lapsed.size {
    0 => done
    1 => "{done} Day {lapsed[0]} needs approving again."
    else => "{done} Days {lapsed.join(", ")} need approving again."
  })
}

// For an edit that has no form to show a flaw in. Returns false if it's refused.
pub fn App.try_change(edit self, trek: Trek, done: Str) -> ignorable Bool {
  @change(trek, done) catch flaw {
    @say("That can't be done: {flaw.message}.")
    return false
  }

  true
}

// Where a thing goes if it's put down on the selected row. Putting it on something that isn't a bag
// puts it beside that.
pub fn App.selected_holder(self) -> Holder? {
  match @subject() {
    :carrier(id) => if @trek().carriers[id].kind is :person {
      Holder.hook(:on(id, :top))
    } else {
      none
    }
    :hook(hook) => Holder.hook(hook)
    :item(id) if @trek().items[id].kind is :bag => Holder.bag(id)
    :item(id) => @today().packing.spots[id].holder()
  }
}

pub fn App.pick_up(edit self) {
  :item(id) = @subject() else return @say("Choose a thing or a bag to move.")
  @held = id
}

pub fn App.put_down(edit self, later_too: Bool) {
  item = @held else return
  to = @selected_holder() else return @say("Choose a side, or the top.")
  if @repack([Move { item, to }], later_too) { @held = none }
}

// Returns false if the moves can't be made.
pub fn App.repack(edit self, moves: [Move], later_too: Bool) -> Bool {
  trek = @trek().repacked(@day, moves, later_too) catch tangled {
    @say("That would put a bag inside itself on day {tangled.day + 1}.")
    return false
  }

  done = moves.map(move => describe_move(@trek(), @today(), move)).join(", and ")
  days = if later_too { "from today on" } else { "today only" }
  if not @try_change(trek, "{done}, {days}.") { return false }
  if moves.first() is some(move) { @reveal_row(:item(move.item)) }
  true
}

// Asks first if the day has warnings. An overload isn't one of those, and is simply refused.
pub fn App.toggle_approval(edit self) {
  if @plan.approved[@day] {
    var plan = copy @plan.value
    plan.withdraw(@day)
    @record(plan)
    return @say("Day {@day + 1} is a draft again.")
  }

  problems = @todays_problems()
  if problems.is_empty() or problems.any(problem => problem.trouble is :overloaded(_)) {
    @approve()
  } else {
    @dialog = :approval
  }
}

pub fn App.approve(edit self) {
  // A day within the limits does get approved, and the change is counted, so that it's saved.
  claim if is_within_limits((old @plan.mornings)[old @day]) {
    @plan.approved[old @day] and @revision > old @revision
  }

  // No other day is touched.
  claim identical(@plan.trek, old @plan.trek)
  claim every day in 0..@plan.approved.size {
    day == old @day or @plan.approved[day] == (old @plan.approved)[day]
  }

  @dialog = none
  var plan = copy @plan.value
  plan.approve(@day) catch overloaded {
    carrier = plan.trek.carriers[overloaded.carrier]
    return @say("Not approved: {carrier.name} is over the limit of {kg(carrier.limit)}.")
  }

  @record(plan)
  @say("Day {@day + 1} is approved. Its card is cards/{card_name(@day + 1)}.")
}

// Opens the proposals for that problem. After the last one, it comes around to the first.
pub fn App.advise(edit self, position: Int) {
  problems = @todays_problems()
  if problems.is_empty() {
    @dialog = none
    if @notice.is_empty() { @say("Nothing needs repacking today.") }
    return
  }

  problem = position.floor_mod(problems.size)
  offers = proposals_for(@trek(), @morning(), problems[problem]).map(proposal => Offer {
    proposal,
    today_only: setback_from(@plan.value, @day, proposal.moves, later_too: false),
    from_today_on: setback_from(@plan.value, @day, proposal.moves, later_too: true),
  })

  @dialog = :advice(Advice { problem, offers })
}

// Makes the selected proposal's moves, and goes on to the next problem.
pub fn App.take_advice(edit self, advice: Advice, later_too: Bool) {
  offer = advice.offers.get(advice.selected) else return
  if @repack(offer.proposal.moves, later_too) { @advise(advice.problem) }
}

pub fn App.open_form(edit self, purpose: Purpose) {
  @dialog = :form(purpose, editors.form_for(@trek(), @today(), purpose))
}

pub fn App.open_need_form(edit self, purpose: Purpose) {
  if @trek().carriers.is_empty() { @say("Add a carrier first.") } else { @open_form(purpose) }
}

// If the form is refused, it stays open, and this returns the label of any field that's at fault.
pub fn App.submit(edit self, purpose: Purpose, form: Form) -> Text? {
  var trek = copy @trek()
  added = {
    subject = editors.apply(edit trek, @day, purpose, form)
    @change(trek, "Done.")
    subject
  } catch e {
    (error, label) = match e {
      Invalid(invalid) => ("{invalid.label} should be {invalid.expected}.", some(invalid.label))
      Flaw(flaw) => ("That can't be done: {flaw.message}.", none)
    }

    @dialog = :form(purpose, Form { ..form, error })
    return label
  }

  @dialog = none
  if added is some(subject) { @reveal_row(subject) }

  // A new stop is on the row below the cursor. Going there lets the next one follow it.
  if purpose is :new_stop(_, _) { @selected += 1 }
  if purpose is :new_day { @go_to_day(@day + 1) }
  none
}

// Nothing asks before a removal, since it can be undone.
pub fn App.remove(edit self, what: Str, removal: fn(edit Trek)) {
  var trek = copy @trek()
  removal(edit trek)
  @try_change(trek, "Removed {what}. Press u to undo that.")
}
