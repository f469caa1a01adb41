import file_details
import io
import sim
import system { FakeDisk }
import ./camps { rice_dinner, with_daily }
import ./sample { carrier_named, salkantay }
import ./saved_treks { Retouches, approved_sample, first_release, mark, retouched }
import ./trek { Trek }
import ./trek_json { Damaged }
import ./variations { inside, put }

with Fs, Disk, FileInfo, FileControl = FakeDisk.new()

fn saved_text(path: Path) -> Text { io.read_text(path) }

fn reopened() -> Plan? {
  var own = OwnFiles.new()
  load(HeldFolder.new("trek"), edit own)
}

// Opens the folder afresh, as a new window would.
fn open_and_save(plan: Plan) {
  folder = HeldFolder.new("trek")
  var own = OwnFiles.new()
  _ = load(folder, edit own)
  save(folder, edit own, plan)
}

test "each morning has a card, which follows the plan" {
  expect reopened() is none
  plan = approved_sample()
  open_and_save(plan)
  expect io.list_names("trek/cards") == ["day-01.txt", "day-02.txt", "day-03.txt", "food.txt"]
  expect saved_text("trek/cards/day-02.txt").lines()[1] == "APPROVED"

  var trek = salkantay()
  put(edit trek, 1, "Camera", inside(trek, "Ben's daypack"))
  open_and_save(plan.changed(trek))
  expect saved_text("trek/cards/day-02.txt").lines()[1].starts_with("DRAFT")
}

test "each save writes the Food page's lines for the market" {
  open_and_save(Plan.new(with_daily(rice_dinner())))
  expect saved_text("trek/cards/food.txt") == """
    Rice: 1 kg packed, 0.9 kg planned, 0.1 kg spare
    Bread: 2 kg packed, 0 kg planned, 2 kg spare

    """

  open_and_save(Plan.new(Trek.new()))
  expect saved_text("trek/cards/food.txt") == ""
}

test "after a day is inserted, only the approved day's card says so" {
  var trek = salkantay()
  trek.add_day_after(0, "Rest")
  open_and_save(approved_sample().changed(trek))
  found = reopened() else panic("the trek is lost")
  expect found.approved == [false, false, true, false]

  open_and_save(found)
  cards = saved_cards()
  expect cards.map(text => text.contains("APPROVED")) == [false, false, true, false]
  expect cards[2].contains("day 3, Over the pass")
}

test "a removed day's card goes, and other files stay" {
  open_and_save(approved_sample())
  for name in ["day-9.txt", "notes.txt"] { io.save("trek/cards/{name}", "mine") }
  io.save("trek/cards/day-00.txt", "mine\nAPPROVED")
  open_and_save(Plan.new(Trek.new()))
  expect io.list_names("trek/cards")
    == ["day-00.txt", "day-01.txt", "day-9.txt", "food.txt", "notes.txt"]
}

test "links that stay inside the folder are followed" {
  open_and_save(approved_sample())
  io.rename("trek/trek.json", "trek/june.json")
  file_details.make_symlink("june.json", "trek/trek.json")
  io.rename("trek/cards", "trek/print")
  file_details.make_symlink("print", "trek/cards")

  open_and_save(Plan.new(Trek.new()))
  expect saved_text("trek/june.json").contains("New trek")
  expect io.list_names("trek/print") == ["day-01.txt", "food.txt"]
}

test "a save replaces the window's own file, even if that was edited, damaged or removed" {
  folder = HeldFolder.new("trek")
  var own = OwnFiles.new()
  save(folder, edit own, approved_sample())
  match each(0..3) {
    0 => io.save("trek/trek.json", to_json(approved_sample()).text.replace("Salkantay", "Mine"))
    1 => io.save("trek/trek.json", "")
    else => io.remove("trek/trek.json")
  }

  save(folder, edit own, overloaded_sample())
  expect saved_text("trek/trek.json") == to_json(overloaded_sample()).text
}

test "a window still knows its own file after a save that failed at any point" {
  folder = HeldFolder.new("trek")
  var own = OwnFiles.new()
  save(folder, edit own, approved_sample())
  Fs.failing_changes = [each(0..20)]
  save(folder, edit own, overloaded_sample()) catch io.Error(_) {}
  Fs.failing_changes = []
  save(folder, edit own, Plan.new(Trek.new()))
  expect saved_text("trek/trek.json").contains("New trek")
}

// What a folder with that trek.json opens as, or none if it's refused.
fn opened_from(text: [u8]) -> Text? {
  io.make_folders("trek")
  io.save("trek/trek.json", text)
  plan = (reopened() catch Damaged(_) { return none }) else panic("it's taken for a missing one")
  open_and_save(plan)
  to_json(plan).text
}

test "any file opens or is refused, and a byte-order mark makes no difference" (
  changes: Retouches,
) {
  text = retouched(changes)
  opened = opened_from(text)
  if not text.starts_with(mark) { expect opened_from(concat([mark, text])) == opened }
}

test "no file that would open as another trek is saved over" (changes: Retouches) {
  text = retouched(changes)
  _ = from_json(text) catch Damaged(_) { return }
  folder = HeldFolder.new("trek")
  var own = OwnFiles.new()
  save(folder, edit own, Plan.new(Trek.new()))
  io.save("trek/trek.json", text)
  expect save(folder, edit own, Plan.new(Trek.new())) fails OtherTrek {}
  expect io.read("trek/trek.json") == text
}

// slow/crash_faults.py gives this file's three simulations all of their faults, by their titles.
test "a crash or a power cut leaves the old trek or the new one" {
  was = approved_sample()
  open_and_save(was)
  var trek = salkantay()
  trek.carriers[carrier_named(salkantay(), "Ana")].limit = 1000
  now = was.changed(trek)

  is_saved = simulate(() => sim.with_crashes(() => {
    open_and_save(now) catch _ { return false }
    true
  }))

  Disk.restart(Sim.below(9))
  found = reopened() else panic("the trek is lost")
  expect to_json(found) == to_json(was) or to_json(found) == to_json(now)

  // The approved card is removed first, so a save that failed may leave none.
  if not is_saved and not io.exists("trek/cards/day-02.txt") { return }
  text = saved_text("trek/cards/day-02.txt")
  expect text == card(now, 1) or (text == card(was, 1) and not is_saved)
}

fn saved_cards() -> List<Text> {
  names = io.list_names("trek/cards").filter(name => day_number("{name}") is not none)
  names.map(name => saved_text("trek/cards/{name}"))
}

fn cards_of(plan: Plan) -> List<Text> {
  List.filled_by(plan.trek.days.size, index => card(plan, index))
}

test "after a crash while days are renumbered, opening the folder puts every card right" {
  was = from_json(first_release).plan
  open_and_save(was)
  var trek = copy was.trek
  if each(true, false) { trek.add_day_after(0, "Extra") } else { trek.days.remove(0) }
  now = Plan.new(trek, was.approved_days())
  expect now.approved.last() == true

  is_saved = simulate(() => sim.with_crashes(() => {
    open_and_save(now) catch _ { return false }
    true
  }))

  Disk.restart(Sim.below(9))
  found = reopened() else panic("the trek is lost")
  expect to_json(found) == to_json(now) or (to_json(found) == to_json(was) and not is_saved)

  // Until then a card may be out of date, but it's never torn or ahead of the trek.
  for text in saved_cards() { expect cards_of(was).has(text) or cards_of(found).has(text) }

  open_and_save(found)
  expect saved_cards() == cards_of(found)
  expect saved_text("trek/cards/food.txt") == food_card(found)
}

fn overloaded_sample() -> Plan {
  var trek = salkantay()
  trek.carriers[carrier_named(trek, "Ana")].limit = 1000
  approved_sample().changed(trek)
}

fn says_approved(path: Text) -> Bool {
  Fs.files.get(path) is some(bytes) and bytes.contains("APPROVED")
}

test "a card that can't be written doesn't leave another saying APPROVED, or hold up the trek" {
  open_and_save(approved_sample())
  io.remove("trek/cards/day-01.txt")
  io.make_folders("trek/cards/day-01.txt/mine")
  expect open_and_save(overloaded_sample()) fails io.Error { .. }
  expect saved_text("trek/trek.json") == to_json(overloaded_sample()).text
  expect not says_approved("trek/cards/day-02.txt")
}

test "on a full disk, a card doesn't go on saying APPROVED after its day was changed" {
  open_and_save(approved_sample())
  Disk.free_bytes = 0
  expect open_and_save(overloaded_sample()) fails io.Error { reason: :full, .. }
  expect not says_approved("trek/cards/day-02.txt")
}

// Every way that an approved card can go out of date.
type Lapse = withdrawn | overloaded | renumbered | removed

fn after_lapse(was: Plan, lapse: Lapse) -> Plan {
  var trek = copy was.trek
  match lapse {
    :withdrawn => return Plan.new(trek)
    :overloaded => trek.carriers.value_at(0).limit = 0
    :renumbered => trek.add_day_after(0, "Extra")
    :removed => trek.days.remove(1)
  }

  Plan.new(trek, was.approved_days())
}

// Each card that says APPROVED is just the card of the trek that's in the folder.
fn are_approvals_current() -> Bool {
  Opened { plan, .. } = from_json(Fs.files["trek/trek.json"]) catch _ { return false }
  [1, 2, 3].all(number => {
    path = "trek/cards/{card_name(number)}"
    not says_approved(path) or cards_of(plan).get(number - 1) == Fs.files[path].utf8()
  })
}

test "wherever the power is cut, a card only says APPROVED for the trek that was saved" {
  was = from_json(first_release).plan
  open_and_save(was)
  changes = each(0..=40)
  Disk.power_loss_after = changes
  is_saved = {
    open_and_save(after_lapse(was, each(Lapse.all)))
    true
  } catch _ {
    false
  }

  expect is_saved or changes < 40
  Disk.restart(each(0..4))
  expect are_approvals_current()
}

// A disk's errors are left out, since nothing can be done about a card that can't be removed.
test "nor does it say so at any moment of a save that's killed and tried again" {
  was = from_json(first_release).plan
  open_and_save(was)
  now = after_lapse(was, each(Lapse.all))
  always(are_approvals_current, () => {
    simulate(only: [:crash], () => sim.with_crashes(() => {
      open_and_save(now) catch e { panic("{e}") }
    }))
  })
}
