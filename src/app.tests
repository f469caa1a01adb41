import io
import system { FakeDisk }
import ./held_folder { HeldFolder }
import ./model
import ./sample { item_named, salkantay }
import ./storage { OwnFiles }
import ./units { three_places }
import ./variations { Change, apply, inside }

with Fs, Disk, FileInfo, FileControl = FakeDisk.new()

// Each u8 chooses a day.
type Action = toggle(u8) | change(Change) | insert_day(u8) | remove_day(u8) | undo | reopen
type Actions = List<Action> where it.size <= 12

// The model's idea of a plan. It knows days by their positions, and not by their ids.
data Desk { trek: Trek, approved: List<Bool> }

fn is_same_loading(one: Trek, at: Size, other: Trek, index: Size) -> Bool {
  one.days[at] == other.days[index]
    and one.carriers == other.carriers
    and model.weights_at(one, at, -1) == model.weights_at(other, index, -1)
    and model.ground_at(one, at) == model.ground_at(other, index)
}

fn Desk.changed(self, trek: Trek) -> Desk {
  var approved = List.filled(trek.days.size, false)
  for at, was_approved in @approved {
    for index in 0..trek.days.size {
      if was_approved and is_same_loading(@trek, at, trek, index) { approved[index] = true }
    }
  }

  Desk { trek, approved }
}

fn edited(trek: Trek, action: Action) -> Trek {
  var changed = copy trek
  match action {
    :change(change) => apply(edit changed, change)
    :insert_day(day) => changed.add_day_after(day % trek.days.size, "Rest")
    :remove_day(day) => if trek.days.size > 3 { changed.days.remove(day % trek.days.size) }
    :toggle(_) | :undo | :reopen => {}
  }

  changed
}

fn expect_cards(desk: Desk) {
  names = io.list_names("trek/cards")
  expect names.size == desk.trek.days.size + 1 and names.last() == "food.txt"
  for index, name in names[..desk.trek.days.size] {
    lines = io.read_text("trek/cards/{name}").lines().map(line => line.words().list().join(" "))
    expect lines[0].ends_with("day {index + 1}, {desk.trek.days[index].title}")
    expect (lines[1] == "APPROVED") == desk.approved[index]
    for id, carrier in desk.trek.carriers {
      load = model.load(desk.trek, index, id)
      expect lines.any(line => line.starts_with("{carrier.name} {three_places(load)} kg limit"))
      expect load <= carrier.limit or not desk.approved[index]
    }
  }
}

test "through edits, undo and reopening, just the approved loadings say so" (actions: Actions) {
  folder = HeldFolder.new("trek")
  var own = OwnFiles.new()
  var desk = Desk { trek: salkantay(), approved: [false, true, true] }, past = List<Desk>()
  var app = App.new(Plan.new(desk.trek, desk.trek.days[1..].map(day => day.id)))
  for action in actions {
    (was, revision) = (copy desk, app.revision)
    match action {
      :toggle(choice) => {
        day = choice % desk.trek.days.size
        app.go_to_day(day)
        app.toggle_approval()
        if app.dialog is some(:approval) { app.approve() }
        if desk.trek.carriers.all(
          (id, carrier) => model.load(desk.trek, day, id) <= carrier.limit
        ) {
          past.push(desk)
          desk.approved[day] = not desk.approved[day]
        }
      }
      :undo => {
        app.undo()
        if past.pop() is some(earlier) { desk = earlier }
      }
      :reopen => {
        storage.save(folder, edit own, app.plan.value)
        app = App.new(storage.load(folder, edit own) else panic("the trek is lost"))
        past.clear()
      }
      :change(_) | :insert_day(_) | :remove_day(_) => {
        past.push(desk)
        desk = desk.changed(edited(desk.trek, action))
        app.change(desk.trek, "Done.")
      }
    }

    expect app.trek() == desk.trek and app.plan.approved == desk.approved
    expect app.problems.value == app.plan.mornings.map(problems_of)

    // Otherwise main wouldn't save it.
    expect desk == was or app.revision > revision
  }

  storage.save(folder, edit own, app.plan.value)
  expect_cards(desk)
}

// No key makes this move, since only a bag is ever chosen to hold a thing.
test "a repacking that would give the trek a flaw is reported as not made" {
  var app = App.new(Plan.new(salkantay()))
  move = Move { item: item_named(app.trek(), "Camera"), to: inside(app.trek(), "Pots") }
  expect not app.repack([move], later_too: false) and app.trek() == salkantay()
  expect app.notice == "That can't be done: only a bag can hold things."
}
