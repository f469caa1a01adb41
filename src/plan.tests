import ./model
import ./sample { carrier_named, cook, item_named, salkantay }
import ./trek { Flaw }
import ./variations { Change, apply, inside, put }

fn all_approved() -> Plan {
  var plan = Plan.new(salkantay())
  for day in 0..3 { plan.approve(day) }
  plan
}

test "a day can be approved at the limit, but not a gram over" {
  var trek = salkantay()
  ana = carrier_named(trek, "Ana")
  trek.carriers[ana].limit = 4800
  var plan = Plan.new(trek)
  plan.approve(0)
  expect plan.approved == [true, false, false]

  trek.items[item_named(trek, "Camera")].grams += 1
  plan = plan.changed(trek)
  expect plan.approve(0) fails Overloaded { carrier } and carrier == ana
  expect plan.approved == [false, false, false]
}

test "repacking a day withdraws its approval, and leaves the others" {
  var trek = salkantay()
  put(edit trek, 1, "Camera", inside(trek, "Ben's daypack"))
  expect all_approved().changed(trek).approved == [true, false, true]
}

test "a missed meal withdraws the approval of the days that now carry it" {
  var trek = salkantay()
  trek.days[1].parties[cook].route.stops[0].pause = 0
  expect all_approved().changed(trek).approved == [true, false, false]
}

test "approvals stay with their days when one is added, and the new one has none" {
  var trek = salkantay()
  trek.add_day_after(0, "Rest")
  trek.title = "Salkantay in June"
  expect all_approved().changed(trek).approved == [true, false, true, true]
}

test "an approval is kept by its day's id, wherever that day now is" {
  var trek = salkantay()
  trek.add_day_after(0, "Rest")
  var plan = Plan.new(trek)
  day = each(0..4)
  plan.approve(day)
  expect plan.approved_days() == [trek.days[day].id]
  expect Plan.new(trek, plan.approved_days()).approved == List.filled_by(4, index => index == day)
}

test "a new day that takes a removed day's id doesn't take its approval" {
  var trek = salkantay()
  removed = trek.days.remove(2)
  plan = all_approved().changed(trek)
  trek.add_day_after(1, removed.title)
  expect trek.days[2].id == removed.id and plan.changed(trek).approved == [true, true, false]
}

test "an approval from elsewhere doesn't cover an overload" {
  var trek = salkantay()
  trek.carriers[carrier_named(trek, "Canela")].limit = 31_000
  expect Plan.new(trek, all_approved().approved_days()).approved == [false, true, true]
}

test "a trek with a flaw is refused" {
  expect all_approved().changed(Trek { ..salkantay(), days: [] }) fails Flaw.no_days
}

test "whatever changes, the model finds no approved overload" (changes: List<Change>) {
  var plan = all_approved()
  for step, change in changes.first_items(12) {
    var trek = copy plan.trek
    apply(edit trek, change)
    plan = plan.changed(trek)
    plan.approve(step % trek.days.size) catch _ {}
    for day, is_approved in plan.approved {
      fits = trek.carriers.all((id, carrier) => model.load(trek, day, id) <= carrier.limit)
      expect fits or not is_approved
      if day == step % trek.days.size { expect is_approved == fits }
    }
  }
}
