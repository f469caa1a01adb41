// What a repacking would spoil on the days after it.
import ./day { Day }
import ./morning { Morning, mornings }
import ./packing { CarrierId, ItemId, Move }
import ./plan { Plan }
import ./problems { Problem, problems_of, size_of, stranded_things }
import ./wording { describe_problem }

// A problem that a later day would gain, or that would grow, in the words that the day would show.
// Or else it's a thing that would be left behind, of which the day itself says nothing.
pub data Setback { day: Size, words: Text }

// Returns the earliest overload that the moves would cause or add to, or else the earliest problem
// of any kind, where a thing that's left behind is its day's last. Moves that would be refused
// spoil nothing.
pub fn setback_from(plan: Plan, today: Size, moves: [Move], later_too: Bool) -> Setback? {
  trek = plan.trek.repacked(today, moves, later_too) catch _ { return none }
  after = mornings(trek)
  var earliest: Setback? = none
  for day in today + 1..after.size {
    touched = touched_carriers(plan.mornings[day], after[day])
    if touched.is_empty() { continue }
    (was, now) = (plan.mornings[day].part_with(touched), after[day].part_with(touched))
    if first_worsened(was, now) is some(problem) {
      setback = Setback { day, words: describe_problem(trek, now, problem) }
      if problem.trouble is :overloaded(_) { return setback }
      if earliest is none { earliest = setback }
    } else if earliest is none
        and first_left_behind(plan.trek.days[day], trek.days[day], moves) is some(item) {
      earliest = Setback { day, words: "{trek.items[item].name} is left behind." }
    }
  }

  earliest
}

// Any other thing can only be left behind inside one of those that move.
fn first_left_behind(was: Day, now: Day, moves: [Move]) -> ItemId? {
  moves
    .map(move => move.item)
    .first_where(item => was.carrier_of(item) is not none and now.carrier_of(item) is none)
}

// Whoever has or had a thing whose spot, weight or camp has changed, where none stands for what's
// left behind. Nobody else's problems can differ, and on a large trek they'd be slow to work out.
fn touched_carriers(was: Morning, now: Morning) -> List<CarrierId?> {
  var touched = List<CarrierId?>()
  for id, spot in now.day.packing.spots {
    old_spot = was.day.packing.spots[id]
    if spot != old_spot
        or now.at_dawn[id] != was.at_dawn[id]
        or now.night.things.get(id) != was.night.things.get(id) {
      touched.push_unique(old_spot.hook.carrier())
      touched.push_unique(spot.hook.carrier())
    }
  }

  touched
}

// A day lists its overloads first, so this is one of those if any has got worse.
fn first_worsened(was: Morning, now: Morning) -> Problem? {
  had = problems_of(was)
  problems_of(now).first_where(problem => match problem.trouble {
    // A trade can change which things can't be loaded, and leave their number the same.
    :stranded(id, _) =>
      not Set.of(stranded_things(was, id)).has_all(Set.of(stranded_things(now, id)))
    else => problem.size > size_of(had, problem.trouble)
  })
}
