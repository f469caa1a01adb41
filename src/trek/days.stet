// Adding a day, and repeating a need on the later ones.
part of trek

// A named place belongs to its day, and so does a snack, unless it's a ration.
fn is_daily(need: Need) -> Bool {
  match need.when {
    :at_time(_, _) | :on_arrival(_, _) => false
    :all_day(_) => need.eaten == 0 or need.per is not none
    :on_route(_, _, _) => true
  }
}

// The new day is packed like the one before it, and each party starts from where it camped.
pub fn Trek.add_day_after(edit self, index: Size, title: Name) {
  require index < @days.size

  id = DayId(first_unused(number => @days.any(day => day.id == DayId(number))))
  var next = Day { ..@days[index], id, title }
  next.needs.retain(is_daily)
  for party in next.parties.keys() {
    edit route = next.parties[party].route
    route = Route { from: route.camp(), start: route.start, speed: route.speed }
  }

  @days.insert(index + 1, next)
}

// Each later day gets this day's needs for that thing at that time, in place of its own, so that
// repeating a meal again never doubles it.
pub fn Trek.repeat_need(edit self, day_index: Size, need: Need) {
  wanted = @days[day_index].needs.filter(other => other.is_like(need))
  for edit day in @days[day_index + 1..] {
    // Even a new order would withdraw the day's approval.
    if day.needs.filter(other => other.is_like(need)) == wanted { continue }
    day.needs.retain(other => not other.is_like(need))
    day.needs.extend(wanted)
  }
}
