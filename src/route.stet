// The path that a party takes on one day, and when it's at each place. Times are in minutes since
// the midnight that began the day.
import ./units { Meters, MetersPerHour, Minute, Name }

pub data Stop {
  place: Name,
  meters: Meters,                // From the place before.
  speed: MetersPerHour? = none,  // For a climb or a descent. Otherwise it's the route's speed.
  pause: Minute = 0,
}

// A party is at `from` until it starts, and it stays at its last stop for the night. With no stops,
// it spends the whole day at `from`.
pub data Route { from: Name, start: Minute, speed: MetersPerHour, stops: List<Stop> = [] }

// Rounds up, so that nobody is counted on before they can be there.
fn walking_minutes(stop: Stop, usual_speed: MetersPerHour) -> Int {
  claim result * (stop.speed else usual_speed) >= stop.meters * 60
  claim (result - 1) * (stop.speed else usual_speed) < stop.meters * 60

  (stop.meters * 60).ceil_div(stop.speed else usual_speed)
}

// The start, plus all of the walking up to that stop and all of the pauses before it.
pub spec fn Route.due_at(self, index: Int) -> Int {
  if not 0 <= index < @stops.size { return @start }
  @start
    + @stops[..index + 1].sum(stop => walking_minutes(stop, @speed))
    + @stops[..index].sum(stop => stop.pause)
}

pub fn Route.arrival(self, index: Size) -> Int {
  require index < @stops.size

  claim result == @due_at(index)
  claim result > @start

  earlier = @stops[..index].sum(stop => walking_minutes(stop, @speed) + stop.pause)
  @start + earlier + walking_minutes(@stops[index], @speed)
}

// Returns none for the last stop, which the party doesn't leave.
pub fn Route.departure(self, index: Size) -> Int? {
  require index < @stops.size

  claim match result {
    some(minute) => index < @stops.size - 1 and minute == @due_at(index) + @stops[index].pause
    none => index == @stops.size - 1
  }

  if index == @stops.size - 1 { none } else { @arrival(index) + @stops[index].pause }
}

// When the party sets off on the stretch that leads to that stop.
pub spec fn Route.sets_off_at(self, index: Int) -> Int {
  if 0 < index <= @stops.size { @due_at(index - 1) + @stops[index - 1].pause } else { @start }
}

// The times at which the party sets off, from its first place and then from each stop on the way.
pub fn Route.departures(self) -> List<Int> {
  claim result.size == max(@stops.size, 1)
  claim every index, minute in result { minute == @sets_off_at(index) }

  var times: List<Int> = [@start]
  for index in 0..@stops.size {
    invariant times.size == min(index + 1, max(@stops.size, 1))

    if @departure(index) is some(minute) { times.push(minute) }
  }

  times
}

pub fn Route.camp(self) -> read Name {
  claim result == if @stops.is_empty() { @from } else { @stops[@stops.size - 1].place }

  if @stops.last() is some(stop) { stop.place } else { @from }
}

// When the party gets to its camp, which is 0 if it's there all day.
pub fn Route.end(self) -> Int {
  claim result == if @stops.is_empty() { 0 } else { @due_at(@stops.size - 1) }

  if @stops.is_empty() { 0 } else { @arrival(@stops.size - 1) }
}

// The party has reached the place by then, and hasn't left it yet.
pub spec fn Route.stands_at(self, place: Str, minute: Int) -> Bool {
  (place == @from and (@stops.is_empty() or minute <= @start)) or any index in 0..@stops.size {
    @stops[index].place == place
      and @due_at(index) <= minute
      and (index == @stops.size - 1 or minute <= @due_at(index) + @stops[index].pause)
  }
}

pub fn Route.is_at(self, place: Str, minute: Int) -> Bool {
  claim result == @stands_at(place, minute)

  if place == @from and (@stops.is_empty() or minute <= @start) { return true }
  for index, stop in @stops {
    if stop.place != place or minute < @arrival(index) { continue }
    if minute <= (@departure(index) else minute) { return true }
  }

  false
}

// They start from one place, and walk the same stretches at the same times, if they walk at all.
pub spec fn Route.coincides_with(self, other: Route) -> Bool {
  @from == other.from and @stops.size == other.stops.size and every index, stop in @stops {
    stop.place == other.stops[index].place
      and stop.meters == other.stops[index].meters
      and @sets_off_at(index) == other.sets_off_at(index)
      and @due_at(index) == other.due_at(index)
  }
}

// Only the times matter, and not the speeds that gave them, or a pause at the last stop.
pub fn keep_together(one: Route, other: Route) -> Bool {
  claim result == one.coincides_with(other)
  claim if result {
    every place: Name {
      every minute: Int {
        one.stands_at(place, minute) == other.stands_at(place, minute)
      }
    }
  }

  if one.from != other.from or one.stops.size != other.stops.size { return false }
  var mine = Int(one.start), theirs = Int(other.start)
  for index, stop in one.stops {
    invariant mine == one.sets_off_at(index) and theirs == other.sets_off_at(index)

    twin = other.stops[index]
    if stop.place != twin.place or stop.meters != twin.meters or mine != theirs { return false }
    mine += walking_minutes(stop, one.speed)
    theirs += walking_minutes(twin, other.speed)
    if mine != theirs { return false }
    mine += stop.pause
    theirs += twin.pause
  }

  true
}

// When the party first comes to the place. If it only sets off from there, that's when it starts.
pub fn Route.time_at(self, place: Str) -> Int? {
  claim if result is some(minute) { @stands_at(place, minute) }
  claim every index, stop in @stops {
    if stop.place == place and every earlier in 0..index { @stops[earlier].place != place } {
      result is some(minute) and minute == @due_at(index)
    }
  }

  claim if every stop in @stops { stop.place != place } {
    if place == @from { result is some(minute) and minute == @start } else { result is none }
  }

  claim (result is none) == (place != @from and every stop in @stops { stop.place != place })

  if @stops.find_where(stop => stop.place == place) is some(index) { return @arrival(index) }
  if place == @from { @start } else { none }
}

// A place that's worked out from each day's route.
pub table Waypoint | title: Str {
  morning_camp     | "morning camp"
  lunch_stop       | "lunch stop"
  evening_camp     | "evening camp"
}

// Of the stops before the last, it has the longest pause, and is the earliest in a tie. If none of
// those has a pause, it's the last.
spec fn Route.lunches_at(self, index: Int) -> Bool {
  last = @stops.size - 1
  if index == last {
    return every other in 0..last { @stops[other].pause == 0 }
  }

  0 <= index < last
    and @stops[index].pause > 0
    and (every other in 0..last { @stops[other].pause <= @stops[index].pause })
    and every earlier in 0..index { @stops[earlier].pause < @stops[index].pause }
}

// Returns none if the waypoint is where the route starts.
fn Route.stop_for(self, waypoint: Waypoint) -> Size? {
  claim match result {
    none => waypoint is :morning_camp or @stops.is_empty()
    some(index) => index < @stops.size and match waypoint {
      :morning_camp => false
      :lunch_stop => @lunches_at(index)
      :evening_camp => index == @stops.size - 1
    }
  }

  if waypoint is :morning_camp or @stops.is_empty() { return none }
  last = @stops.size - 1
  if waypoint is :lunch_stop
      and @stops[..last].find_max_by(stop => stop.pause) is some(longest)
      and @stops[longest].pause > 0 {
    return longest
  }

  last
}

pub fn Route.place_of(self, waypoint: Waypoint) -> read Name {
  claim if waypoint is :morning_camp or @stops.is_empty() {
    result == @from
  } else if waypoint is :evening_camp {
    result == @camp()
  } else {
    any index, stop in @stops { @lunches_at(index) and result == stop.place }
  }

  if @stop_for(waypoint) is some(index) { @stops[index].place } else { @from }
}

// When the party gets to that very stop, even if it has been to the place before.
pub fn Route.time_of(self, waypoint: Waypoint) -> Int {
  claim result == if @stop_for(waypoint) is some(index) { @due_at(index) } else { @start }
  claim @stands_at(@place_of(waypoint), result)

  if @stop_for(waypoint) is some(index) { @arrival(index) } else { @start }
}
