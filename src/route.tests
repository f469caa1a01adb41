import ./units { clock }

// Leaves at 07:00, is at the pass from 10:00 to 10:30, and reaches camp at 12:00.
const over_the_pass = Route {
  from: "Lake",
  start: 420,
  speed: 4000,
  stops: [
    Stop { place: "Pass", meters: 6000, speed: 2000, pause: 30 },
    Stop { place: "Camp", meters: 6000 },
  ],
}

test "times follow from the distances, speeds and pauses" {
  expect clock(over_the_pass.arrival(0)) == "10:00" and clock(over_the_pass.arrival(1)) == "12:00"
  expect over_the_pass.departures() == [420, 630] and over_the_pass.camp() == "Camp"
}

test "a party is at a place from the minute that it arrives to the minute that it leaves" {
  expect over_the_pass.is_at("Lake", each(0, 420)) and not over_the_pass.is_at("Lake", 421)
  expect over_the_pass.is_at("Pass", each(600, 630))
  expect not over_the_pass.is_at("Pass", each(599, 631))
  expect over_the_pass.is_at("Camp", each(720, 5000)) and not over_the_pass.is_at("Camp", 719)
  expect not over_the_pass.is_at("Elsewhere", 600)
}

test "part of a minute counts as a whole one" {
  route = Route { from: "A", start: 0, speed: 6000, stops: [Stop { place: "B", meters: 101 }] }
  expect route.arrival(0) == 2
}

test "a party with no stops stays put all day" {
  route = Route { from: "Camp", start: 420, speed: 3000 }
  expect route.is_at("Camp", each(0, 1439)) and route.camp() == "Camp"
  expect route.departures() == [420] and route.time_at("Camp") == 420
}

test "on a round trip, the party is away in between" {
  stops: List<Stop> = [Stop { place: "Lake", meters: 3000 }, Stop { place: "Camp", meters: 3000 }]
  route = Route { from: "Camp", start: 420, speed: 3000, stops }
  expect route.is_at("Camp", each(420, 540)) and not route.is_at("Camp", 480)
  expect route.time_at("Camp") == 540 and route.time_at("Pass") is none
}

test "nobody is in two places at once" (route: Route) {
  for index, stop in route.stops {
    minute = route.arrival(index)
    expect route.is_at(stop.place, minute)
    expect route.from == stop.place or not route.is_at(route.from, minute)
    for other in route.stops {
      expect other.place == stop.place or not route.is_at(other.place, minute)
    }
  }
}

fn visit(route: Route, waypoint: Waypoint) -> Text {
  "{route.place_of(waypoint)} {clock(route.time_of(waypoint))}"
}

fn by_the_bridge(at_bridge: Minute, at_meadow: Minute) -> Route {
  stops: List<Stop> = [
    Stop { place: "Bridge", meters: 3000, pause: at_bridge },
    Stop { place: "Meadow", meters: 3000, pause: at_meadow },
    Stop { place: "Camp", meters: 6000, pause: 90 },
  ]
  Route { from: "Trailhead", start: 480, speed: 3000, stops }
}

test "lunch is at the longest pause before camp, the earliest in a tie, or else in camp" {
  expect visit(by_the_bridge(20, 20), :lunch_stop) == "Bridge 09:00"
  expect visit(by_the_bridge(20, 21), :lunch_stop) == "Meadow 10:20"
  expect visit(by_the_bridge(0, 0), :lunch_stop) == "Camp 12:00"
}

test "the camps are the start and the last stop, even if the route has been there before" {
  stops: List<Stop> = ["Lake", "Camp", "Hill", "Camp"].map(place => Stop { place, meters: 3000 })
  route = Route { from: "Camp", start: 480, speed: 3000, stops }
  expect visit(route, :morning_camp) == "Camp 08:00" and visit(route, :evening_camp) == "Camp 12:00"
}

test "with no stops, every waypoint is where the party rests, at its start" {
  expect visit(Route { from: "Camp", start: 420, speed: 3000 }, each(Waypoint.all)) == "Camp 07:00"
}
