import ./camps { village }
import ./sample { carrier_named, salkantay }
import ./screens { Screen, erase, left, right }
import ./trek { Trek }
import ./wording { party_name }

fn routes(trek: Trek = salkantay()) -> Screen {
  var screen = Screen.new(trek)
  screen.press("2")
  screen
}

test "each party has its members and its times" {
  var screen = routes()
  expect screen.shows("Walkers (Ana, Ben) 08:00 Mollepata 12:00-13:00 Challacancha 12 km at 3 km/h")
}

test "stops are entered one after another" {
  var screen = routes(Trek.new())
  screen.press("aPass\t4\t30\t2\raCamp\t8\r")
  expect screen.shows("08:00 Trailhead 10:00-10:30 Pass 4 km at 2 km/h 12:30 Camp 8 km at 4 km/h")
  screen.press("aLake\t0\r")
  expect screen.shows("Distance should be kilometers above 0")
}

test "an earlier start and a pause get the stove to lunch" {
  var screen = routes()
  screen.press("e\t\t{erase}7:30\r")
  expect screen.shows("it's on Canela, who left at 10:30.")
  screen.go_to("Challacancha")
  screen.press("e\t\t{erase}10\r")
  expect not screen.shows("Lunch stove won't")
}

test "tomorrow starts wherever today's camp is moved to" {
  var screen = routes()
  screen.go_to("Soraypampa 7 km")
  screen.press("x{right}")
  expect screen.shows("Mules (Canela, Tormenta) 08:00 Challacancha")
  expect screen.shows("Cook (Rosa) 08:00 Soraypampa")
}

test "a known place keeps its spelling, unless that's what is being corrected" {
  var screen = routes()
  screen.press("aCHAULLAY\t1\r")
  expect screen.cursor().contains("Chaullay")

  screen.go_to("Challacancha")
  screen.press("e{erase}ChallaCancha\r")
  expect screen.app.today().places() == ["Mollepata", "Chaullay", "ChallaCancha", "Soraypampa"]
  expect not screen.shows("Soup won't")
}

test "a stop that's entered again in other capitals still meets its needs" {
  var trek = salkantay()
  trek.days[0].needs[2].when = :at_time("Old Hut", 8 * 60 + 15)
  var screen = routes(trek)
  expect screen.shows("Lunch stove won't be at Old Hut")
  screen.press("aold hut\t1\r")
  expect screen.cursor().contains("Old Hut") and not screen.shows("Lunch stove won't")
}

test "a stop that's changed to a known place takes its spelling" {
  var screen = routes()
  screen.go_to("Challacancha")
  screen.press("e{erase}WATERFALL\r")
  expect screen.cursor().contains("Waterfall")
}

test "a new party copies a route, and a removed one leaves its members with none" {
  var screen = routes()
  screen.press("cHorse\t\t\t{erase}6\r")
  expect screen.shows("Horse (nobody) 08:00 Mollepata 10:00 Challacancha")
  screen.press("x")
  expect screen.shows("In no party: Canela, Tormenta")
  screen.press("xxx")
  expect screen.shows("a day needs at least one party")
}

// Adds a person to the party that's in that position today. Returns their party on each day.
fn Screen.hire(edit self, name: Str, party: Size) -> List<Text> {
  @press("1c{name}\t20\t \t{right.repeat(party)}\r")
  trek = @app.trek()
  trek.days.map(day => party_name(day, carrier_named(trek, name)))
}

// Porters are added on each day, with the walkers' route. Then the trek is opened afresh.
fn with_porters() -> Screen {
  var screen = routes(village())
  for name in ["Porters", "Porters", "porters"] {
    screen.go_to("Walkers")
    screen.press("c{name}\r{right}")
  }

  Screen.new(screen.app.trek())
}

test "a new carrier joins a party that was added day by day, on every day" {
  var screen = with_porters()
  expect screen.hire("Pedro", party: 3) == ["Porters", "Porters", "porters"]
  screen.press("5")
  expect screen.shows("Rice: 1 kg packed, 0.9 kg planned, 0.1 kg spare")
}

test "such a party starts from wherever its camp is moved to" {
  var screen = with_porters()
  _ = screen.hire("Pedro", party: 3)
  screen.press("2")
  screen.go_to("Porters")
  screen.press("{screens.down.repeat(2)}e{erase}Lodge\r{right}")
  expect screen.shows("Porters (Pedro) 08:00 Lodge")
  expect screen.shows("Walkers (Ana, Ben) 08:00 Camp 1")
  screen.press("5")
  expect screen.shows("0.8 kg planned") and screen.warnings_by_day() == [[], [], []]
}

test "a party that's renamed for a day is still itself, though another has its name" {
  var screen = routes(village())
  screen.press(right)
  screen.go_to("Walkers")
  screen.press("e{erase}Clients\rcWalkers\r{left}")
  expect screen.shows("day 1 of 3") and screen.app.trek().days[1].parties.size == 4
  expect screen.hire("Cleo", party: 2) == ["Walkers", "Clients", "Walkers"]
}
