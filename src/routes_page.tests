import ./sample { salkantay }
import ./screens { Screen, erase, right }
import ./trek { Trek }

fn routes(trek: Trek = salkantay()) -> Screen {
  var screen = Screen.new(trek)
  screen.press("2")
  screen
}

test "each party has its members and its times" {
  var screen = routes()
  expect screen.shows("Walkers (Ana, Ben) 08:00 Mollepata 12:00-13:00 Challacancha 12 km at 3 km/h")
}

test "stops are entered one after another" {
  var screen = routes(Trek.new())
  screen.press("aPass\t4\t30\t2\raCamp\t8\r")
  expect screen.shows("08:00 Trailhead 10:00-10:30 Pass 4 km at 2 km/h 12:30 Camp 8 km at 4 km/h")
  screen.press("aLake\t0\r")
  expect screen.shows("Distance should be kilometers above 0")
}

test "an earlier start and a pause get the stove to lunch" {
  var screen = routes()
  screen.press("e\t\t{erase}7:30\r")
  expect screen.shows("it's on Canela, who left at 10:30.")
  screen.go_to("Challacancha")
  screen.press("e\t\t{erase}10\r")
  expect not screen.shows("Lunch stove won't")
}

test "tomorrow starts wherever today's camp is moved to" {
  var screen = routes()
  screen.go_to("Soraypampa 7 km")
  screen.press("x{right}")
  expect screen.shows("Mules (Canela, Tormenta) 08:00 Challacancha")
  expect screen.shows("Cook (Rosa) 08:00 Soraypampa")
}

test "a known place keeps its spelling, unless that's what is being corrected" {
  var screen = routes()
  screen.press("aCHAULLAY\t1\r")
  expect screen.cursor().contains("Chaullay")

  screen.go_to("Challacancha")
  screen.press("e{erase}ChallaCancha\r")
  expect screen.app.today().places() == ["Mollepata", "Chaullay", "ChallaCancha", "Soraypampa"]
  expect not screen.shows("Soup won't")
}

test "a stop that's entered again in other capitals still meets its needs" {
  var trek = salkantay()
  trek.days[0].needs[2].when = :at_time("Old Hut", 8 * 60 + 15)
  var screen = routes(trek)
  expect screen.shows("Lunch stove won't be at Old Hut")
  screen.press("aold hut\t1\r")
  expect screen.cursor().contains("Old Hut") and not screen.shows("Lunch stove won't")
}

test "a stop that's changed to a known place takes its spelling" {
  var screen = routes()
  screen.go_to("Challacancha")
  screen.press("e{erase}WATERFALL\r")
  expect screen.cursor().contains("Waterfall")
}

test "a new party copies a route, and a removed one leaves its members with none" {
  var screen = routes()
  screen.press("cHorse\t\t\t{erase}6\r")
  expect screen.shows("Horse (nobody) 08:00 Mollepata 10:00 Challacancha")
  screen.press("x")
  expect screen.shows("In no party: Canela, Tormenta")
  screen.press("xxx")
  expect screen.shows("a day needs at least one party")
}
