// These are about the guess. What proposals do with a pack is tested in proposals.tests.
import ./camps { ana, mora, on, with_daypack }
import ./variations { inside, put }

// The names of the usual packs, and of that day's.
fn guess(trek: Trek, day: Size) -> (List<Text>, List<Text>) {
  packs = OwnPacks.new(trek, trek.days[day])
  usual = packs.usual.keys().map(id => "{trek.items[id].name}")
  (usual, packs.todays.keys().map(id => "{trek.items[id].name}"))
}

test "a usual pack is someone's wherever it is today, and today's pack has to hang on them" {
  var trek = with_daypack(3)
  put(edit trek, 0, "Daypack", on(mora))
  put(edit trek, 0, "Duffel", on(ana))
  expect guess(trek, 0) == (["Daypack"], ["Duffel"])
  expect guess(trek, 1) == (["Daypack"], ["Daypack"])
}

test "a day inside another bag counts for today's pack, but not for a usual one" {
  var trek = with_daypack(3)
  for day in 0..3 { put(edit trek, day, "Duffel", on(ana)) }
  expect guess(trek, 0) == (["Daypack", "Duffel"], ["Daypack", "Duffel"])
  put(edit trek, 2, "Daypack", inside(trek, "Duffel"))
  expect guess(trek, 0) == (["Duffel"], ["Daypack", "Duffel"])
}
