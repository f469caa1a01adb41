import ./camps { meadows, mora, on, pack, short_days, with_daypack, with_fodder }
import ./day { Need, When }
import ./model
import ./morning { mornings }
import ./packing { Holder }
import ./route { Stop }
import ./sample { carrier_named, cook, hire, item_named, mules, salkantay, walkers }
import ./trek { Item }
import ./units { Grams }
import ./variations { Change, Loan, inside, lend, pick, put, varied, with_mules_at_pasture }
import ./wording { describe_move }

fn proposals(trek: Trek, day: Size, problem: Size) -> List<Proposal> {
  morning = copy mornings(trek)[day]
  proposals_for(trek, morning, problems_of(morning)[problem])
}

fn advice(trek: Trek, day: Size, problem: Size) -> List<Text> {
  proposals(trek, day, problem).map(proposal => {
    proposal.moves.map(move => describe_move(trek, trek.days[day], move)).join("; ")
  })
}

fn repacked(trek: Trek, day: Size, proposal: Proposal) -> Trek {
  var changed = copy trek
  for move in proposal.moves { changed.days[day].packing.move(move.item, move.to) }
  changed
}

test "rain gear goes to whoever needs it, and the stove to the cook" {
  expect advice(salkantay(), 0, 0) == [
    "Ben's rain gear: Tormenta right → Ben's daypack (Ben)",
    "Ben's rain gear: Tormenta right → Ana's daypack (Ana)",
  ]
  expect advice(salkantay(), 0, 1)[0] == "Lunch stove: Canela left → Cook's pack (Rosa)"
}

test "a mule is leveled with the lightest of its own things that will do" {
  var trek = salkantay()
  put(edit trek, 1, "Ben's rain gear", inside(trek, "Ben's daypack"))
  stove = item_named(trek, "Lunch stove")
  trek.days[1].needs.retain(need => need.item != stove)
  expect advice(trek, 1, 0)[0] == "Lunch stove: Canela left → Blue pannier (Canela right)"
}

test "a mule that would end the walk lopsided is given a head start on that side" {
  var trek = with_fodder(3000)
  pack(edit trek, "Rope", :gear, 1500, on(mora))
  expect advice(trek, 0, 0)[0] == "Rope: Mora top → Mora left"
  expect proposals(trek, 0, 0)[0].remaining == 0
}

test "an overload is eased without sending off what's needed" {
  var trek = salkantay()
  trek.carriers[carrier_named(trek, "Ana")].limit = 4500
  expect advice(trek, 0, 0).size == 2
  for line in advice(trek, 0, 0) {
    expect not line.starts_with("Ana's rain gear") or line.ends_with("(Ben)")
    expect not line.starts_with("Ana's daypack")
  }
}

test "when no one has room, two things trade places" {
  var trek = salkantay()
  trek.carriers[carrier_named(trek, "Rosa")].limit = 6600
  expect advice(trek, 0, 1) == [
    "Lunch stove: Canela left → Cook's pack (Rosa); Lunch pot: Rosa → Red pannier (Canela left)",
  ]
}

test "a thing that was left behind is brought along" {
  var trek = salkantay()
  put(edit trek, 0, "Ana's rain gear", :hook(:left_behind))
  expect advice(trek, 0, 0)[0] == "Ana's rain gear: Left behind → Ana's daypack (Ana)"
}

test "nothing is left behind to make room for it" {
  var trek = salkantay()
  trek.carriers[carrier_named(trek, "Rosa")].limit = 6600
  put(edit trek, 0, "Lunch stove", :hook(:left_behind))
  expect advice(trek, 0, 1).is_empty()
}

test "a thing that's in the wrong camp goes back to someone who is there" {
  var trek = with_mules_at_pasture()
  put(edit trek, 1, "Mats", inside(trek, "Cook's pack"))
  problems = problems_of(mornings(trek)[1])
  stranded = problems.find_where(problem => problem.trouble is :stranded(_, _)) else panic("it is")
  mended = repacked(trek, 1, proposals(trek, 1, stranded)[0])
  expect mended.days[1].party_of[
    mended.days[1].carrier_of(item_named(trek, "Mats")) else panic("it's carried")
  ] == mules
}

test "a bag that's too late for what's needed is passed over for the next" {
  (minute, bag) = each((7 * 60, "Duffel"), (7 * 60 - 1, "Sack"))
  var trek = camps.village()
  trek.change_route(0, cook, (edit route) => route.stops[0] = Stop {
    place: "Camp 1",
    meters: 69_000,
  })

  duffel = pack(edit trek, "Duffel", :bag, 1000, on(camps.luis))
  sack = pack(edit trek, "Sack", :bag, 200, on(camps.ben))
  stove = pack(edit trek, "Stove", :gear, 1000, :hook(:left_behind))
  for id in [duffel, sack] { trek.days[1].packing.move(id, on(camps.ana)) }
  trek.days[1].needs.push(Need { item: stove, when: :on_route(:morning_camp, camps.ana, minute) })
  expect advice(trek, 1, 0)[0] == "Stove: Left behind → {bag} (Ana)"
}

test "nobody's own pack is taken, even if nothing else would do" {
  var trek = salkantay()
  trek.carriers[carrier_named(trek, "Ana")].limit = 0
  trek.days[0].needs.clear()
  expect advice(trek, 0, 0).size == 2
  expect not advice(trek, 0, 0).any(line => line.contains("Ana's daypack:"))
}

test "there's no proposal if nobody is there" {
  var trek = salkantay()
  trek.days[0].needs[2].when = :at_time("Challacancha", 0)
  expect advice(trek, 0, 1).is_empty()
}

test "taking the first proposal each time mends the whole sample" {
  var trek = salkantay()
  for day in 0..3 {
    while not problems_of(mornings(trek)[day]).is_empty() {
      trek = repacked(trek, day, proposals(trek, day, 0)[0])
    }
  }

  expect mornings(trek).all(morning => problems_of(morning).is_empty())
}

test "a proposal counts everyone who eats, and not just the two who repack" {
  (ration, proposed) = each((333, 2), (334, 0))
  var trek = meadows()
  when = When.on_route(:lunch_stop, camps.ana, none)
  trek.days[0].needs = [Need { item: camps.rice, when, eaten: ration, per: :person }]
  expect advice(trek, 0, 0).size == proposed
}

// It's the one bag that a person carries everything in.
fn is_only_pack(trek: Trek, day: Size, item: ItemId) -> Bool {
  spots = trek.days[day].packing.spots
  person = trek.days[day].carrier_of(item) else return false
  packs = spots.filter(
    (id, spot) => spot.holder() == :hook(:on(person, :top)) and trek.items[id].kind is :bag
  )
  trek.carriers[person].kind is :person and packs.keys() == [item]
}

// This is kept apart from `Trouble.is_like`, which the search goes by.
fn is_same_trouble(one: Problem, other: Problem) -> Bool {
  match (one.trouble, other.trouble) {
    (:stranded(mine, _), :stranded(theirs, _)) => mine == theirs
    (mine, theirs) => mine == theirs
  }
}

test "on the whole day, a proposal helps and makes nothing worse" (
  changes: List<Change>,
  choice: u8,
) {
  trek = varied(changes)
  day = choice % trek.days.size
  before = problems_of(mornings(trek)[day])
  for index, target in before.first_items(4) {
    for proposal in proposals(trek, day, index) {
      changed = repacked(trek, day, proposal)
      changed.check()
      after = problems_of(mornings(changed)[day])
      expect proposal.remaining < target.size and proposal.moves.size <= 2
      sizes = after.filter(now => is_same_trouble(now, target)).map(now => now.size)
      expect sizes == if proposal.remaining > 0 { [proposal.remaining] } else { [] }
      for problem in after {
        expect before.any(was => is_same_trouble(was, problem) and was.size >= problem.size)
      }

      for move in proposal.moves { expect not is_only_pack(trek, day, move.item) }
      for id, _ in trek.items {
        expect changed.days[day].carrier_of(id) is not none or trek.days[day].carrier_of(id) is none
      }
    }
  }
}

test "a person who is given a second bag keeps their own, and the second can be sent back" {
  var trek = salkantay()
  ana = carrier_named(trek, "Ana")
  put(edit trek, 0, "Green duffel", :hook(:on(ana, :top)))
  trek.days[0].needs.clear()
  trek.carriers[ana].limit = 13_500
  expect advice(trek, 0, 0)[0] == "Green duffel: Ana → Tormenta left"
  expect not advice(trek, 0, 0).any(line => line.contains("Ana's daypack:"))
}

test "what a person needs goes in their own pack, and not in a second bag" {
  var trek = salkantay()
  ben = carrier_named(trek, "Ben")
  put(edit trek, 0, "Green duffel", :hook(:on(ben, :top)))
  trek.carriers[ben].limit = 20_000
  expect advice(trek, 0, 0)[0] == "Ben's rain gear: Tormenta right → Ben's daypack (Ben)"
}

const sample_packs: List<(Text, Text)> = [
  ("Rosa", "Cook's pack"),
  ("Ana", "Ana's daypack"),
  ("Ben", "Ben's daypack"),
]

// Each u8 chooses one of whatever there is.
data Extra { item: u8, person: u8, is_for_later_days: Bool }
type Extras = List<Extra> where it.size <= 4
type Limit = Int where 0 <= it <= 20_000

test "whatever else is hung on people, their own packs stay" (extras: Extras, limit: Limit) {
  var trek = salkantay()
  people = sample_packs.map(((name, _)) => carrier_named(trek, name))
  packs = sample_packs.map(((_, name)) => item_named(trek, name))
  others = trek.items.keys().filter(id => not packs.has(id))
  for extra in extras {
    (item, person) = (others[extra.item % others.size], people[extra.person % people.size])
    trek.carriers[person].limit = limit
    for edit day in trek.days[..if extra.is_for_later_days { 3 } else { 1 }] {
      day.packing.move(item, :hook(:on(person, :top)))
    }
  }

  for index in 0..problems_of(mornings(trek)[0]).size {
    for proposal in proposals(trek, 0, index) {
      expect not proposal.moves.any(move => packs.has(move.item))
    }
  }
}

test "a pack that rides on a mule for a day is only offered back to its owner" {
  var trek = with_daypack(3)
  put(edit trek, 0, "Daypack", on(mora, :left))
  expect advice(trek, 0, 0) == ["Duffel: Mora top → Mora right", "Daypack: Mora left → Ana"]
}

test "a bag that someone has for half of the days or less isn't theirs when it's elsewhere" {
  (days, days_on_mora) = each((3, 2), (4, 2), (2, 1))
  var trek = with_daypack(days)
  for day in 0..days_on_mora { put(edit trek, day, "Daypack", on(mora, :left)) }
  expect advice(trek, 0, 0)[0] == "Daypack: Mora left → Mora top"
}

// On day 1, Ana carries Duffel with Daypack in it, and is 1 kg over her limit.
fn with_daypack_in_duffel() -> Trek {
  var trek = with_daypack(3)
  put(edit trek, 0, "Duffel", on(camps.ana))
  put(edit trek, 0, "Daypack", inside(trek, "Duffel"))
  trek
}

test "a pack that's inside another bag stays with its owner, but what's in it can go" {
  var trek = with_daypack_in_duffel()
  expect problems_of(mornings(trek)[0]) == [Problem { trouble: :overloaded(camps.ana), size: 1000 }]
  expect advice(trek, 0, 0) == []

  daypack = item_named(trek, "Daypack")
  trek.items[daypack].grams = 1000
  pack(edit trek, "Camera", :gear, 2000, :bag(daypack))
  expect advice(trek, 0, 0)[0] == "Camera: Ana → Mora left"
}

test "the bag around a pack stays too, unless another bag hangs on its owner on more days" {
  var trek = with_daypack_in_duffel()
  pack(edit trek, "Sack", :bag, 100, on(camps.ana))
  expect advice(trek, 0, 0) == ["Daypack: Ana → Mora top", "Duffel: Ana → Mora top"]

  put(edit trek, 2, "Sack", :hook(:left_behind))
  expect advice(trek, 0, 0) == []
}

test "for today's pack, a day inside another bag counts as a day with its owner" {
  var trek = short_days(2, [mora, camps.ana])
  trek.carriers[camps.ana].limit = 3000
  pack(edit trek, "Daypack", :bag, 1000, on(camps.ana))
  pack(edit trek, "Sack", :bag, 3000, on(camps.ana))
  pack(edit trek, "Duffel", :bag, 500, on(mora))
  put(edit trek, 1, "Duffel", on(camps.ana))
  put(edit trek, 1, "Daypack", inside(trek, "Duffel"))
  put(edit trek, 1, "Sack", on(mora))
  expect advice(trek, 0, 0) == ["Sack: Ana → Mora top"]

  put(edit trek, 1, "Daypack", on(mora))
  expect advice(trek, 0, 0) == []
}

test "a pack that someone else has as their own today isn't even moved back" {
  var trek = with_daypack(3)
  ben = hire(edit trek, "Ben", :person, 2000, walkers)
  put(edit trek, 0, "Daypack", on(ben))
  expect advice(trek, 0, 0) == []
}

test "a mule's bag can still be moved with someone's pack inside" {
  var trek = with_daypack(3)
  put(edit trek, 0, "Duffel", on(mora, :left))
  put(edit trek, 0, "Daypack", inside(trek, "Duffel"))
  expect advice(trek, 0, 0) == ["Duffel: Mora left → Mora top", "Daypack: Mora left → Ana"]
}

// In Sack, `l` would put it on Mora for the later days.
test "a pack that goes back to its owner is hung on them, and not put in another bag" {
  var trek = with_daypack(3)
  pack(edit trek, "Sack", :bag, 100, on(mora))
  put(edit trek, 0, "Sack", on(camps.ana))
  put(edit trek, 0, "Daypack", inside(trek, "Duffel"))
  trek.carriers[mora].limit = 5500
  expect advice(trek, 0, 0) == ["Daypack: Mora top → Ana"]
}

// Each proposal for each of the day's problems.
fn all_proposals(trek: Trek, day: Size) -> List<Proposal> {
  morning = copy mornings(trek)[day]
  problems_of(morning).flat_map(problem => proposals_for(trek, morning, problem))
}

test "wherever a person's pack is, a proposal doesn't take it from them or send it elsewhere" (
  loans: [Loan; 6],
  limits: [u8; 3],
  needed: u8,
) {
  var trek = with_daypack(each(3, 4))
  ben = hire(edit trek, "Ben", :person, 0, walkers)
  pack(edit trek, "Sack", :bag, 100, on(camps.ana))
  satchel = pack(edit trek, "Satchel", :bag, 1000, on(ben))
  pack(edit trek, "Camera", :gear, 2000, :bag(satchel))
  lend(edit trek, loans)
  for index, id in trek.carriers.keys() { trek.carriers[id].limit = 1000 * Int(limits[index] % 12) }
  trek.days[0].needs.push(Need { item: pick(trek.items.keys(), needed), when: :all_day(ben) })

  for day in 0..trek.days.size {
    for proposal in all_proposals(trek, day) {
      (was, now) = (trek.days[day], repacked(trek, day, proposal).days[day])
      for person in [camps.ana, ben] {
        for bag in trek.items.keys().filter(id => model.is_usual_pack(trek, person, id)) {
          expect proposal.moves.all(move => move.item != bag or move.to == on(person))
          expect model.carrier_of(now, bag) == person or model.carrier_of(was, bag) != person
        }
      }

      expect not proposal.moves.any(move => is_only_pack(trek, day, move.item))
    }
  }
}

// Nobody has room for any more that day.
fn fill_up(edit trek: Trek, day: Size) {
  morning = copy mornings(trek)[day]
  for id in trek.carriers.keys() { trek.carriers[id].limit = morning.load_of(id) }
}

test "nothing is traded to someone who is going nowhere" {
  var trek = salkantay()
  fill_up(edit trek, 0)
  trek.carriers[carrier_named(trek, "Ana")].limit = 4000
  luis = hire(edit trek, "Luis", :person, 20_000, none)
  trek.add_item(Item { name: "Hat", kind: :gear, grams: 100 }, :hook(:on(luis, :top)))
  expect advice(trek, 0, 0) == []
}

test "one thing in the wrong camp isn't traded for another" {
  var trek = with_mules_at_pasture()
  put(edit trek, 1, "Cook tent", inside(trek, "Cook's pack"))
  fill_up(edit trek, 1)
  trek.carriers[carrier_named(trek, "Tormenta")].limit += 4000
  trek.carriers[carrier_named(trek, "Rosa")].limit -= 3000
  expect advice(trek, 1, 0) == []
}

// Two days. On the first, Luis takes Stove to Village. On the second it's on Ana, and he's in no
// party.
fn with_stove_at_village(grams: Grams) -> Trek {
  var trek = camps.village()
  trek.remove_item(camps.rice)
  trek.days.remove(2)
  pack(edit trek, "Stove", :gear, grams, on(camps.luis))
  put(edit trek, 1, "Stove", on(camps.ana))
  trek.days[1].party_of.swap_remove(camps.luis)
  trek
}

test "a thing in the wrong camp isn't traded to someone in no party, but can rest with a party" {
  var trek = with_stove_at_village(1000)
  trek.carriers[camps.luis].limit = 7000
  pack(edit trek, "Book", :gear, 300, on(camps.ben))
  for edit day in trek.days { day.party_of.swap_remove(camps.ben) }
  expect problems_of(mornings(trek)[1])[0].trouble is :stranded(id, _) and id == camps.ana
  expect advice(trek, 1, 0) == []

  trek.days[1].party_of[camps.luis] = cook
  expect advice(trek, 1, 0) == ["Stove: Ana → Luis"]
}

test "an overload isn't eased by trading two things that are both in the wrong camp" {
  var trek = with_stove_at_village(3000)
  trek.carriers[camps.ana].limit = 2000
  pack(edit trek, "Book", :gear, 300, on(camps.luis))
  put(edit trek, 1, "Book", on(camps.ben))
  expect problems_of(mornings(trek)[1])[0].trouble == :overloaded(camps.ana)
  expect advice(trek, 1, 0) == []
}

test "a bag isn't passed on if something in it would stay where it is" {
  var trek = with_stove_at_village(3000)
  trek.carriers[camps.ana].limit = 2000
  for person in [camps.ana, camps.ben] { pack(edit trek, "Daypack", :bag, 0, on(person)) }
  pack(edit trek, "Book", :gear, 300, on(camps.luis))
  for (person, bag, thing) in [(camps.ana, "Sack", "Stove"), (camps.ben, "Pouch", "Book")] {
    pack(edit trek, bag, :bag, 100, :hook(:left_behind))
    put(edit trek, 1, bag, on(person))
    put(edit trek, 1, thing, inside(trek, bag))
  }

  expect problems_of(mornings(trek)[1])[0].trouble == :overloaded(camps.ana)
  expect advice(trek, 1, 0) == []
}

test "a thing that can't be loaded can still change sides on its mule" {
  var trek = with_stove_at_village(3000)
  mule = hire(edit trek, "Mora", :animal(2000), 40_000, walkers)
  put(edit trek, 1, "Stove", on(mule, :left))
  expect problems_of(mornings(trek)[1])[1].trouble == :unbalanced(mule)
  expect advice(trek, 1, 1) == ["Stove: Mora left → Mora top"]
}

test "when room is short, whatever was coming along still does after a proposal" (
  changes: List<Change>,
  choice: u8,
  tired: u8,
  idle: u8,
  room: Limit,
) {
  var trek = varied(changes)
  (day, carriers) = (choice % trek.days.size, trek.carriers.keys())
  spare = carriers[idle % carriers.size]
  trek.days[day].party_of.swap_remove(spare)
  fill_up(edit trek, day)
  trek.carriers[spare].limit += room
  trek.carriers[carriers[tired % carriers.size]].limit /= 2

  // With an empty load, even half of its limit is no problem.
  if problems_of(mornings(trek)[day]).is_empty() { return }

  before = model.taken_along(trek, day)
  for proposal in proposals(trek, day, 0) {
    after = model.taken_along(repacked(trek, day, proposal), day)
    expect before.all(id => after.has(id))
    expect_handovers_set_off(trek, day, proposal)
  }
}

// Each thing that has changed hands really goes with its new carrier.
fn expect_handovers_set_off(trek: Trek, day: Size, proposal: Proposal) {
  changed = repacked(trek, day, proposal)
  taken = model.taken_along(changed, day)
  for id, _ in trek.items {
    expect taken.has(id)
      or model.carrier_of(changed.days[day], id) == model.carrier_of(trek.days[day], id)
  }
}

test "whoever is in another camp or in no party, what a proposal passes on sets off" (
  loans: [Loan; 8],
  joins: [(u8, u8, u8?); 2],
  limits: [u8; 3],
) {
  var trek = camps.village()

  // Whoever joins the mules shares the walkers' camp, but doesn't keep with them on the way.
  for edit day in trek.days { day.parties[mules].route.speed = 4000 }
  for index, person in trek.carriers.keys() {
    trek.carriers[person].limit = 1000 * Int(limits[index] % 8)
    pack(edit trek, "Pack {index}", :bag, 100, on(person))
    pack(edit trek, "Thing {index}", :gear, 500 + 1000 * index, on(person))
  }

  pack(edit trek, "Sack", :bag, 200, on(camps.luis))
  lend(edit trek, loans)
  for (day, carrier, party) in joins { variations.apply(edit trek, :join(day, carrier, party)) }
  for day in 0..trek.days.size {
    for proposal in all_proposals(trek, day) { expect_handovers_set_off(trek, day, proposal) }
  }
}
