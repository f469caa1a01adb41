// Proposes small repackings for one day: a single move, or two things that trade places.
import ./morning { Morning }
import ./own_packs { OwnPacks }
import ./packing { CarrierId, Holder, Hook, ItemId, Move }
import ./problems { Problem, problems_of, size_of, stranded_things }
import ./trek { Trek }

// A choice of two is enough to get around something that the outfitter would rather not move.
const proposals_per_problem = 2

// `remaining` is the size that the problem would still have, which is 0 if this solves it.
pub data Proposal { problem: Problem, moves: List<Move>, remaining: Int }

// A proposal, and what it's ranked by.
data Candidate { proposal: Proposal, others_solved: Int, is_natural: Bool, grams_moved: Int }

// Returns the best ways to solve the problem, or else to lessen it.
pub fn proposals_for(trek: Trek, morning: Morning, problem: Problem) -> List<Proposal> {
  source = match problem.trouble {
    :overloaded(id) | :unbalanced(id) | :stranded(id, _) => some(id)
    :missing(need) => morning.day.carrier_of(need.item)
    // No repacking helps these.
    :runs_out(_) | :no_eaters(_) | :no_route(_) | :benighted(_) | :absent(_, _) => return []
  }

  packs = OwnPacks.new(trek, morning.day)
  pairs =
    morning.carriers.keys().map(other => Pair.new(trek, packs, morning, problem, source, other))
  var found = pairs.flat_map(pair => pair.single_moves())
  if not found.any(candidate => candidate.proposal.remaining == 0) {
    found.append(pairs.flat_map(pair => pair.trades()))
  }

  found.sort_by(
    candidate => (
      candidate.proposal.remaining,
      candidate.proposal.moves.size,
      -candidate.others_solved,
      not candidate.is_natural,
      candidate.grams_moved,
    )
  )
  found.first_items(proposals_per_problem).map(candidate => candidate.proposal)
}

fn is_nothing_worse(before: [Problem], after: [Problem]) -> Bool {
  after.all(problem => problem.size <= size_of(before, problem.trouble))
}

// A thing may only fail to set off if it already did, and hasn't changed hands. The warnings' sizes
// don't show that, since a trade can change which things they're about and leave them the same.
fn is_nothing_dropped(before: Morning, after: Morning) -> Bool {
  before.day.packing.spots.all((id, _) => {
    after.is_taken(id)
      or (not before.is_taken(id) and after.day.carrier_of(id) == before.day.carrier_of(id))
  })
}

// The carrier who has the problem, and one to repack with, who may be the same. `source` is none if
// the problem is about a thing that's left behind.
type Pair {
  trek: read Trek,
  packs: read OwnPacks,
  morning: Morning,
  problem: Problem,
  source: CarrierId?,
  other: CarrierId,
  before: List<Problem>,
}

fn Pair.new(
  trek: Trek,
  packs: OwnPacks,
  whole: Morning,
  problem: Problem,
  source: CarrierId?,
  other: CarrierId,
) -> Pair {
  morning = whole.part_with([source, other])
  Pair { trek, packs, morning, problem, source, other, before: problems_of(morning) }
}

fn Pair.single_moves(self) -> List<Candidate> {
  var found = @moves_to(@suspects(), @other)

  // A light side can also be made up from someone else's load.
  if @problem.trouble is :unbalanced(animal) and animal != @other {
    found.append(@moves_to(@things_on(@other), animal))
  }

  found
}

fn Pair.moves_to(self, items: [ItemId], carrier: CarrierId) -> List<Candidate> {
  var found = List<Candidate>()
  for item in items {
    for side in @trek.carriers[carrier].sides() {
      hook = Hook.on(carrier, side)
      if hook != @hook_of(item) and @judge([@move_to(item, hook)]) is some(candidate) {
        found.push(candidate)
      }
    }
  }

  found
}

fn Pair.trades(self) -> List<Candidate> {
  // Nothing is ever left behind to make room.
  if @source is none { return [] }

  var found = List<Candidate>()
  theirs = @things_on(@other)
  for item in @suspects() {
    for partner in theirs {
      (here, there) = (@hook_of(item), @hook_of(partner))
      if here == there or (@source == @other and Int(partner) < Int(item)) { continue }
      moves = [@move_to(item, there, avoiding: partner), @move_to(partner, here, avoiding: item)]
      if @judge(moves) is some(candidate) { found.push(candidate) }
    }
  }

  found
}

// The source's things that it could help to move.
fn Pair.suspects(self) -> List<ItemId> {
  match @problem.trouble {
    :missing(need) => @morning.day.packing.spots[need.item].bags + [need.item]
    :stranded(carrier, _) => stranded_things(@morning, carrier)
    else => @things_on(@source)
  }
}

fn Pair.things_on(self, carrier: CarrierId?) -> List<ItemId> {
  @morning.day.packing.spots.filter_map((id, spot) => {
    if spot.hook.carrier() == carrier { id } else { none }
  })
}

fn Pair.hook_of(self, item: ItemId) -> Hook { @morning.day.packing.spots[item].hook }

fn Pair.bags_on(self, hook: Hook) -> List<ItemId> {
  @morning.day.packing.spots.filter_map((id, spot) => {
    is_hung_there = spot.hook == hook and spot.bags.is_empty()
    if is_hung_there and @trek.items[id].kind is :bag { id } else { none }
  })
}

fn Pair.bag_for(self, item: ItemId, hook: Hook, avoiding: ItemId?) -> ItemId? {
  bags = @bags_on(hook).filter(bag => {
    bag != avoiding and @morning.night.is_in_time_for(@morning.day, bag, item)
  })

  @packs.best_of(bags)
}

// What was hung straight on a carrier is hung again, and so is someone's usual pack. Anything else
// goes in a bag if there is one.
fn Pair.move_to(self, item: ItemId, hook: Hook, avoiding: ItemId? = none) -> Move {
  hangs = @morning.day.packing.spots[item].holder() is :hook(:on(_, _)) or @packs.must_hang(item)
  to = if not hangs and @bag_for(item, hook, avoiding) is some(bag) {
    Holder.bag(bag)
  } else {
    Holder.hook(hook)
  }

  Move { item, to }
}

// Returns none unless the moves lessen the problem, and neither cause nor worsen any other.
fn Pair.judge(self, moves: [Move]) -> Candidate? {
  if moves.any(move => @packs.forbid(@morning.day.packing, move)) { return none }
  repacked = @morning.after(moves) catch _ { panic("a thing only moves to another hook") }
  after = problems_of(repacked)
  remaining = size_of(after, @problem.trouble)
  if remaining >= @problem.size or not is_nothing_worse(@before, after) { return none }
  if not is_nothing_dropped(@morning, repacked) { return none }

  // It's simplest to level a mule with its own load, and to give a thing to whoever needs it.
  is_natural = if @problem.trouble is :missing(need) {
    need.when.who() == @other
  } else {
    @source == @other
  }

  Candidate {
    proposal: Proposal { problem: @problem, moves, remaining },
    others_solved: @before.size - after.size,
    is_natural,
    grams_moved: moves.sum(move => @morning.weight_of(move.item, 0)),
  }
}
