// Where everything is on one day: which bags it's in, and who carries those.
import json { Json }

pub type ItemId = distinct Int
pub type CarrierId = distinct Int

// A person's whole load counts as `top`.
pub type Side = left | right | top

// Where an outermost thing hangs.
pub type Hook = left_behind | on(carrier: CarrierId, side: Side)

pub fn Hook.carrier(self) -> CarrierId? {
  if self is :on(carrier, _) { carrier } else { none }
}

// What a thing can be put into, or hung on.
pub type Holder = hook(Hook) | bag(ItemId)

pub data Move { item: ItemId, to: Holder }

// A thing's full address. `bags` has every bag around it, the outermost first, so finding its
// carrier or weighing a bag never has to follow a chain.
pub data Spot { hook: Hook, bags: List<ItemId> = [] }

pub fn Spot.holder(self) -> Holder {
  if @bags.last() is some(bag) { :bag(bag) } else { :hook(@hook) }
}

fn Spot.without(self, bag: ItemId, depth: Size) -> Spot {
  if @bags.get(depth) != bag { return self }
  Spot { hook: @hook, bags: @bags[..depth] + @bags[depth + 1..] }
}

fn Spot.off(self, carrier: CarrierId) -> Spot {
  Spot { hook: if @hook.carrier() == carrier { :left_behind } else { @hook }, bags: @bags }
}

// It's on the same side of that carrier, inside the copies of the same bags.
spec fn is_copy_of(
  twin: Spot,
  spot: Spot,
  carrier: CarrierId,
  copies: Map<ItemId, ItemId>,
) -> Bool {
  twin.hook == (if spot.hook is :on(_, side) { Hook.on(carrier, side) } else { spot.hook })
    and twin.bags.size == spot.bags.size
    and every depth, bag in spot.bags { copies.get(bag) == twin.bags[depth] }
}

fn Spot.copied(self, carrier: CarrierId, copies: Map<ItemId, ItemId>) -> Spot {
  claim is_copy_of(result, self, carrier, copies)

  Spot {
    hook: if @hook is :on(_, side) { :on(carrier, side) } else { :left_behind },
    bags: @bags.map(bag => copies[bag]),
  }
}

pub type Packing { pub readonly spots: Map<ItemId, Spot> = Map() }
  // Each bag around a thing is on the same hook, and inside the bags that are listed before it. So
  // what's in a bag is where the bag is, and no bag is inside itself.
  claim every _, spot in @spots {
    every depth in 0..spot.bags.size { is_listed_rightly(@spots, spot, depth) }
  },
    "a thing isn't where its bag is"

pub Packing is Json

spec fn is_listed_rightly(spots: Map<ItemId, Spot>, spot: Spot, depth: Int) -> Bool {
  0 <= depth < spot.bags.size
    and spots.get(spot.bags[depth]) is some(outer)
    and outer.hook == spot.hook
    and outer.bags == spot.bags[..depth]
}

pub proof fn no_bag_is_inside_itself(packing: Packing, bag: ItemId) {
  claim if packing.spots.get(bag) is some(spot) { not spot.bags.has(bag) }
}

pub fn Packing.new() -> Packing { Packing {} }

pub data InsideItself {}

// The spot of whatever is put straight into the holder.
pub fn Packing.spot_in(self, holder: Holder) -> Spot {
  match holder {
    :hook(hook) => Spot { hook }
    :bag(bag) => Spot { hook: @spots[bag].hook, bags: @spots[bag].bags + [bag] }
  }
}

// These two say what the claims below mean by `holder` and `spot_in`. As claims on those functions,
// they would slow down the proof of `move`.
pub proof fn the_innermost_bag_holds_a_thing(spot: Spot) {
  claim match spot.holder() {
    :hook(hook) => spot.bags.is_empty() and hook == spot.hook
    :bag(bag) => not spot.bags.is_empty() and bag == spot.bags[spot.bags.size - 1]
  }
}

pub proof fn a_holder_holds_what_is_put_in_it(packing: Packing, holder: Holder) {
  claim if packing.spot_in(holder) returns spot { spot.holder() == holder }
}

pub fn Packing.add(edit self, item: ItemId, holder: Holder) {
  require not @spots.has(item)

  claim @spots.get(item) == (old self).spot_in(holder)
  claim every other: ItemId {
    other == item or @spots.get(other) == (old @spots).get(other)
  }

  @spots[item] = @spot_in(holder)
}

pub spec fn are_distinct(copies: Map<ItemId, ItemId>) -> Bool {
  every one, twin in copies {
    every other, its_twin in copies { one == other or twin != its_twin }
  }
}

// Gives the carrier a copy of that load, in the same order. `copies` has a new id for each thing.
pub fn Packing.add_copies(
  edit self,
  load: Packing,
  carrier: CarrierId,
  copies: Map<ItemId, ItemId>,
) {
  require load.spots.all((id, _) => copies.get(id) is some(twin) and not @spots.has(twin))
  proved require are_distinct(copies)

  claim every id, spot in old @spots { @spots.get(id) == spot }
  claim every id, spot in load.spots {
    @spots.get(copies[id]) is some(twin) and is_copy_of(twin, spot, carrier, copies)
  }

  claim every twin, _ in @spots {
    (old @spots).has(twin) or any id, _ in load.spots { copies[id] == twin }
  }

  for id, spot in load.spots {
    invariant every key, was in old @spots { @spots.get(key) == was }
    invariant every key, done in load.spots {
      _rest.has(key)
        or (@spots.get(copies[key]) is some(twin) and is_copy_of(twin, done, carrier, copies))
    }

    invariant every twin, _ in @spots {
      (old @spots).has(twin)
        or any key, _ in load.spots { not _rest.has(key) and copies[key] == twin }
    }

    @spots[copies[id]] = spot.copied(carrier, copies)
  }

  prove every id, spot in load.spots {
    every depth in 0..spot.bags.size { is_listed_rightly(@spots, @spots[copies[id]], depth) }
  } by {
    a_copy_is_in_its_bag(load, id, depth, @spots, carrier, copies)
  }
}

proof fn a_copy_is_in_its_bag(
  load: Packing,
  id: ItemId,
  depth: Int,
  spots: Map<ItemId, Spot>,
  carrier: CarrierId,
  copies: Map<ItemId, ItemId>,
) {
  require load.spots.has(id) and 0 <= depth < load.spots[id].bags.size
  require every key, spot in load.spots {
    copies.get(key) is some(twin)
      and spots.get(twin) is some(now)
      and is_copy_of(now, spot, carrier, copies)
  }

  claim is_listed_rightly(spots, spots[copies[id]], depth)
}

// Moves a thing, along with all that's in it.
pub fn Packing.move(edit self, item: ItemId, holder: Holder) {
  require @spots.has(item)

  claim fails == (holder is :bag(bag) and (bag == item or (old @spots)[bag].bags.has(item)))
  claim if fails { identical(self, old self) }
  claim if succeeds { @spots.get(item) == (old self).spot_in(holder) }

  // Nothing is lost or added. Whatever else there is stays in the bag or on the hook that held it.
  claim every other: ItemId { @spots.has(other) == (old @spots).has(other) }
  claim every other, spot in old @spots { other == item or @spots[other].holder() == spot.holder() }

  target = @spot_in(holder)
  if target.bags.has(item) { fail InsideItself {} }

  depth = @spots[item].bags.size
  var moved = Map<ItemId, Spot>()
  for id, spot in @spots {
    moved[id] = if id == item or spot.bags.has(item) {
      Spot { hook: target.hook, bags: target.bags + spot.bags[depth..] }
    } else {
      spot
    }
  }

  @spots = moved
}

// Removes one thing. If it's a bag, what it held stays where the bag was.
pub fn Packing.remove(edit self, item: ItemId) {
  require @spots.has(item)

  claim not @spots.has(item)
  claim every other, spot in old @spots {
    other == item or (@spots.get(other) is some(kept) and kept.hook == spot.hook)
  }

  // What it held goes to whatever held it, and nothing else is unpacked.
  claim every other, spot in old @spots {
    other == item
      or @spots[other].holder()
        == if spot.holder() == :bag(item) { (old @spots)[item].holder() } else { spot.holder() }
  }

  depth = @spots[item].bags.size
  var kept = Map<ItemId, Spot>()
  for id, spot in @spots {
    invariant every key: ItemId {
      kept.has(key) == (key != item and @spots.has(key) and not _rest.has(key))
    }

    invariant every key, done in kept { done == @spots[key].without(item, depth) }

    if id != item { kept[id] = spot.without(item, depth) }
  }

  @spots = kept
}

// Leaves a carrier's whole load behind, still packed in its bags.
pub fn Packing.unload(edit self, carrier: CarrierId) {
  claim every _, spot in @spots { spot.hook.carrier() != carrier }

  // Nothing is lost or unpacked, and nobody else's load changes.
  claim every id, spot in old @spots {
    @spots.get(id) is some(now)
      and now.bags == spot.bags
      and now.hook
        == if spot.hook is :on(who, _) and who == carrier { :left_behind } else { spot.hook }
  }

  var unloaded = Map<ItemId, Spot>()
  for id, spot in @spots {
    invariant every key: ItemId {
      unloaded.has(key) == (@spots.has(key) and not _rest.has(key))
    }

    invariant every key, done in unloaded { done == @spots[key].off(carrier) }

    unloaded[id] = spot.off(carrier)
  }

  @spots = unloaded
}

// Just what these carry, where none stands for what's left behind.
pub fn Packing.part_with(self, chosen: [CarrierId?]) -> Packing {
  Packing { spots: @spots.filter((_, spot) => chosen.has(spot.hook.carrier())) }
}
