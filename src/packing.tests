const pannier = ItemId(0)
const kitchen_box = ItemId(1)
const stove = ItemId(2)
const mule = Hook.on(CarrierId(1), :left)
const cook = Hook.on(CarrierId(2), :top)

fn stove_in_box_in_pannier() -> Packing {
  var packing = Packing.new()
  packing.add(pannier, :hook(mule))
  packing.add(kitchen_box, :bag(pannier))
  packing.add(stove, :bag(kitchen_box))
  packing
}

test "what's in a bag goes where the bag goes" {
  var packing = stove_in_box_in_pannier()
  packing.move(kitchen_box, :hook(cook))
  expect packing.spots[stove] == Spot { hook: cook, bags: [kitchen_box] }
  expect packing.spots[pannier] == Spot { hook: mule }
}

test "a bag can't go inside itself, however deep" {
  var packing = stove_in_box_in_pannier()
  expect packing.move(pannier, :bag(each(pannier, kitchen_box))) fails InsideItself {}
}

test "removing a bag keeps what it held" {
  var packing = stove_in_box_in_pannier()
  packing.remove(kitchen_box)
  expect packing.spots[stove] == Spot { hook: mule, bags: [pannier] }
}

test "an unloaded carrier's things stay in their bags" {
  var packing = stove_in_box_in_pannier()
  packing.unload(CarrierId(1))
  expect packing.spots[stove] == Spot { hook: :left_behind, bags: [pannier, kitchen_box] }
}

type Few = Int where 0 <= it < 5
type Step = nest(Few, Few) | hang(Few, Side) | remove(Few)

// The model only knows what holds each thing directly.
fn followed_upward(holders: Map<ItemId, Holder>, holder: Holder) -> Spot {
  match holder {
    :hook(hook) => Spot { hook }
    :bag(bag) => {
      outer = followed_upward(holders, holders[bag])
      Spot { hook: outer.hook, bags: outer.bags + [bag] }
    }
  }
}

test "any steps agree with a model of who holds what" (steps: List<Step>) {
  var packing = Packing.new(), holders = Map<ItemId, Holder>()
  for number in 0..5 {
    packing.add(ItemId(number), :hook(cook))
    holders[ItemId(number)] = :hook(cook)
  }

  for step in steps {
    match step {
      :nest(inner, outer) if holders.has(ItemId(inner)) and holders.has(ItemId(outer)) => {
        (item, holder) = (ItemId(inner), Holder.bag(ItemId(outer)))
        if followed_upward(holders, holder).bags.has(item) {
          expect packing.move(item, holder) fails InsideItself {}
        } else {
          packing.move(item, holder)
          holders[item] = holder
        }
      }
      :hang(number, side) if holders.has(ItemId(number)) => {
        packing.move(ItemId(number), :hook(:on(CarrierId(1), side)))
        holders[ItemId(number)] = :hook(:on(CarrierId(1), side))
      }
      :remove(number) if holders.swap_remove(ItemId(number)) is some(outer) => {
        packing.remove(ItemId(number))
        for id in holders.keys() {
          if holders[id] == :bag(ItemId(number)) { holders[id] = outer }
        }
      }
      else => {}
    }

    expect packing.spots.size == holders.size
    for id, holder in holders { expect packing.spots[id] == followed_upward(holders, holder) }
  }
}
