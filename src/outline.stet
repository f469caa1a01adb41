// One day's loads as an outline: each carrier, an animal's sides, and what's nested in those.
import ./morning { Morning }
import ./packing { CarrierId, Holder, Hook, ItemId }
import ./trek { Trek }

// A person has no sides, so their things come straight below their own row.
pub type Subject = carrier(CarrierId) | hook(Hook) | item(ItemId)

// `grams` is the weight as the carrier sets off, with all that's below the row.
pub data Row { subject: Subject, depth: Size, grams: Int }

// The last part is what's left behind.
pub fn outline(trek: Trek, morning: Morning) -> List<Row> {
  var contents = Map<Holder, List<ItemId>>(), rows = List<Row>()
  for id, spot in morning.day.packing.spots { contents.get_or_insert(spot.holder(), []).push(id) }

  for id, carrier in trek.carriers {
    minute = morning.loading_time(id)
    rows.push(Row { subject: :carrier(id), depth: 0, grams: morning.load_of(id) })
    if carrier.kind is :person {
      add_contents(edit rows, morning, contents, :hook(:on(id, :top)), 1, minute)
      continue
    }

    for side in carrier.sides() { add_hook(edit rows, morning, contents, :on(id, side), 1) }
  }

  add_hook(edit rows, morning, contents, :left_behind, 0)
  rows
}

type Contents = Map<Holder, List<ItemId>>

fn add_hook(edit rows: List<Row>, morning: Morning, contents: Contents, hook: Hook, depth: Size) {
  minute = morning.loading_time(hook.carrier())
  rows.push(Row { subject: :hook(hook), depth, grams: morning.load_on(hook, minute) })
  add_contents(edit rows, morning, contents, :hook(hook), depth + 1, minute)
}

fn add_contents(
  edit rows: List<Row>,
  morning: Morning,
  contents: Contents,
  holder: Holder,
  depth: Size,
  minute: Int,
) {
  ids = contents.get(holder) else return
  for id in ids {
    // Weighing a bag looks at every thing on the trek, so that's skipped for what holds nothing.
    grams = if contents.has(:bag(id)) {
      morning.weight_of(id, minute)
    } else {
      morning.grams_at(id, minute)
    }

    rows.push(Row { subject: :item(id), depth, grams })
    add_contents(edit rows, morning, contents, :bag(id), depth + 1, minute)
  }
}

pub fn title_of(trek: Trek, subject: Subject) -> Text {
  match subject {
    :carrier(id) => trek.carriers[id].name
    :hook(:left_behind) => "Left behind"
    :hook(:on(_, :left)) => "Left side"
    :hook(:on(_, :right)) => "Right side"
    :hook(:on(_, :top)) => "On top"
    :item(id) => trek.items[id].name
  }
}
