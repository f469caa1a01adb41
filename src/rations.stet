// How many are there to eat each ration, and so how much a meal asks for.
import ./day { Day, Eater, Need }
import ./night { Night }
import ./packing { CarrierId }
import ./trek { Carrier }

// For each of a day's rations, how many are there to eat it.
pub type Heads = Map<Need, Size>

fn eats_as(carrier: Carrier) -> Eater {
  if carrier.kind is :person { :person } else { :animal }
}

// Each ration has one head for every carrier of its kind who is there, whatever they carry.
pub spec fn are_heads_of(
  heads: Heads,
  carriers: Map<CarrierId, Carrier>,
  night: Night,
  day: Day,
) -> Bool {
  every need in day.needs {
    match need.per {
      none => true
      some(eater) => heads.get(need) is some(count)
        and count == carriers.entry_list().count(each => {
          (each.value.kind is :person) == (eater is :person)
            and night.is_present(day, each.key, need)
        })
    }
  }
}

pub fn count_heads(carriers: Map<CarrierId, Carrier>, night: Night, day: Day) -> Heads {
  claim are_heads_of(result, carriers, night, day)

  var heads = Map<Need, Size>()
  for need in day.needs {
    eater = need.per else continue
    heads[need] =
      carriers.count((id, carrier) => eats_as(carrier) == eater and night.is_present(day, id, need))
  }

  heads
}

pub spec fn asked_by(need: Need, heads: Heads) -> Int {
  if need.per is none { need.eaten } else { need.eaten * (heads.get(need) else 0) }
}

// Unlike a weight that's entered, a ration for many can be over a million kilograms.
pub type Helping = Int where it >= 0

// What the need asks for in all, whether or not its food is there.
pub fn helping_for(need: Need, heads: Heads) -> Helping {
  claim result == asked_by(need, heads)

  if need.per is none { need.eaten } else { need.eaten * heads[need] }
}
