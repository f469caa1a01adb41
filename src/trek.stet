// All that the outfitter enters about a trek.
import ./packing { CarrierId }
import ./units { Grams, Name }

// An animal's two sides may differ by its tolerance, and still count as balanced.
pub type CarrierKind = person | animal(tolerance: Grams)

pub data Carrier { name: Name, kind: CarrierKind, limit: Grams }

pub data Trek { title: Name, carriers: Map<CarrierId, Carrier> = Map() }

pub fn Trek.new() -> Trek { Trek { title: "New trek" } }
