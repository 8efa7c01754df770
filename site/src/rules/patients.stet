// The giants in the waiting room. The regulars are the five whose teeth are handmade.
import ./molar { Plan }
import ./plans

pub table Regular | title: Str        | complaint: Str {
  bramble         | "Old Bramble"     | "Ate an orchard, trees and all."
  brine           | "Captain Brine"   | "Bit a ship full of molasses."
  granite         | "Granny Granite"  | "Sucks on boulders after dinner."
  frost           | "Jarl Frostbeard" | "Chews glaciers, with syrup."
  cinder          | "Queen Cinder"    | "Drinks her toffee from the volcano."
}

pub fn Regular.plan(self) -> Plan {
  match self {
    :bramble => plans.zigzag
    :brine => plans.reefs
    :granite => plans.pearls
    :frost => plans.icefall
    :cinder => plans.switchbacks
  }
}

pub fn Regular.next(self) -> Regular? { Regular.all.get(Int(self) + 1) }
