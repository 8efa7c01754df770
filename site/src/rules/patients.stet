// The giants in the waiting room. The regulars are the five whose teeth are handmade.
import ./molar { Plan }
import ./numbers { Number }
import ./plans
import ./script { Script }
import ./walk_in { WalkIn }

pub table Regular | title: Str        | complaint: Str {
  bramble         | "Old Bramble"     | "Ate an orchard, trees and all."
  brine           | "Captain Brine"   | "Bit a ship full of molasses."
  granite         | "Granny Granite"  | "Sucks on boulders after dinner."
  frost           | "Jarl Frostbeard" | "Chews glaciers, with syrup."
  cinder          | "Queen Cinder"    | "Drinks her toffee from the volcano."
}

pub fn Regular.plan(self) -> Plan {
  match self {
    :bramble => plans.zigzag
    :brine => plans.reefs
    :granite => plans.pearls
    :frost => plans.icefall
    :cinder => plans.switchbacks
  }
}

pub fn Regular.next(self) -> Regular? { Regular.all.get(Int(self) + 1) }

pub type Patient = regular(Regular) | walk_in(Number)

// Only a walk-in comes with a demonstration.
pub data Chart { plan: Plan, demonstration: Script? = none }

// A walk-in's takes a moment to make, so keep it while they're the patient.
pub fn Patient.chart(self) -> Chart {
  match self {
    :regular(regular) => Chart { plan: regular.plan() }
    :walk_in(number) => {
      walk_in = WalkIn(number)
      Chart { plan: walk_in.plan, demonstration: walk_in.demonstration }
    }
  }
}

pub fn Patient.title(self) -> Text {
  match self {
    :regular(regular) => regular.title
    :walk_in(number) => "Walk-in No. {number.with_commas()}"
  }
}

pub fn Patient.next(self) -> Patient? {
  match self {
    :regular(regular) => :regular(try regular.next())
    :walk_in(number) => :walk_in(try Number.of(number + 1))
  }
}
