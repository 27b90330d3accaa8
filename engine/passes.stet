// Counts how often tokens leave each step in one report, so that an endless loop can be refused.

part proofs/passes

import ./layout { StepIndex }

// A step, and the indexes of the items that a token there is inside. Passes are counted apart for
// each place, so a long list adds none to any one count. A loop around a for-each step comes back
// to the same places, and is caught like any other.
pub data Place { step: StepIndex, indexes: List<Size> }

// Most places are outside any item, and a number is a much faster key than a Place.
pub type Passes { outside: Map<StepIndex, Int>, in_items: Map<Place, Int> }

pub fn Passes.new() -> Passes { Passes { outside: Map(), in_items: Map() } }

pub spec fn Passes.at(self, place: Place) -> Int {
  if place.indexes.size == 0 {
    @outside.get(place.step) else 0
  } else {
    @in_items.get(place) else 0
  }
}

pub fn Passes.count(self, place: Place) -> Int {
  if place.indexes.is_empty() {
    @outside.get(place.step) else 0
  } else {
    @in_items.get(place) else 0
  }
}

// Counts one more pass, and returns how many that place has now had.
pub fn Passes.add(edit self, place: Place) -> Int {
  claim result == @at(place)
  claim every other: Place { @at(other) == (old self).at(other) + Int(other == place) }

  edit count = if place.indexes.is_empty() {
    @outside.get_or_insert(place.step, 0)
  } else {
    @in_items.get_or_insert(place, 0)
  }

  count += 1
  count
}
