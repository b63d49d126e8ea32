// What the planner can ask about the farm as it is now.

part of beds

import arrays

// The coffee that a lot has in one place.
pub data PileReport {
  place: Place,
  dry_grams: Int,
  // What a scale would show.
  weight_grams: Int,
  // Each layer's moisture, from the top down.
  layers: [Int; layer.layer_count],
  // How long every layer has been in the target range, without a break.
  steady_minutes: Int,
  // How long it has been damp, in all.
  damp_minutes: Int,
  is_ready: Bool,
}

// Lists the places where a lot has coffee, in the order that it came to them.
export fn Farm.piles_of(self, lot: Int) -> List<PileReport> fails Problem {
  if not @has_lot(lot) { fail :unknown_lot }
  @piles.filter(pile => pile.lot == lot).map(describe)
}

fn describe(pile: Pile) -> PileReport {
  batch = pile.batch
  PileReport {
    place: pile.place,
    dry_grams: batch.dry_grams,
    weight_grams: batch.weight_grams(),
    layers: arrays.map(batch.layers, each => each.moisture()),
    steady_minutes: batch.steady_minutes,
    damp_minutes: batch.damp_minutes,
    is_ready: batch.is_ready(),
  }
}

// A section that could take more coffee.
pub data Space {
  section: Section,
  // The only lot that may use the room, or none if the section is empty.
  lot: Int?,
  // How much more dry matter it holds.
  room_dry_grams: Int,
}

// Lists each section that isn't full, bed by bed in the order that they were added.
export fn Farm.free_space(self) -> List<Space> {
  var spaces = List<Space>()
  for id, each in @beds {
    for number in 0..each.sections {
      section = Section { bed: id, number }
      lying = @pile_on(section)
      room_dry_grams = bed.capacity(each) - (lying?.batch.dry_grams else 0)
      if room_dry_grams > 0 {
        spaces.push(Space { section, lot: lying?.lot, room_dry_grams })
      }
    }
  }

  spaces
}
