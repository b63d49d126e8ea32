// What the planner can ask about the farm as it is now.

part of beds

import arrays

// The coffee that a lot has in one place.
pub data PileReport {
  place: Place,
  dry_grams: Int,
  // What a scale would show.
  weight_grams: Int,
  // Each layer's moisture, from the top down.
  layers: [Int; layer.layer_count],
  // How long every layer has been in the target range, without a break.
  steady_minutes: Int,
  // How long it has been damp, in all.
  damp_minutes: Int,
  is_ready: Bool,
}

// Lists the places where a lot has coffee, in the order that it came to them.
export fn Farm.piles_of(self, lot: Int) -> List<PileReport> fails Problem {
  if not @has_lot(lot) { fail :unknown_lot }
  @piles.filter(pile => pile.lot == lot).map(describe)
}

fn describe(pile: Pile) -> PileReport {
  batch = pile.batch
  PileReport {
    place: pile.place,
    dry_grams: batch.dry_grams,
    weight_grams: batch.weight_grams(),
    layers: arrays.map(batch.layers, each => each.moisture()),
    steady_minutes: batch.steady_minutes,
    damp_minutes: batch.damp_minutes,
    is_ready: batch.is_ready(),
  }
}
