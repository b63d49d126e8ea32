// Changing a lot's target range for a new buyer.

part of beds

// Gives all of a lot's coffee this target range from now on, including both ends. Each is from 0 to
// 8,000, and low is at most high. A lot that was split from it earlier keeps its own.
//
// The time that it has held is kept if the new range includes the old one. Otherwise its hold
// starts again, even if every layer is in the new range, and that can't be undone.
export fn Farm.set_range(edit self, lot: Int, low: Int, high: Int) fails Problem {
  claim if fails { identical(self, old self) }
  claim succeeds == (0 <= low <= high <= 8000 and (old self).has_lot(lot))

  // Nothing changes but that lot's range, and the holds that this starts again.
  claim identical(@beds, old @beds) and @piles.size == (old @piles).size
  claim if succeeds {
    every at, was in old @piles {
      if was.lot == lot {
        @piles[at].is_at(lot, was.place)
          and batch.has_new_range(@piles[at].batch, was.batch, low, high)
      } else {
        @piles[at] == was
      }
    }
  }

  // No pile's weight, moisture, damp time or warning changes, and none gains time toward its hold.
  claim no_pile_has_better_clocks(@piles, old @piles, elapsed: 0)
  claim every at, was in old @piles { is_as_wet(@piles[at].batch, was.batch) }

  // Coffee that wasn't in its old range has its whole hold ahead of it.
  claim every at, was in old @piles {
    batch.all_within(was.batch.state.layers, was.batch.terms)
      or @piles[at].batch.state.steady_minutes == 0
  }

  // A range that's no narrower at either end costs no time, and ready coffee stays ready.
  claim every at, was in old @piles {
    if low <= was.batch.terms.low and was.batch.terms.high <= high {
      @piles[at].batch.state.steady_minutes == was.batch.state.steady_minutes
        and (@piles[at].batch.is_ready() or not was.batch.is_ready())
    }
  }

  if not batch.is_sound_range(low, high) { fail :bad_terms }
  if not @has_lot(lot) { fail :unknown_lot }
  for edit pile in @piles {
    if pile.lot == lot { pile.batch.set_range(low, high) }
  }
}

spec fn is_as_wet(later: Batch, earlier: Batch) -> Bool {
  later.weight_grams() == earlier.weight_grams()
    and later.state.layers == earlier.state.layers
    and later.is_damp() == earlier.is_damp()
    and later.state.damp_minutes == earlier.state.damp_minutes
    and is_overdue(later) == is_overdue(earlier)
}
