// Changing a lot's target range for a new buyer.

part of beds

// Gives all of a lot's coffee this target range from now on, including both ends. Each is from 0 to
// 8,000, and low is at most high. A lot that was split from it earlier keeps its own.
//
// The time that it has held is kept if the new range includes the old one. Otherwise its hold
// starts again, even if every layer is in the new range, and that can't be undone.
export fn Farm.set_range(edit self, lot: Int, low: Int, high: Int) fails Problem {
  claim if fails { identical(self, old self) }
  claim succeeds == (0 <= low <= high <= 8000 and (old self).has_lot(lot))

  // Nothing changes but that lot's range, and the holds that this starts again.
  claim identical(@beds, old @beds) and @piles.size == (old @piles).size
  claim if succeeds {
    every at, was in old @piles {
      if was.lot == lot {
        @piles[at].is_at(lot, was.place)
          and batch.has_new_range(@piles[at].batch, was.batch, low, high)
      } else {
        @piles[at] == was
      }
    }
  }

  if not batch.is_sound_range(low, high) { fail :bad_terms }
  if not @has_lot(lot) { fail :unknown_lot }
  for edit pile in @piles {
    if pile.lot == lot { pile.batch.set_range(low, high) }
  }
}
