// Correcting a lot from the moisture meter.

part of beds

// Has all of a lot's coffee dry at this pace from now on, which is from 1 to 400. A lot that was
// split from it earlier keeps its own.
export fn Farm.set_pace(edit self, lot: Int, pace_percent: Int) fails Problem {
  claim if fails { identical(self, old self) }
  claim succeeds == (1 <= pace_percent <= 400 and (old self).has_lot(lot))

  // Nothing changes but that lot's pace.
  claim identical(@beds, old @beds) and @piles.size == (old @piles).size
  claim if succeeds {
    every at, was in old @piles {
      if was.lot == lot {
        @piles[at].is_at(lot, was.place)
          and batch.has_new_pace(@piles[at].batch, was.batch, pace_percent)
      } else {
        @piles[at] == was
      }
    }
  }

  pace = Pace.of(pace_percent) else fail :bad_terms
  if not @has_lot(lot) { fail :unknown_lot }
  for edit pile in @piles {
    if pile.lot == lot { pile.batch.set_pace(pace) }
  }
}
