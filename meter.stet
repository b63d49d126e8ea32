// Adjusting a lot to the moisture meter.

part of beds

// What a meter's reading showed.
pub data Measurement {
  // The moisture that the pile as a whole had just before, leaving out a reading that this
  // replaced.
  expected: Int,
  // A rough guide to the lot's true pace, from 1 to 400. There's none if, since its last reading,
  // this coffee was expected to lose under 10 g of water for each 100 g of dry matter, or is found
  // to have lost none, or any of it has been on a bed at a pace other than its lot's present one.
  suggested_pace: Int?,
}

// Adjusts the coffee that a lot has in one place to the moisture of a sample of its whole
// depth, which is from 0 to 8,000. Its water is scaled to match, and its weight follows.
//
// Its hold starts again, unless the reading is within 50 of what was expected and every layer is
// still in range. If it leaves any layer damp and none was, every minute since the coffee's last
// reading becomes damp time, which can bring a warning at once.
//
// A further reading of the pile replaces this one, as if it had never been entered, until a minute
// passes, the pile is raked, or coffee leaves or joins it. So enter the mean of several samples. A
// pace or a range that's set in between stays set, with its usual effects.
//
// It never changes the pace. To take its suggestion, call set_pace.
export fn Farm.measure(edit self, lot: Int, place: Place, moisture: Int) -> Measurement
    fails Problem {
  claim keeps_terms(@piles, old @piles)
  claim if fails { identical(self, old self) }
  claim succeeds
    == (0 <= moisture <= layer.max_moisture and any pile in old @piles { pile.is_at(lot, place) })

  // That pile has just that moisture and the same dry matter, and no other pile has changed. It
  // starts from where its final readings left it.
  claim identical(@beds, old @beds) and lies_as_before(@piles, old @piles)
  claim if succeeds {
    every at, was in old @piles {
      if was.is_at(lot, place) {
        unread = rolled_back(was.batch)
        is_measured(@piles[at].batch, unread, moisture)
          and result.expected == unread.moisture()
          and result.suggested_pace == batch.pace_suggested_by(unread, moisture)
      } else {
        @piles[at] == was
      }
    }
  }

  // No more is ever undone than a reading that wasn't final.
  claim every at, was in old @piles {
    has_no_better_clocks(@piles[at].batch, rolled_back(was.batch), elapsed: 0)
  }

  // If it finds a damp layer in coffee that had none, every minute since the last reading counts.
  claim every at, was in old @piles {
    unread = rolled_back(was.batch)
    if succeeds and was.is_at(lot, place) and @piles[at].batch.is_damp() and not unread.is_damp() {
      @piles[at].batch.state.damp_minutes == unread.state.worst_damp_minutes
    }
  }

  reading = Moisture.of(moisture) else fail :bad_moisture
  at = @find_pile(lot, place)
  expected = rolled_back(@piles[at].batch).moisture()
  suggested_pace = @piles[at].batch.measure(reading)
  Measurement { expected, suggested_pace }
}

// A reading that's replaced at once leaves no trace, in the next one's answer or on the farm.
// Nothing calls this. It's here to be proved, since a claim can't make two calls that edit a farm.
pub fn replaced_reading_leaves_no_trace(
  farm: Farm,
  lot: Int,
  place: Place,
  mistake: Int,
  moisture: Int,
) -> Bool fails Problem {
  claim if succeeds { result }

  var careless = copy farm, careful = copy farm
  _ = careless.measure(lot, place, mistake)
  answer = careless.measure(lot, place, moisture)
  answer == careful.measure(lot, place, moisture) and careless == careful
}

// Has all of a lot's coffee dry at this pace from now on, which is from 1 to 400. A lot that was
// split from it earlier keeps its own.
export fn Farm.set_pace(edit self, lot: Int, pace_percent: Int) fails Problem {
  claim if fails { identical(self, old self) }
  claim succeeds == (1 <= pace_percent <= 400 and (old self).has_lot(lot))

  // Nothing changes but that lot's pace.
  claim identical(@beds, old @beds) and @piles.size == (old @piles).size
  claim if succeeds {
    every at, was in old @piles {
      if was.lot == lot {
        @piles[at].is_at(lot, was.place)
          and batch.has_new_pace(@piles[at].batch, was.batch, pace_percent)
      } else {
        @piles[at] == was
      }
    }
  }

  claim no_pile_has_better_clocks(@piles, old @piles, elapsed: 0)

  pace = Pace.of(pace_percent) else fail :bad_terms
  if not @has_lot(lot) { fail :unknown_lot }
  for edit pile in @piles {
    if pile.lot == lot { pile.batch.set_pace(pace) }
  }
}
