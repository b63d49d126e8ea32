// Time passing, and the daily work that leaves coffee where it is.

part of beds

// A year. A longer spell is a mistake, such as a timestamp, and would keep the caller waiting.
export const max_minutes = 366 * 24 * 60

type Minutes = Int where 0 <= it <= max_minutes

// Lets some minutes of steady weather go by. Two calls give just what one longer call would.
export fn Farm.pass_time(edit self, minutes: Int, weather: Weather) fails Problem {
  claim keeps_terms(@piles, old @piles)
  claim if fails { identical(self, old self) }
  claim lies_as_before(@piles, old @piles)
  claim if succeeds { no_pile_has_better_clocks(@piles, old @piles, minutes) }
  claim identical(@beds, old @beds)
  claim succeeds == (0 <= minutes <= max_minutes and weather.is_possible())

  // The whole spell reaches every pile, and no pile's drying depends on any other's.
  claim if succeeds {
    every at, was in old @piles {
      has_dried(@piles[at].batch, was.batch, pulls_due(was, @beds, weather), minutes)
    }
  }

  // In a tank or the store, no weather changes a layer's water or makes ready coffee unready.
  claim every at, was in old @piles {
    was.place is :section(_) or has_kept(@piles[at].batch, was.batch)
  }

  // Without sun, coffee never loses water to saturated air.
  claim every at, was in old @piles {
    if weather.humidity_percent == 100 and (weather.sun_watts == 0 or is_under_tarp(was, @beds)) {
      layer.has_lost_no_water(@piles[at].batch.state.layers, was.batch.state.layers)
    }
  }

  // Coffee remembers its pace if it spends a minute on a bed, and otherwise doesn't.
  claim every at, was in old @piles {
    @piles[at].batch.state.last_reading
      == if succeeds and minutes > 0 and was.place is :section(_) {
        was.batch.state.last_reading.after_bed_time(was.batch.terms.pace_percent)
      } else {
        was.batch.state.last_reading
      }
  }

  duration = Minutes.of(minutes) else fail :bad_minutes
  possible = PossibleWeather.of(weather) else fail :bad_weather
  for edit pile in @piles {
    pile.batch.pass_time(duration, pulls_on(pile, @beds, possible))
    if duration > 0 and pile.place is :section(_) { pile.batch.note_bed_time() }
  }
}

spec fn is_under_tarp(pile: Pile, beds: Map<Int, SoundBed>) -> Bool {
  pile.place is :section(section) and beds.get(section.bed) is some(under) and under.is_covered
}

// A pile dries at its lot's pace, under its own bed's tarp or roof, and by its own depth. This is
// kept apart from `pulls_on`, so that one slip can't change both.
spec fn pulls_due(pile: Pile, beds: Map<Int, SoundBed>, weather: PossibleWeather) -> Pulls {
  pace = pile.batch.terms.pace_percent
  if pile.place is :section(section) and beds.get(section.bed) is some(under) {
    drying.on_bed(weather, under.shelter(), bed.load(under, pile.batch.dry_grams), pace)
  } else {
    drying.shut_in(weather, pace)
  }
}

fn pulls_on(pile: Pile, beds: Map<Int, SoundBed>, weather: PossibleWeather) -> Pulls {
  proved require fits(beds, pile.place, pile.batch.dry_grams)
  claim result == pulls_due(pile, beds, weather)

  pace = pile.batch.terms.pace_percent
  match pile.place {
    :tank | :store => drying.shut_in(weather, pace)
    :section(section) => {
      under = beds[section.bed]
      drying.on_bed(weather, under.shelter(), bed.load(under, pile.batch.dry_grams), pace)
    }
  }
}

// Remixes the layers on one section, if there's any coffee on it.
export fn Farm.rake(edit self, section: Section) fails Problem {
  claim keeps_terms(@piles, old @piles)
  claim if fails { identical(self, old self) }
  claim lies_as_before(@piles, old @piles)
    and no_pile_has_better_clocks(@piles, old @piles, elapsed: 0)
  claim identical(@beds, old @beds)
  claim succeeds == fits(old @beds, :section(section), 0)
  claim if succeeds {
    every at, was in old @piles {
      if was.place == :section(section) {
        is_raked(@piles[at].batch, was.batch)
      } else {
        @piles[at] == was
      }
    }
  }

  _ = @bed_of(section)
  for edit pile in @piles {
    if pile.place == :section(section) { pile.batch.rake() }
  }
}

// Rakes each section that a lot is on.
export fn Farm.rake_lot(edit self, lot: Int) fails Problem {
  claim keeps_terms(@piles, old @piles)
  claim if fails { identical(self, old self) }
  claim lies_as_before(@piles, old @piles)
    and no_pile_has_better_clocks(@piles, old @piles, elapsed: 0)
  claim identical(@beds, old @beds)
  claim succeeds == (old self).has_lot(lot)
  claim every at, was in old @piles {
    if was.lot == lot and was.place is :section(_) {
      is_raked(@piles[at].batch, was.batch)
    } else {
      @piles[at] == was
    }
  }

  if not @has_lot(lot) { fail :unknown_lot }
  for edit pile in @piles {
    if pile.lot == lot and pile.place is :section(_) { pile.batch.rake() }
  }
}

// Pulls a tarp over a bed, or takes it off. It keeps out the rain, the sun and most of the air.
export fn Farm.set_covered(edit self, bed_id: Int, is_covered: Bool) fails Problem {
  claim keeps_terms(@piles, old @piles)
  claim if fails { identical(self, old self) }
  claim identical(@piles, old @piles) and keeps_other_beds(@beds, old @beds, bed_id)
  claim succeeds == (old @beds).has(bed_id)

  // Only the tarp changes. The bed keeps its roof and its size.
  claim if (old @beds).get(bed_id) is some(was) {
    @beds.get(bed_id) is some(now) and now == Bed { ..was, is_covered }
  }

  found = @beds.get(bed_id) else fail :unknown_bed
  @beds[bed_id] = Bed { ..found, is_covered }
}
