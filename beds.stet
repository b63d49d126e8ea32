// Dries small lots of coffee on a farm's beds, for a planner that's written in C.
//
// Weights are in grams, and moisture is in hundredths of a percent of the whole weight. The planner
// chooses the ids of beds and lots.

part days, forecast, handling, meter, proofs/transfer, reports, target

must only panic explicitly

import ./batch {
  Batch, SoundTerms, Terms, has_dried, has_kept, has_no_better_clocks, is_fresh, is_measured,
  is_mix_of, is_overdue, is_raked, is_scoop_of, is_undisturbed, rolled_back,
}
import ./bed { Bed, SoundBed }
import ./drying { Pace, PossibleWeather, Pulls, Weather }
import ./layer { Grams, Moisture, max_grams }
import ./pile {
  Pile, Place, Section, all_dry_matter, dry_matter, dry_matter_at, keeps_terms, lies_as_before,
  no_pile_has_better_clocks,
}
import ./problem { Problem }

// The beds, and all the coffee that's on the farm. A lot exists while any of its coffee is here.
pub type Farm { beds: Map<Int, SoundBed>, piles: List<Pile> }
  claim all_dry_matter(@piles) <= max_grams

  // A section never has two lots on it, and a lot has only one pile in each place.
  claim every i in 0..@piles.size {
    every j in 0..@piles.size {
      if i != j and @piles[i].place == @piles[j].place {
        @piles[i].place is not :section(_) and @piles[i].lot != @piles[j].lot
      }
    }
  }

  // All of a lot's coffee is dried on the same terms.
  claim every a in @piles {
    every b in @piles { a.lot != b.lot or a.batch.terms == b.batch.terms }
  }

  // Coffee lies only on sections that exist and can hold it.
  claim every pile in @piles { fits(@beds, pile.place, pile.batch.dry_grams) }

  // Only set_pace and set_range change a lot's terms, though coffee that's blended into another lot
  // takes that one's. This is proved, but the C header lists any `every method` claim as not
  // proved. So each other export that changes a farm repeats it, and the header gives the true
  // verdict there.
  claim every method except [set_pace, set_range] { keeps_terms(@piles, old @piles) }

  // A call that's refused changes nothing. This is proved too, and each such export repeats it.
  claim every method {
    if fails { identical(self, old self) }
  }

spec fn fits(beds: Map<Int, SoundBed>, place: Place, dry_grams: Int) -> Bool {
  :section(section) = place else return true
  found = beds.get(section.bed) else return false
  0 <= section.number < found.sections and dry_grams <= bed.capacity(found)
}

spec fn keeps_other_beds(beds: Map<Int, SoundBed>, before: Map<Int, SoundBed>, id: Int) -> Bool {
  every other: Int { other == id or beds.get(other) == before.get(other) }
}

// Returns a farm with no beds and no coffee.
export fn Farm.new() -> Farm {
  claim result.beds.is_empty() and result.piles.is_empty()

  Farm { beds: Map(), piles: [] }
}

// Adds an empty bed, under an id that no other bed has.
export fn Farm.add_bed(edit self, id: Int, bed: Bed) fails Problem {
  claim keeps_terms(@piles, old @piles)
  claim if fails { identical(self, old self) }
  claim succeeds == (bed.is_sound() and not (old @beds).has(id))
  claim if succeeds { @beds.get(id) is some(added) and added == bed }
  claim keeps_other_beds(@beds, old @beds, id) and identical(@piles, old @piles)

  sound = SoundBed.of(bed) else fail :bad_bed
  if @beds.has(id) { fail :bed_exists }
  @beds[id] = sound
}

// Puts a new lot in its tank, as the scale and the meter found it. Returns its dry matter, to the
// nearest gram.
export fn Farm.receive(edit self, lot: Int, weight_grams: Int, moisture: Int, terms: Terms) -> Int
    fails Problem {
  claim keeps_terms(@piles, old @piles)
  claim if fails { identical(self, old self) }
  claim if succeeds {
    every id: Int {
      dry_matter(@piles, id) == dry_matter(old @piles, id) + if id == lot { result } else { 0 }
    }
  }

  // The dry share of the weight, to the nearest gram.
  spec dry_share = (weight_grams * (10_000 - moisture) + 5000) / 10_000

  claim succeeds
    == (1 <= weight_grams <= max_grams
      and 0 <= moisture <= layer.max_moisture
      and terms.is_sound()
      and 1 <= dry_share <= max_grams - all_dry_matter(old @piles)
      and not (old self).has_lot(lot))

  // The lot starts in its tank with no time on its clocks, and nothing else changes.
  claim identical(@beds, old @beds)
  claim if succeeds {
    result == dry_share
      and @piles.last() is some(added)
      and @piles == old @piles + [added]
      and added.is_at(lot, :tank)
      and added.batch.terms == terms
      and is_fresh(added.batch, moisture)
  }

  weight = Grams.of(weight_grams) else fail :bad_grams
  reading = Moisture.of(moisture) else fail :bad_moisture
  sound = SoundTerms.of(terms) else fail :bad_terms
  dry_grams = Grams.of((weight * (10_000 - reading) + 5000) / 10_000) else fail :bad_grams
  if @has_lot(lot) { fail :lot_exists }
  if dry_grams > max_grams - @piles.sum(pile => pile.batch.dry_grams) { fail :farm_full }

  @piles.push(Pile { lot, place: :tank, batch: Batch(sound, dry_grams, reading) })
  dry_grams
}

fn Farm.has_lot(self, lot: Int) -> Bool {
  claim result == (dry_matter(@piles, lot) > 0)

  @piles.any(pile => pile.lot == lot)
}

fn Farm.bed_of(self, section: Section) -> SoundBed fails Problem {
  found = @beds.get(section.bed) else fail :unknown_bed
  if not 0 <= section.number < found.sections { fail :unknown_section }
  found
}

fn Farm.pile_on(self, section: Section) -> read Pile? {
  @piles.first_where(pile => pile.place == :section(section))
}
