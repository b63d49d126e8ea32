// What workers do with a shovel.

part of beds

// Some or all of the coffee that a lot has in one place. It's given as dry matter, which doesn't
// change from hour to hour as the weight does.
pub data Portion { lot: Int, from: Place, dry_grams: Int }

// Moves coffee to another place, which stirs it, and mixes it with what its lot already has there.
export fn Farm.move(edit self, portion: Portion, to: Place) fails Problem {
  claim every id: Int { dry_matter(@piles, id) == dry_matter(old @piles, id) }

  source = @find_portion(portion)
  if to == portion.from { fail :same_place }
  @transfer(source, portion.dry_grams, portion.lot, @piles[source].batch.terms, to)
}

// Returns the position of the pile that has this portion.
fn Farm.find_portion(self, portion: Portion) -> Size fails Problem {
  if Grams.of(portion.dry_grams) is none { fail :bad_grams }
  at = @find_pile(portion.lot, portion.from)
  if portion.dry_grams > @piles[at].batch.dry_grams { fail :not_enough }
  at
}

fn Farm.find_pile(self, lot: Int, place: Place) -> Size fails Problem {
  if not @has_lot(lot) { fail :unknown_lot }
  if place is :section(section) { _ = @bed_of(section) }
  @piles.find_where(pile => pile.lot == lot and pile.place == place) else fail :not_there
}

// Takes coffee from one pile, and puts it in a place as part of the given lot.
fn Farm.transfer(edit self, source: Size, dry_grams: Grams, lot: Int, terms: SoundTerms, to: Place)
    fails Problem {
  proved require source < @piles.size and dry_grams <= @piles[source].batch.dry_grams
  claim if succeeds {
    every id: Int {
      dry_matter(@piles, id)
        == dry_matter(old @piles, id)
          + (if id == lot { dry_grams } else { 0 })
          - (if id == (old @piles)[source].lot { dry_grams } else { 0 })
    }
  }

  if to is :section(section) { @check_room(section, lot, dry_grams) }
  batch = @piles[source].batch.scoop(dry_grams, terms)
  pile.take_from(edit @piles, source, dry_grams)
  pile.put(edit @piles, Pile { lot, place: to, batch })
}

fn Farm.check_room(self, section: Section, lot: Int, dry_grams: Grams) fails Problem {
  var room: Int = bed.capacity(@bed_of(section))
  if @pile_on(section) is some(lying) {
    if lying.lot != lot { fail :section_taken }
    room -= lying.batch.dry_grams
  }

  if dry_grams > room { fail :no_room }
}
