// Moving coffee between places and lots, and off the farm.

part of beds

// Some or all of the coffee that a lot has in one place. It's given as dry matter, which doesn't
// change from hour to hour as the weight does.
pub data Portion { lot: Int, from: Place, dry_grams: Int }

// Moves coffee to another place, which stirs it, and mixes it with what its lot already has there.
export fn Farm.move(edit self, portion: Portion, to: Place) fails Problem {
  claim keeps_terms(@piles, old @piles)
  claim if fails { identical(self, old self) }
  claim every id: Int { dry_matter(@piles, id) == dry_matter(old @piles, id) }
  claim if succeeds { carries_clocks(@piles, old @piles, portion, portion.lot, to) }
  claim if succeeds { goes_to(@piles, old @piles, portion, portion.lot, to) }
  claim if succeeds { arrives(@piles, old @piles, portion, portion.lot, to) }
  claim identical(@beds, old @beds)
  claim succeeds
    == (has_portion(old @piles, portion)
      and to != portion.from
      and has_room(old self, to, portion.lot, portion.dry_grams))

  source = @find_portion(portion)
  if to == portion.from { fail :same_place }
  @check_room(to, portion.lot, portion.dry_grams)
  @transfer(portion, source, portion.lot, @piles[source].batch.terms, to)
}

// Makes some of a lot into a new lot with the same terms, and moves it to a place. A whole pile
// can also stay where it is, and then it isn't stirred, nor is its last reading made final.
export fn Farm.split(edit self, portion: Portion, new_lot: Int, to: Place) fails Problem {
  claim keeps_terms(@piles, old @piles)
  claim if fails { identical(self, old self) }
  claim if succeeds {
    dry_matter(old @piles, new_lot) == 0
      and carries_clocks(@piles, old @piles, portion, new_lot, to)
      and every id: Int {
        dry_matter(@piles, id) == dry_matter(old @piles, id) + gain(id, portion, new_lot)
      }
  }

  claim if succeeds {
    every now in @piles {
      every was in old @piles {
        now.lot != new_lot or was.lot != portion.lot or now.batch.terms == was.batch.terms
      }
    }
  }

  claim if succeeds { goes_to(@piles, old @piles, portion, new_lot, to) }
  claim identical(@beds, old @beds)

  spec stays = to == portion.from and any pile in old @piles {
    pile.is_at(portion.lot, to) and pile.batch.dry_grams == portion.dry_grams
  }

  claim succeeds
    == (has_portion(old @piles, portion)
      and not (old self).has_lot(new_lot)
      and (stays or has_room(old self, to, new_lot, portion.dry_grams)))

  claim if succeeds {
    if stays {
      @piles.map(pile => pile.batch) == (old @piles).map(pile => pile.batch)
    } else {
      arrives(@piles, old @piles, portion, new_lot, to)
    }
  }

  source = @find_portion(portion)
  if @has_lot(new_lot) { fail :lot_exists }
  if to == portion.from and portion.dry_grams == @piles[source].batch.dry_grams {
    @piles[source].lot = new_lot
  } else {
    @check_room(to, new_lot, portion.dry_grams)
    @transfer(portion, source, new_lot, @piles[source].batch.terms, to)
  }
}

// Deliberately stirs some of one lot into the coffee that another lot has in a place. It becomes
// part of that lot, on that lot's terms. Nothing else ever mixes two lots.
//
// If nothing else is wrong, it's refused with easier_terms when the coffee isn't ready where it
// lies and the other lot's hold is shorter, or when it's damp there with no warning yet and the
// other lot has a longer damp limit or a higher damp moisture.
export fn Farm.blend(edit self, portion: Portion, into_lot: Int, at: Place) fails Problem {
  claim keeps_terms(@piles, old @piles)
  claim if fails { identical(self, old self) }
  claim if succeeds {
    carries_clocks(@piles, old @piles, portion, into_lot, at) and every id: Int {
      dry_matter(@piles, id) == dry_matter(old @piles, id) + gain(id, portion, into_lot)
    }
  }

  claim if succeeds { goes_to(@piles, old @piles, portion, into_lot, at) }
  claim if succeeds { arrives(@piles, old @piles, portion, into_lot, at) }
  claim identical(@beds, old @beds)
  claim succeeds
    == (has_portion(old @piles, portion)
      and into_lot != portion.lot
      and (any pile in old @piles { pile.is_at(into_lot, at) })
      and has_room(old self, at, into_lot, portion.dry_grams)
      and not eases_terms(old @piles, portion, into_lot))

  source = @find_portion(portion)
  if into_lot == portion.lot { fail :same_lot }
  terms = @piles[@find_pile(into_lot, at)].batch.terms
  @check_room(at, into_lot, portion.dry_grams)
  if @piles[source].batch.is_let_off_by(terms) { fail :easier_terms }
  @transfer(portion, source, into_lot, terms, at)
}

// Hands a ready lot to its buyer, which frees its space and its id, and returns its last report.
// To deliver part of a lot, split that off first.
export fn Farm.deliver(edit self, lot: Int) -> LotReport fails Problem {
  claim keeps_terms(@piles, old @piles)
  claim if fails { identical(self, old self) }
  claim succeeds == ((old self).has_lot(lot) and has_held(old @piles, lot))
  claim if succeeds {
    result.dry_grams == dry_matter(old @piles, lot)
      and identical(@piles, (old @piles).filter(pile => pile.lot != lot))
  }

  claim if succeeds { result == (old self).report(lot) }
  claim identical(@beds, old @beds)

  report = @report(lot)
  if not report.is_ready { fail :not_ready }
  @piles.retain(pile => pile.lot != lot)
  report
}

// Takes coffee off the farm whether or not it's ready, as when it has spoiled or is sold wet.
export fn Farm.discard(edit self, portion: Portion) fails Problem {
  claim keeps_terms(@piles, old @piles)
  claim if fails { identical(self, old self) }
  claim if succeeds {
    every id: Int {
      dry_matter(@piles, id)
        == dry_matter(old @piles, id) - if id == portion.lot { portion.dry_grams } else { 0 }
    }
  }

  claim succeeds == has_portion(old @piles, portion)

  // The grams leave the named place, and all the coffee that stays lies as it did.
  claim identical(@beds, old @beds)
  claim if succeeds {
    dry_matter_at(@piles, portion.lot, portion.from)
        == dry_matter_at(old @piles, portion.lot, portion.from) - portion.dry_grams
      and leaves_the_rest(@piles, old @piles, portion)
      and @piles.filter(pile => not pile.is_at(portion.lot, portion.from))
        == (old @piles).filter(pile => not pile.is_at(portion.lot, portion.from))
  }

  source = @find_portion(portion)
  pile.take_from(edit @piles, source, portion.dry_grams)
}

// The portion is at least a gram, and its lot has that much in that place.
spec fn has_portion(piles: [Pile], portion: Portion) -> Bool {
  any pile in piles {
    pile.is_at(portion.lot, portion.from) and 1 <= portion.dry_grams <= pile.batch.dry_grams
  }
}

// The place exists, and can take this much more of the lot. Only a section can be taken or full.
spec fn has_room(farm: Farm, place: Place, lot: Int, dry_grams: Int) -> Bool {
  fits(farm.beds, place, dry_grams) and every pile in farm.piles {
    if pile.place == place and place is :section(_) {
      pile.lot == lot and fits(farm.beds, place, pile.batch.dry_grams + dry_grams)
    }
  }
}

// The lot would give a shorter hold to a portion that isn't ready, or easier damp terms to a damp
// one with no warning. This is kept apart from `is_let_off_by`, so that one slip can't change both.
spec fn eases_terms(piles: [Pile], portion: Portion, lot: Int) -> Bool {
  any source in piles {
    any other in piles {
      own = source.batch.terms
      new = other.batch.terms
      is_unwarned = batch.any_damp(source.batch.state.layers, own) and not is_overdue(source.batch)
      source.is_at(portion.lot, portion.from)
        and other.lot == lot
        and ((not source.batch.is_ready() and new.hold_minutes < own.hold_minutes)
          or (is_unwarned and new.damp_limit_minutes > own.damp_limit_minutes)
          or (is_unwarned and new.damp_above > own.damp_above))
    }
  }
}

// The dry matter that a lot gains, or loses, when a portion goes to the receiver.
spec fn gain(lot: Int, portion: Portion, receiver: Int) -> Int {
  (if lot == receiver { portion.dry_grams } else { 0 })
    - (if lot == portion.lot { portion.dry_grams } else { 0 })
}

// The portion's grams have left their place and arrived at the other, as part of the given lot.
// Every other pile is just as it was, and none has appeared or gone.
spec fn goes_to(piles: [Pile], before: [Pile], portion: Portion, lot: Int, to: Place) -> Bool {
  dry_matter_at(piles, portion.lot, portion.from)
      == dry_matter_at(before, portion.lot, portion.from) - portion.dry_grams
    and dry_matter_at(piles, lot, to) == dry_matter_at(before, lot, to) + portion.dry_grams
    and leaves_the_rest(piles, before, portion)
    and bystanders(piles, portion, lot, to) == bystanders(before, portion, lot, to)
}

spec fn bystanders(piles: [Pile], portion: Portion, lot: Int, to: Place) -> [Pile] {
  piles.filter(pile => not pile.is_at(portion.lot, portion.from) and not pile.is_at(lot, to))
}

// What's left of the portion's pile has the layers, the clocks and the warning that it had.
spec fn leaves_the_rest(piles: [Pile], before: [Pile], portion: Portion) -> Bool {
  every now in piles {
    every was in before {
      if now.is_at(portion.lot, portion.from) and was.is_at(portion.lot, portion.from) {
        is_undisturbed(now.batch, was.batch)
      }
    }
  }
}

// The pile where the portion arrives is its mix with the coffee that was there, or else just a
// scoop of its source.
spec fn arrives(piles: [Pile], before: [Pile], portion: Portion, lot: Int, to: Place) -> Bool {
  every now in piles {
    every source in before {
      if now.is_at(lot, to) and source.is_at(portion.lot, portion.from) {
        (is_scoop_of(now.batch, source.batch) or any there in before { there.is_at(lot, to) })
          and every there in before {
            if there.is_at(lot, to) {
              is_mix_of(now.batch, source.batch, portion.dry_grams, there.batch)
            }
          }
      }
    }
  }
}

// After a portion has gone to a lot and a place, no pile has better clocks than any of the coffee
// that's in it had before.
spec fn carries_clocks(
  piles: [Pile],
  before: [Pile],
  portion: Portion,
  lot: Int,
  to: Place,
) -> Bool {
  every now in piles {
    every was in before {
      stayed = now.lot == was.lot and now.place == was.place
      came =
        was.lot == portion.lot and was.place == portion.from and now.lot == lot and now.place == to
      not (stayed or came) or has_no_better_clocks(now.batch, was.batch, elapsed: 0)
    }
  }
}

// Returns the position of the pile that has this portion.
fn Farm.find_portion(self, portion: Portion) -> Size fails Problem {
  claim succeeds == has_portion(@piles, portion)

  if Grams.of(portion.dry_grams) is none { fail :bad_grams }
  at = @find_pile(portion.lot, portion.from)
  if portion.dry_grams > @piles[at].batch.dry_grams { fail :not_enough }
  at
}

fn Farm.find_pile(self, lot: Int, place: Place) -> Size fails Problem {
  if not @has_lot(lot) { fail :unknown_lot }
  if place is :section(section) { _ = @bed_of(section) }
  @piles.find_where(pile => pile.lot == lot and pile.place == place) else fail :not_there
}

fn Farm.check_room(self, place: Place, lot: Int, dry_grams: Grams) fails Problem {
  claim succeeds == has_room(self, place, lot, dry_grams)

  :section(section) = place else return
  var room: Int = bed.capacity(@bed_of(section))
  if @pile_on(section) is some(lying) {
    if lying.lot != lot { fail :section_taken }
    room -= lying.batch.dry_grams
  }

  if dry_grams > room { fail :no_room }
}

// Takes a portion from the pile at `source`, and puts it in a place as part of the given lot. Its
// caller has already made every check, so it can't be refused.
fn Farm.transfer(
  edit self,
  portion: Portion,
  source: Size,
  lot: Int,
  terms: SoundTerms,
  to: Place,
) {
  proved require source < @piles.size and @piles[source].is_at(portion.lot, portion.from)
  proved require 1 <= portion.dry_grams <= @piles[source].batch.dry_grams
  proved require not @piles[source].is_at(lot, to) and has_room(self, to, lot, portion.dry_grams)
  proved require every pile in @piles { pile.lot != lot or pile.batch.terms == terms }
  proved require not @piles[source].batch.is_let_off_by(terms)
  claim goes_to(@piles, old @piles, portion, lot, to)
  claim arrives(@piles, old @piles, portion, lot, to)
  claim carries_clocks(@piles, old @piles, portion, lot, to)
  claim every pile in @piles { pile.lot != lot or pile.batch.terms == terms }
  claim every id: Int {
    dry_matter(@piles, id) == dry_matter(old @piles, id) + gain(id, portion, lot)
  }

  scoop = @piles[source].batch.scoop(portion.dry_grams, terms)
  pile.take_from(edit @piles, source, portion.dry_grams)
  spec between = @piles
  pile.put(edit @piles, Pile { lot, place: to, batch: scoop })

  spec came = (old @piles)[source].batch
  proof only_the_portion_goes(@piles, between, old @piles, portion, lot, to)
  proof arrives_alone_or_mixed(@piles, between, old @piles, came, portion, lot, to)
}
