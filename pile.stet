// Where each lot's coffee lies.

must only panic explicitly

import ./batch { Batch, has_no_better_clocks }
import ./layer { Grams, max_grams }

// One section of a bed, by the planner's id for the bed and the section's number, from 0.
pub data Section { bed: Int, number: Int }

pub type Place =
  // Where a lot waits for a bed. Each lot has its own tank, and nothing dries in it.
  | tank
  | section(Section)
  // Where dried coffee waits for its buyer. Each lot has its own sacks, which keep out the air.
  | store

// All the coffee that one lot has in one place.
pub data Pile { lot: Int, place: Place, batch: Batch }

pub spec fn Pile.is_at(self, lot: Int, place: Place) -> Bool { @lot == lot and @place == place }

pub spec fn dry_matter(piles: [Pile], lot: Int) -> Int {
  piles.sum(pile => if pile.lot == lot { pile.batch.dry_grams } else { 0 })
}

pub spec fn dry_matter_at(piles: [Pile], lot: Int, place: Place) -> Int {
  piles.sum(pile => if pile.is_at(lot, place) { pile.batch.dry_grams } else { 0 })
}

pub spec fn all_dry_matter(piles: [Pile]) -> Int { piles.sum(pile => pile.batch.dry_grams) }

// Each lot that was there before, and still is, has the same terms.
pub spec fn keeps_terms(piles: [Pile], before: [Pile]) -> Bool {
  every now in piles {
    every was in before { now.lot != was.lot or now.batch.terms == was.batch.terms }
  }
}

// Every lot has the same grams of dry matter in the same places, on the same terms.
pub spec fn lies_as_before(piles: [Pile], before: [Pile]) -> Bool {
  piles.size == before.size and every at in 0..piles.size {
    piles[at].lot == before[at].lot
      and piles[at].place == before[at].place
      and piles[at].batch.dry_grams == before[at].batch.dry_grams
      and piles[at].batch.terms == before[at].batch.terms
  }
}

// Each pile `has_no_better_clocks` than the one that was at its position.
pub spec fn no_pile_has_better_clocks(piles: [Pile], before: [Pile], elapsed: Int) -> Bool {
  piles.size == before.size
    and every at, was in before { has_no_better_clocks(piles[at].batch, was.batch, elapsed) }
}

// One lot has gained these grams in one place, and no other count of dry matter has changed.
spec fn gains(piles: [Pile], before: [Pile], lot: Int, place: Place, grams: Int) -> Bool {
  all_dry_matter(piles) == all_dry_matter(before) + grams and every id: Int {
    dry_matter(piles, id) == dry_matter(before, id) + (if id == lot { grams } else { 0 })
      and every each: Place {
        dry_matter_at(piles, id, each)
          == dry_matter_at(before, id, each) + if id == lot and each == place { grams } else { 0 }
      }
  }
}

// Stirs coffee into the pile that its lot has in its place, or else starts one.
pub fn put(edit piles: List<Pile>, more: Pile) {
  proved require all_dry_matter(piles) + more.batch.dry_grams <= max_grams
  proved require every pile in piles {
    pile.lot != more.lot or pile.batch.terms == more.batch.terms
  }

  claim gains(piles, old piles, more.lot, more.place, more.batch.dry_grams)

  match piles.find_where(pile => pile.lot == more.lot and pile.place == more.place) {
    some(at) => piles[at].batch.add(more.batch)
    none => piles.push(more)
  }
}

// Takes coffee out of a pile, which goes away when none is left.
pub fn take_from(edit piles: List<Pile>, at: Size, dry_grams: Grams) {
  proved require at < piles.size and dry_grams <= piles[at].batch.dry_grams
  claim gains(piles, old piles, (old piles)[at].lot, (old piles)[at].place, -dry_grams)

  if dry_grams < piles[at].batch.dry_grams {
    piles[at].batch.remove(dry_grams)
  } else {
    _ = piles.remove(at)
  }
}
