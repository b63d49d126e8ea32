// Where each lot's coffee lies.

must only panic explicitly

import ./batch { Batch }

// One section of a bed, by the planner's id for the bed and the section's number, from 0.
pub data Section { bed: Int, number: Int }

pub type Place =
  // Where a lot waits for a bed. Each lot has its own tank, and nothing dries in it.
  | tank
  | section(Section)
  // Where dried coffee waits for its buyer. Each lot has its own sacks, which keep out the air.
  | store

// All the coffee that one lot has in one place.
pub data Pile { lot: Int, place: Place, batch: Batch }

pub spec fn dry_matter(piles: [Pile], lot: Int) -> Int {
  piles.sum(pile => if pile.lot == lot { pile.batch.dry_grams } else { 0 })
}

pub spec fn all_dry_matter(piles: [Pile]) -> Int { piles.sum(pile => pile.batch.dry_grams) }
