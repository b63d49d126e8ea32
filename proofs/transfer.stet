// Lemmas for `Farm.transfer`, which takes a portion out of one pile and then puts it in another.
// `between` is the piles after the taking and before the putting.

part of beds

// Taking touches only the source, and putting only the destination.
proof fn only_the_portion_goes(
  piles: [Pile],
  between: [Pile],
  before: [Pile],
  portion: Portion,
  lot: Int,
  to: Place,
) {
  require lot != portion.lot or to != portion.from

  // This is what taking did.
  require bystanders(between, portion, lot, to) == bystanders(before, portion, lot, to)
  require leaves_the_rest(between, before, portion)
  require dry_matter_at(between, lot, to) == dry_matter_at(before, lot, to)
  require dry_matter_at(between, portion.lot, portion.from)
    == dry_matter_at(before, portion.lot, portion.from) - portion.dry_grams

  // This is what putting did.
  require bystanders(piles, portion, lot, to) == bystanders(between, portion, lot, to)
  require every now in piles { now.is_at(lot, to) or between.has(now) }
  require dry_matter_at(piles, lot, to) == dry_matter_at(between, lot, to) + portion.dry_grams
  require dry_matter_at(piles, portion.lot, portion.from)
    == dry_matter_at(between, portion.lot, portion.from)

  claim goes_to(piles, before, portion, lot, to)
}

// The pile where it arrives is the scoop itself, or else its mix with the one pile that was there.
proof fn arrives_alone_or_mixed(
  piles: [Pile],
  between: [Pile],
  before: [Pile],
  came: Batch,
  portion: Portion,
  lot: Int,
  to: Place,
) {
  spec target = between.find_where(pile => pile.lot == lot and pile.place == to)

  require every was in before {
    not was.is_at(portion.lot, portion.from) or was.batch == came
  }

  require every there in before { not there.is_at(lot, to) or between.has(there) }
  require if target is none {
    every now in piles { not now.is_at(lot, to) or is_scoop_of(now.batch, came) }
  }

  require if target is some(at) {
    at < piles.size
      and before.has(between[at])
      and (every there in before { not there.is_at(lot, to) or there == between[at] })
      and (every now in piles { not now.is_at(lot, to) or now == piles[at] })
      and is_mix_of(piles[at].batch, came, portion.dry_grams, between[at].batch)
  }

  claim arrives(piles, before, portion, lot, to)
}
