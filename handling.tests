import ./helpers { fog, mild, noon, shower }

// ---- Moving ----

test "a lot is spread over sections, to the gram" {
  var farm = busy_farm()
  farm.move(part_of(7, :tank, 1), on(1, 0))
  farm.move(part_of(7, :tank, 26_999), on(2, 2))
  expect farm.layout(7) == [(on(1, 0), 20_001), (on(2, 2), 26_999)]
  expect farm.piles_of(7).sum(pile => pile.weight_grams) == 100_000
}

test "a section fills to its depth, and no further" {
  var farm = busy_farm()
  expect farm.move(part_of(7, :tank, 8001), on(1, 0)) fails :no_room
  expect farm.move(part_of(8, :tank, 28_001), on(1, 1)) fails :no_room
  farm.move(part_of(7, :tank, 8000), on(1, 0))
  farm.move(part_of(8, :tank, 28_000), on(1, 1))
}

test "another lot can use a section only once the last gram has left it" {
  var farm = busy_farm()
  farm.move(part_of(7, on(1, 0), 19_999), :store)
  expect farm.move(part_of(8, :tank, 1), on(1, 0)) fails :section_taken
  farm.move(part_of(7, on(1, 0), 1), :store)
  farm.move(part_of(8, :tank, 1), on(1, 0))
}

test "coffee that's left behind lies as it did" {
  var farm = busy_farm()
  farm.pass_time(240, noon)
  before = farm.pile_at(7, on(1, 0))
  portion = part_of(7, on(1, 0), 1000)
  farm.move(portion, :store)
  farm.split(portion, 9, on(1, 1))
  farm.blend(portion, 8, :tank)
  farm.discard(portion)
  left = farm.pile_at(7, on(1, 0))
  expect left == PileReport { ..before, dry_grams: 16_000, weight_grams: left.weight_grams }
}

test "lots keep apart in the store" {
  var farm = busy_farm()
  for lot in [7, 8] { farm.move(part_of(lot, :tank, 27_000), :store) }
  expect farm.layout(7) == [(on(1, 0), 20_000), (:store, 27_000)]
  expect farm.layout(8) == [(:tank, 20_000), (:store, 27_000)]
}

test "a move of coffee that isn't there, or to nowhere, is refused" {
  var farm = busy_farm()
  expect farm.move(part_of(9, :tank, 1), :store) fails :unknown_lot
  expect farm.move(part_of(8, on(1, 0), 1), :store) fails :not_there
  expect farm.move(part_of(7, :tank, 27_001), :store) fails :not_enough
  expect farm.move(part_of(7, :tank, each(-1, 0)), :store) fails :bad_grams
  expect farm.move(part_of(7, :tank, 1), :tank) fails :same_place
  expect farm.move(part_of(7, :tank, 1), on(3, 0)) fails :unknown_bed
  expect farm.move(part_of(7, :tank, 1), on(1, each(-1, 3))) fails :unknown_section
}

test "coffee that has held for a week is still ready after it's moved, split and blended" {
  var farm = Farm()
  for lot in [1, 2] {
    _ = farm.receive(lot, 10_000, 1100, Terms { ..short_terms, hold_minutes: 7 * 1440 })
  }

  farm.pass_time(7 * 1440, noon)
  farm.move(part_of(1, :tank, 5000), :store)
  farm.split(part_of(1, :store, 1000), 3, :store)
  farm.blend(part_of(3, :store, 500), 2, :tank)
  expect [1, 2, 3].all(lot => farm.report(lot).is_ready)
}

// ---- Splitting ----

test "a split shares out a lot's dry matter exactly" {
  var farm = busy_farm()
  farm.split(part_of(7, on(1, 0), 6667), 9, on(1, 1))
  farm.split(part_of(7, :tank, 1), 10, :tank)
  expect farm.layout(7) == [(:tank, 26_999), (on(1, 0), 13_333)]
  expect farm.layout(9) == [(on(1, 1), 6667)] and farm.layout(10) == [(:tank, 1)]
}

test "a whole section can be split off where it lies, but part of one can't" {
  var farm = busy_farm()
  farm.pass_time(240, noon)
  before = farm.pile_at(7, on(1, 0))
  expect farm.split(part_of(7, on(1, 0), 19_999), 9, on(1, 0)) fails :section_taken
  farm.split(part_of(7, on(1, 0), 20_000), 9, on(1, 0))
  expect farm.piles_of(9) == [before] and farm.layout(7) == [(:tank, 27_000)]
}

test "a split can't be used to mix lots" {
  var farm = busy_farm()
  expect farm.split(part_of(7, :tank, 1), each(7, 8), :tank) fails :lot_exists
  expect farm.split(part_of(8, :tank, 1), 9, on(1, 0)) fails :section_taken
}

// ---- Blending ----

test "a blend puts one lot's coffee on another's section, as part of that lot" {
  var farm = tank_lot(20_000, 5000, short_terms)
  _ = farm.receive(2, 12_500, 2000, short_terms)
  farm.move(part_of(1, :tank, 10_000), on(1, 0))
  farm.blend(part_of(2, :tank, 10_000), 1, on(1, 0))
  report = farm.report(1)
  expect report.dry_grams == 20_000 and report.weight_grams == 32_500 and report.moisture == 3846
  expect farm.report(2) fails :unknown_lot
}

test "a blend needs another lot's coffee to go into, and room" {
  var farm = busy_farm()
  expect farm.blend(part_of(7, :tank, 1), 7, on(1, 0)) fails :same_lot
  expect farm.blend(part_of(8, :tank, 1), 9, on(1, 0)) fails :unknown_lot
  expect farm.blend(part_of(8, :tank, 1), 7, on(1, 1)) fails :not_there
  expect farm.blend(part_of(8, :tank, 8001), 7, on(1, 0)) fails :no_room
}

test "blending into a lot with a longer damp limit doesn't clear a warning" {
  var farm = busy_farm()
  _ = farm.receive(9, 1000, 1100, Terms { ..short_terms, damp_limit_minutes: 100_000 })
  farm.pass_time(601, noon)
  farm.blend(part_of(8, :tank, 47_000), 9, :tank)
  expect farm.report(9).has_warning
}

test "coffee that's wetted after a blend is judged by the damp limit of the lot that it joined" {
  var farm = empty_farm()
  _ = farm.receive(8, 10_000, 2500, short_terms)
  _ = farm.receive(9, 4, 2500, Terms { ..short_terms, damp_limit_minutes: 6000 })
  farm.move(part_of(9, :tank, 3), on(1, 0))
  farm.blend(part_of(8, :tank, 7500), 9, on(1, 0))
  farm.pass_time(6000, shower)
  expect not farm.report(9).has_warning
  farm.pass_time(1, shower)
  expect farm.report(9).has_warning
}

test "blended coffee is held for as long as the lot that it joins asks" {
  var farm = Farm()
  _ = farm.receive(2, 10_000, 1100, Terms { ..short_terms, hold_minutes: 600 })
  farm.pass_time(540, noon)
  _ = farm.receive(1, 10_000, 1100, short_terms)
  farm.pass_time(60, noon)
  farm.blend(part_of(2, :tank, 100), 1, :tank)
  expect farm.report(1).is_ready

  farm.blend(part_of(1, :tank, 100), 2, :tank)
  expect not farm.report(2).is_ready
}

test "a blend is ready only if all its coffee had held" {
  var farm = Farm()
  for lot in [1, 2] { _ = farm.receive(lot, 10_000, 1100, short_terms) }
  farm.pass_time(60, noon)
  _ = farm.receive(3, 10_000, 1100, short_terms)
  farm.blend(part_of(2, :tank, 100), 1, :tank)
  expect farm.report(1).is_ready

  farm.blend(part_of(3, :tank, 1), 1, :tank)
  expect not farm.report(1).is_ready and farm.report(2).is_ready
}

// ---- Blending into a lot with easier terms ----

// Lot 1 is 100 kg on the usual terms, and lot 2 is a little that's as moist. Both are in tanks.
fn two_lots(moisture: Int, other_grams: Int, other_terms: Terms) -> Farm {
  var farm = tank_lot(100_000, moisture)
  _ = farm.receive(2, other_grams, moisture, other_terms)
  farm
}

test "coffee can join a lot with a shorter hold only once it's ready" {
  var farm = two_lots(1100, 1, Terms { ..usual_terms, hold_minutes: 0 })
  for minutes in [0, 479] {
    farm.pass_time(minutes, fog)
    before = farm.draft()
    expect farm.blend(part_of(1, :tank, 89_000), 2, :tank) fails :easier_terms
    expect farm.blend(part_of(1, :tank, 89_001), 2, :tank) fails :not_enough
    expect farm == before
  }

  farm.pass_time(1, fog)
  farm.blend(part_of(1, :tank, 89_000), 2, :tank)
  expect farm.report(2).is_ready and farm.report(2).dry_grams == 89_001
}

test "damp coffee can join a lot with easier damp terms only once it has its warning" {
  easier = each(
    Terms { ..usual_terms, damp_limit_minutes: 43_200 },
    Terms { ..usual_terms, damp_above: 6000 },
  )

  var farm = two_lots(5300, 1000, easier)
  farm.pass_time(8640, fog)
  expect farm.blend(part_of(1, :tank, 47_000), 2, :tank) fails :easier_terms

  farm.pass_time(1, fog)
  expect farm.report(1).has_warning and not farm.report(2).has_warning
  farm.blend(part_of(1, :tank, 47_000), 2, :tank)
  expect farm.report(2).has_warning
}

test "coffee that's neither ready nor damp can be downgraded, and still has to hold" {
  var farm = two_lots(1300, 1000, Terms {
    ..usual_terms,
    high: 1400,
    damp_above: 6000,
    damp_limit_minutes: 43_200,
    pace_percent: 70,
  })

  farm.blend(part_of(1, :tank, 87_000), 2, :tank)
  expect farm.report(2).dry_grams == 87_870
  farm.pass_time(479, fog)
  expect not farm.report(2).is_ready
  farm.pass_time(1, fog)
  expect farm.report(2).is_ready
}

test "a blend is judged by the place that it takes from, and not by the rest of that lot" {
  var farm = two_lots(1100, 1, Terms { ..usual_terms, hold_minutes: 0, damp_above: 6000 })
  farm.move(part_of(1, :tank, 20_000), on(1, 0))
  farm.pass_time(480, shower)
  expect farm.blend(part_of(1, on(1, 0), 1), 2, :tank) fails :easier_terms
  expect farm.blend(part_of(1, :tank, 1), 2, :tank) succeeds
}

test "one damp layer is enough to refuse a blend, though stirring would hide it" {
  var farm = two_lots(3500, 1000, Terms { ..usual_terms, damp_limit_minutes: 8641 })
  farm.move(part_of(1, :tank, 26_000), on(1, 0))
  farm.pass_time(480, noon)
  layers = farm.pile_at(1, on(1, 0)).layers
  expect layers.sum() / 5 < usual_terms.damp_above < layers[4]
  expect farm.blend(part_of(1, on(1, 0), 1), 2, :tank) fails :easier_terms
}

test "any other reason to refuse a blend comes before its terms" {
  var farm = two_lots(1100, 1, Terms { ..usual_terms, hold_minutes: 0 })
  farm.move(part_of(2, :tank, 1), on(1, 0))
  expect farm.blend(part_of(1, :tank, 0), 2, on(1, 0)) fails :bad_grams
  expect farm.blend(part_of(1, :tank, 1), 2, :tank) fails :not_there
  expect farm.blend(part_of(1, :tank, 1), 2, on(3, 0)) fails :unknown_bed
  expect farm.blend(part_of(1, :tank, 28_000), 2, on(1, 0)) fails :no_room
  expect farm.blend(part_of(1, :tank, 27_999), 2, on(1, 0)) fails :easier_terms
}

// ---- Delivering and discarding ----

test "only a ready lot is delivered, and that frees its section and its id" {
  var farm = busy_farm()
  _ = farm.receive(1, 10_000, 1100, short_terms)
  farm.move(part_of(1, :tank, 5000), on(2, 0))
  farm.set_covered(2, true)
  farm.pass_time(59, noon)
  expect farm.deliver(1) fails :not_ready

  farm.pass_time(1, noon)
  expect farm.deliver(1).dry_grams == 8900
  expect farm.deliver(1) fails :unknown_lot
  expect farm.receive(1, 10_000, 5300, short_terms) succeeds
  expect farm.move(part_of(8, :tank, 28_000), on(2, 0)) succeeds
}

test "a lot with a warning is delivered once it has held, and its warning leaves with it" {
  var farm = rested_lot(3500, 8641)
  expect farm.report(1).has_warning
  _ = farm.measure(1, :tank, 1100)
  farm.pass_time(479, mild)
  expect farm.deliver(1) fails :not_ready

  farm.pass_time(1, mild)
  expect farm.deliver(1) == LotReport {
    dry_grams: 65_000,
    weight_grams: 73_034,
    moisture: 1100,
    is_ready: true,
    has_warning: true,
  }

  expect farm.warnings().is_empty()
}

test "spoiled coffee can be thrown out, and its warning goes with it" {
  var farm = busy_farm()
  farm.pass_time(601, noon)
  expect farm.discard(part_of(8, :tank, 47_001)) fails :not_enough
  farm.discard(part_of(8, :tank, 7000))
  expect farm.layout(8) == [(:tank, 40_000)]

  farm.discard(part_of(8, :tank, 40_000))
  expect farm.warnings().all(warning => warning.lot == 7)
}
