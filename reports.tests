import ./helpers { noon }

// ---- Lots and their piles ----

test "a lot's report adds up its piles, and no other lot's" {
  var farm = busy_farm()
  expect farm.report(7) == LotReport {
    dry_grams: 47_000,
    weight_grams: 100_000,
    moisture: 5300,
    is_ready: false,
    has_warning: false,
  }

  farm.pass_time(480, noon)
  report = farm.report(7)
  expect report.weight_grams == farm.piles_of(7).sum(pile => pile.weight_grams)
  expect report.moisture == (10_000.0 - 470_000_000.0 / F64(report.weight_grams)).round().to_int()
  expect farm.report(9) fails :unknown_lot
}

test "a lot's piles are listed oldest first, and a place that was emptied goes last" {
  var farm = spread_lot(0)
  farm.move(part_of(1, on(1, 0), 1000), :store)
  farm.move(part_of(1, on(1, 0), 2000), :tank)
  farm.move(part_of(1, :store, 1), on(1, 0))
  expect farm.layout(1) == [(on(1, 0), 18_151), (:store, 999), (:tank, 2000)]

  farm.move(part_of(1, on(1, 0), 18_151), :store)
  farm.move(part_of(1, :tank, 500), on(1, 0))
  expect farm.layout(1) == [(:store, 19_150), (:tank, 1500), (on(1, 0), 500)]
}

test "a lot is ready only when its last pile is" {
  var farm = tank_lot(10_000, 1230, short_terms)
  farm.move(part_of(1, :tank, 8769), on(1, 0))
  farm.pass_time(150, noon)
  expect farm.pile_at(1, on(1, 0)).is_ready and not farm.report(1).is_ready

  // The last gram is in range as soon as it's stirred in, but it hasn't stayed there yet.
  farm.move(part_of(1, on(1, 0), 8769), :tank)
  farm.pass_time(59, noon)
  expect not farm.report(1).is_ready
  farm.pass_time(1, noon)
  expect farm.report(1).is_ready
}

// ---- Warnings ----

test "coffee that waits too long for a bed is warned about" {
  var farm = busy_farm()
  farm.pass_time(600, noon)
  expect farm.warnings().is_empty() and not farm.report(8).has_warning

  farm.pass_time(1, noon)
  expect farm.warnings()
    .has(Warning { lot: 8, place: :tank, damp_minutes: 601, is_still_damp: true })
  expect farm.warnings().size == 3 and farm.report(8).has_warning
}

test "a warning follows the coffee through moving, raking and drying" {
  var farm = tank_lot(10_000, 3000, short_terms)
  farm.pass_time(601, noon)
  farm.move(part_of(1, :tank, 7000), on(2, 1))
  farm.rake_lot(1)
  farm.pass_time(1440, noon)
  [warning] = farm.warnings() else panic("the lot is in one place")
  expect warning.place == on(2, 1) and warning.damp_minutes > 601 and not warning.is_still_damp
}

test "coffee is still damp while its bottom layer is, though its top has dried" {
  farm = spread_lot(720, noon, short_terms, weight_grams: 40_000, moisture: 3500)
  layers = farm.pile_at(1, on(1, 0)).layers
  expect layers[0] < short_terms.damp_above < layers[4]
  expect farm.warnings()
    == [Warning { lot: 1, place: on(1, 0), damp_minutes: 720, is_still_damp: true }]
}

// ---- Free space ----

test "free space lists empty and part-filled sections, and not full ones" {
  var farm = busy_farm()
  farm.move(part_of(8, :tank, 28_000), on(1, 1))
  spaces = farm.free_space()
  expect spaces.map(space => Place.section(space.section))
    == [on(1, 0), on(1, 2), on(2, 0), on(2, 1), on(2, 2)]
  expect spaces[0].lot == 7 and spaces[0].room_dry_grams == 8000
  expect spaces[1..].all(space => space.lot is none and space.room_dry_grams == 28_000)
}

test "free space lists each section once, in the order that the beds were added" (sizes: List<u8>) {
  var farm = Farm(), sections = List<Section>()
  for at, size in sizes {
    id = if at % 2 == 0 { at } else { -at }
    farm.add_bed(id, Bed { ..open_bed, sections: Int(size) + 1 })
    for number in 0..=Int(size) { sections.push(Section { bed: id, number }) }
  }

  expect farm.free_space().map(space => space.section) == sections
}
