const terms = Terms {
  low: 1000,
  high: 1200,
  hold_minutes: 60,
  damp_above: 2500,
  damp_limit_minutes: 600,
}

// Each section is 2 square meters, and holds 28 kg of dry matter.
const open_bed = Bed { sections: 3, length_cm: 200, width_cm: 100, depth_mm: 40 }

fn empty_farm() -> Farm {
  var farm = Farm()
  farm.add_bed(1, open_bed)
  farm.add_bed(2, Bed { ..open_bed, has_roof: true })
  farm
}

test "a new lot waits in its tank" {
  var farm = empty_farm()
  expect farm.receive(7, 100_000, 5300, terms) == 47_000
  [pile] = farm.piles_of(7) else panic("a new lot is in one place")
  expect pile.place == :tank and pile.weight_grams == 100_000 and pile.layers == [5300; 5]
  expect farm.piles_of(8) fails :unknown_lot
}

test "dry matter is rounded to the nearest gram" {
  var farm = Farm()
  expect farm.receive(1, 101, 5300, terms) == 47 and farm.receive(2, 102, 5300, terms) == 48
  expect farm.receive(3, 1, 5300, terms) fails :bad_grams
}

test "a lot with a bad number or a used id is refused" {
  var farm = empty_farm()
  _ = farm.receive(7, 1000, 5300, terms)
  expect farm.receive(7, 1000, 5300, terms) fails :lot_exists
  expect farm.receive(8, each(Int.min_value(), 0, max_grams + 1), 5300, terms) fails :bad_grams
  expect farm.receive(8, 1000, each(-1, 8001), terms) fails :bad_moisture
}

test "terms that make no sense are refused" {
  bad = each(
    Terms { ..terms, low: -1 },
    Terms { ..terms, low: 1201 },
    Terms { ..terms, high: 8001 },
    Terms { ..terms, hold_minutes: -1 },
    Terms { ..terms, damp_above: -1 },
    Terms { ..terms, damp_above: 8001 },
    Terms { ..terms, damp_limit_minutes: -1 },
    Terms { ..terms, pace_percent: 0 },
    Terms { ..terms, pace_percent: 401 },
  )

  var farm = Farm()
  expect farm.receive(1, 1000, 5300, bad) fails :bad_terms
}

test "the farm holds a thousand tonnes of dry matter" {
  var farm = Farm()
  _ = farm.receive(1, max_grams - 1, 0, terms)
  expect farm.receive(2, 2, 0, terms) fails :farm_full
  expect farm.receive(2, 1, 0, terms) == 1
}

test "a bed with a bad size or a used id is refused" {
  bad = each(
    Bed { ..open_bed, sections: 0 },
    Bed { ..open_bed, sections: 1001 },
    Bed { ..open_bed, length_cm: 0 },
    Bed { ..open_bed, width_cm: 10_001 },
    Bed { ..open_bed, depth_mm: Int.max_value() },
  )

  var farm = empty_farm()
  expect farm.add_bed(3, bad) fails :bad_bed
  expect farm.add_bed(1, open_bed) fails :bed_exists
}
