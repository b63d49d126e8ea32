// Each part of beds has its own .tests file. The helpers that they share come first here.

import ./helpers { mild }

// A real farm's terms, with a hold of 8 hours and a damp limit of 6 days.
const usual_terms = Terms {
  low: 1000,
  high: 1200,
  hold_minutes: 480,
  damp_above: 3000,
  damp_limit_minutes: 8640,
}

// The same range, with a hold of an hour and a damp limit of 10 hours, so that a test soon sees a
// lot ready or warned about. Coffee also counts as damp sooner.
const short_terms = Terms {
  ..usual_terms,
  hold_minutes: 60,
  damp_above: 2500,
  damp_limit_minutes: 600,
}

// Each section is 2 square meters, and holds 28 kg of dry matter.
const open_bed = Bed { sections: 3, length_cm: 200, width_cm: 100, depth_mm: 40 }

fn on(bed: Int, number: Int) -> Place { :section(Section { bed, number }) }

fn part_of(lot: Int, from: Place, dry_grams: Int) -> Portion { Portion { lot, from, dry_grams } }

fn Farm.pile_at(self, lot: Int, place: Place) -> PileReport {
  @piles_of(lot).first_where(pile => pile.place == place) else panic("the test put it there")
}

fn Farm.layout(self, lot: Int) -> List<(Place, Int)> {
  @piles_of(lot).map(pile => (pile.place, pile.dry_grams))
}

// Bed 1 is open, and bed 2 has a roof.
fn empty_farm() -> Farm {
  var farm = Farm()
  farm.add_bed(1, open_bed)
  farm.add_bed(2, Bed { ..open_bed, has_roof: true })
  farm
}

// Lot 7 has 20 kg of dry matter on a section and 27 in its tank. Lot 8 has 47 in its tank.
fn busy_farm() -> Farm {
  var farm = empty_farm()
  for lot in [7, 8] { _ = farm.receive(lot, 100_000, 5300, short_terms) }
  farm.move(part_of(7, :tank, 20_000), on(1, 0))
  farm
}

// Lot 1 has just been received.
fn tank_lot(weight_grams: Int, moisture: Int, terms: Terms = usual_terms) -> Farm {
  var farm = empty_farm()
  _ = farm.receive(1, weight_grams, moisture, terms)
  farm
}

// Lot 1 is 100 kg, and has lain in its tank.
fn rested_lot(moisture: Int, minutes: Int) -> Farm {
  var farm = tank_lot(100_000, moisture)
  farm.pass_time(minutes, mild)
  farm
}

// All of lot 1 has lain unraked on a bed's first section. By default it's 3 cm of wet coffee, with
// 21,150 g of dry matter.
fn spread_lot(
  minutes: Int,
  weather: Weather = mild,
  terms: Terms = usual_terms,
  weight_grams: Int = 45_000,
  moisture: Int = 5300,
  bed_id: Int = 1,
) -> Farm {
  var farm = tank_lot(weight_grams, moisture, terms)
  farm.move(part_of(1, :tank, farm.report(1).dry_grams), on(bed_id, 0))
  farm.pass_time(minutes, weather)
  farm
}

// Moves each amount of dry matter from lot 1's tank to the next section of bed 1.
fn Farm.fill_sections(edit self, amounts: [Int]) {
  for number, amount in amounts { @move(part_of(1, :tank, amount), on(1, number)) }
}

// ---- Adding beds and receiving lots ----

test "a new lot waits in its tank" {
  var farm = empty_farm()
  expect farm.receive(7, 100_000, 5300, short_terms) == 47_000
  [pile] = farm.piles_of(7) else panic("a new lot is in one place")
  expect pile.place == :tank and pile.weight_grams == 100_000 and pile.layers == [5300; 5]
  expect farm.piles_of(8) fails :unknown_lot
}

test "dry matter is rounded to the nearest gram" {
  var farm = Farm()
  expect farm.receive(1, 101, 5300, short_terms) == 47
    and farm.receive(2, 102, 5300, short_terms) == 48
  expect farm.receive(3, 1, 5300, short_terms) fails :bad_grams
}

test "a lot with a bad number or a used id is refused" {
  var farm = empty_farm()
  _ = farm.receive(7, 1000, 5300, short_terms)
  expect farm.receive(7, 1000, 5300, short_terms) fails :lot_exists
  expect farm.receive(
    8,
    each(Int.min_value(), 0, max_grams + 1),
    5300,
    short_terms,
  ) fails :bad_grams
  expect farm.receive(8, 1000, each(-1, 8001), short_terms) fails :bad_moisture
}

test "terms that make no sense are refused" {
  bad = each(
    Terms { ..short_terms, low: -1 },
    Terms { ..short_terms, low: 1201 },
    Terms { ..short_terms, high: 8001 },
    Terms { ..short_terms, hold_minutes: -1 },
    Terms { ..short_terms, damp_above: -1 },
    Terms { ..short_terms, damp_above: 8001 },
    Terms { ..short_terms, damp_limit_minutes: -1 },
    Terms { ..short_terms, pace_percent: 0 },
    Terms { ..short_terms, pace_percent: 401 },
  )

  var farm = Farm()
  expect farm.receive(1, 1000, 5300, bad) fails :bad_terms
}

test "the farm holds a thousand tonnes of dry matter" {
  var farm = Farm()
  _ = farm.receive(1, max_grams - 1, 0, short_terms)
  expect farm.receive(2, 2, 0, short_terms) fails :farm_full
  expect farm.receive(2, 1, 0, short_terms) == 1
}

test "a bed with a bad size or a used id is refused" {
  bad = each(
    Bed { ..open_bed, sections: 0 },
    Bed { ..open_bed, sections: 1001 },
    Bed { ..open_bed, length_cm: 0 },
    Bed { ..open_bed, width_cm: 10_001 },
    Bed { ..open_bed, depth_mm: Int.max_value() },
  )

  var farm = empty_farm()
  expect farm.add_bed(3, bad) fails :bad_bed
  expect farm.add_bed(1, open_bed) fails :bed_exists
}

// ---- Problems ----

test "each problem has its own message" {
  expect Set.of(Problem.all.map(each => "{each.message()}")).size == Problem.all.size
}
