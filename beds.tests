// Each part of beds has its own .tests file. The helpers that they share come first here.

import ./helpers { fog, mild, noon, shower }

// A real farm's terms, with a hold of 8 hours and a damp limit of 6 days.
const usual_terms = Terms {
  low: 1000,
  high: 1200,
  hold_minutes: 480,
  damp_above: 3000,
  damp_limit_minutes: 8640,
}

// The same range, with a hold of an hour and a damp limit of 10 hours, so that a test soon sees a
// lot ready or warned about. Coffee also counts as damp sooner.
const short_terms = Terms {
  ..usual_terms,
  hold_minutes: 60,
  damp_above: 2500,
  damp_limit_minutes: 600,
}

// Each section is 2 square meters, and holds 28 kg of dry matter.
const open_bed = Bed { sections: 3, length_cm: 200, width_cm: 100, depth_mm: 40 }

fn on(bed: Int, number: Int) -> Place { :section(Section { bed, number }) }

fn part_of(lot: Int, from: Place, dry_grams: Int) -> Portion { Portion { lot, from, dry_grams } }

fn Farm.pile_at(self, lot: Int, place: Place) -> PileReport {
  @piles_of(lot).first_where(pile => pile.place == place) else panic("the test put it there")
}

fn Farm.layout(self, lot: Int) -> List<(Place, Int)> {
  @piles_of(lot).map(pile => (pile.place, pile.dry_grams))
}

// Bed 1 is open, and bed 2 has a roof.
fn empty_farm() -> Farm {
  var farm = Farm()
  farm.add_bed(1, open_bed)
  farm.add_bed(2, Bed { ..open_bed, has_roof: true })
  farm
}

// Lot 7 has 20 kg of dry matter on a section and 27 in its tank. Lot 8 has 47 in its tank.
fn busy_farm() -> Farm {
  var farm = empty_farm()
  for lot in [7, 8] { _ = farm.receive(lot, 100_000, 5300, short_terms) }
  farm.move(part_of(7, :tank, 20_000), on(1, 0))
  farm
}

// Lot 1 has just been received.
fn tank_lot(weight_grams: Int, moisture: Int, terms: Terms = usual_terms) -> Farm {
  var farm = empty_farm()
  _ = farm.receive(1, weight_grams, moisture, terms)
  farm
}

// Lot 1 is 100 kg, and has lain in its tank.
fn rested_lot(moisture: Int, minutes: Int) -> Farm {
  var farm = tank_lot(100_000, moisture)
  farm.pass_time(minutes, mild)
  farm
}

// All of lot 1 has lain unraked on a bed's first section. By default it's 3 cm of wet coffee, with
// 21,150 g of dry matter.
fn spread_lot(
  minutes: Int,
  weather: Weather = mild,
  terms: Terms = usual_terms,
  weight_grams: Int = 45_000,
  moisture: Int = 5300,
  bed_id: Int = 1,
) -> Farm {
  var farm = tank_lot(weight_grams, moisture, terms)
  farm.move(part_of(1, :tank, farm.report(1).dry_grams), on(bed_id, 0))
  farm.pass_time(minutes, weather)
  farm
}

// Moves each amount of dry matter from lot 1's tank to the next section of bed 1.
fn Farm.fill_sections(edit self, amounts: [Int]) {
  for number, amount in amounts { @move(part_of(1, :tank, amount), on(1, number)) }
}

// ---- Adding beds and receiving lots ----

test "a new lot waits in its tank" {
  var farm = empty_farm()
  expect farm.receive(7, 100_000, 5300, short_terms) == 47_000
  [pile] = farm.piles_of(7) else panic("a new lot is in one place")
  expect pile.place == :tank and pile.weight_grams == 100_000 and pile.layers == [5300; 5]
  expect farm.piles_of(8) fails :unknown_lot
}

test "dry matter is rounded to the nearest gram" {
  var farm = Farm()
  expect farm.receive(1, 101, 5300, short_terms) == 47
    and farm.receive(2, 102, 5300, short_terms) == 48
  expect farm.receive(3, 1, 5300, short_terms) fails :bad_grams
}

test "a lot with a bad number or a used id is refused" {
  var farm = empty_farm()
  _ = farm.receive(7, 1000, 5300, short_terms)
  expect farm.receive(7, 1000, 5300, short_terms) fails :lot_exists
  expect farm.receive(
    8,
    each(Int.min_value(), 0, max_grams + 1),
    5300,
    short_terms,
  ) fails :bad_grams
  expect farm.receive(8, 1000, each(-1, 8001), short_terms) fails :bad_moisture
}

test "terms that make no sense are refused" {
  bad = each(
    Terms { ..short_terms, low: -1 },
    Terms { ..short_terms, low: 1201 },
    Terms { ..short_terms, high: 8001 },
    Terms { ..short_terms, hold_minutes: -1 },
    Terms { ..short_terms, damp_above: -1 },
    Terms { ..short_terms, damp_above: 8001 },
    Terms { ..short_terms, damp_limit_minutes: -1 },
    Terms { ..short_terms, pace_percent: 0 },
    Terms { ..short_terms, pace_percent: 401 },
  )

  var farm = Farm()
  expect farm.receive(1, 1000, 5300, bad) fails :bad_terms
}

test "the farm holds a thousand tonnes of dry matter" {
  var farm = Farm()
  _ = farm.receive(1, max_grams - 1, 0, short_terms)
  expect farm.receive(2, 2, 0, short_terms) fails :farm_full
  expect farm.receive(2, 1, 0, short_terms) == 1
}

test "a bed with a bad size or a used id is refused" {
  bad = each(
    Bed { ..open_bed, sections: 0 },
    Bed { ..open_bed, sections: 1001 },
    Bed { ..open_bed, length_cm: 0 },
    Bed { ..open_bed, width_cm: 10_001 },
    Bed { ..open_bed, depth_mm: Int.max_value() },
  )

  var farm = empty_farm()
  expect farm.add_bed(3, bad) fails :bad_bed
  expect farm.add_bed(1, open_bed) fails :bed_exists
}

test "a lot is spread over sections, to the gram" {
  var farm = busy_farm()
  farm.move(part_of(7, :tank, 1), on(1, 0))
  farm.move(part_of(7, :tank, 26_999), on(2, 2))
  expect farm.layout(7) == [(on(1, 0), 20_001), (on(2, 2), 26_999)]
  expect farm.piles_of(7).sum(pile => pile.weight_grams) == 100_000
}

test "a section fills to its depth, and no further" {
  var farm = busy_farm()
  expect farm.move(part_of(7, :tank, 8001), on(1, 0)) fails :no_room
  expect farm.move(part_of(8, :tank, 28_001), on(1, 1)) fails :no_room
  farm.move(part_of(7, :tank, 8000), on(1, 0))
  farm.move(part_of(8, :tank, 28_000), on(1, 1))
}

test "another lot can use a section only once the last gram has left it" {
  var farm = busy_farm()
  farm.move(part_of(7, on(1, 0), 19_999), :store)
  expect farm.move(part_of(8, :tank, 1), on(1, 0)) fails :section_taken
  farm.move(part_of(7, on(1, 0), 1), :store)
  farm.move(part_of(8, :tank, 1), on(1, 0))
}

test "coffee that's left behind lies as it did" {
  var farm = busy_farm()
  farm.pass_time(240, noon)
  before = farm.pile_at(7, on(1, 0))
  portion = part_of(7, on(1, 0), 1000)
  farm.move(portion, :store)
  farm.split(portion, 9, on(1, 1))
  farm.blend(portion, 8, :tank)
  farm.discard(portion)
  left = farm.pile_at(7, on(1, 0))
  expect left == PileReport { ..before, dry_grams: 16_000, weight_grams: left.weight_grams }
}

test "lots keep apart in the store" {
  var farm = busy_farm()
  for lot in [7, 8] { farm.move(part_of(lot, :tank, 27_000), :store) }
  expect farm.layout(7) == [(on(1, 0), 20_000), (:store, 27_000)]
  expect farm.layout(8) == [(:tank, 20_000), (:store, 27_000)]
}

test "a move of coffee that isn't there, or to nowhere, is refused" {
  var farm = busy_farm()
  expect farm.move(part_of(9, :tank, 1), :store) fails :unknown_lot
  expect farm.move(part_of(8, on(1, 0), 1), :store) fails :not_there
  expect farm.move(part_of(7, :tank, 27_001), :store) fails :not_enough
  expect farm.move(part_of(7, :tank, each(-1, 0)), :store) fails :bad_grams
  expect farm.move(part_of(7, :tank, 1), :tank) fails :same_place
  expect farm.move(part_of(7, :tank, 1), on(3, 0)) fails :unknown_bed
  expect farm.move(part_of(7, :tank, 1), on(1, each(-1, 3))) fails :unknown_section
}

test "free space lists empty and part-filled sections, and not full ones" {
  var farm = busy_farm()
  farm.move(part_of(8, :tank, 28_000), on(1, 1))
  spaces = farm.free_space()
  expect spaces.map(space => Place.section(space.section))
    == [on(1, 0), on(1, 2), on(2, 0), on(2, 1), on(2, 2)]
  expect spaces[0].lot == 7 and spaces[0].room_dry_grams == 8000
  expect spaces[1..].all(space => space.lot is none and space.room_dry_grams == 28_000)
}

test "free space lists each section once, in the order that the beds were added" (sizes: List<u8>) {
  var farm = Farm(), sections = List<Section>()
  for at, size in sizes {
    id = if at % 2 == 0 { at } else { -at }
    farm.add_bed(id, Bed { ..open_bed, sections: Int(size) + 1 })
    for number in 0..=Int(size) { sections.push(Section { bed: id, number }) }
  }

  expect farm.free_space().map(space => space.section) == sections
}

test "coffee dries on a bed, from the top down, and not in a tank or the store" {
  var farm = busy_farm()
  farm.move(part_of(8, :tank, 4700), :store)
  farm.pass_time(240, noon)
  spread = farm.pile_at(7, on(1, 0))
  expect spread.dry_grams == 20_000 and spread.weight_grams < 40_000
  expect every depth in 1..5 { spread.layers[depth - 1] < spread.layers[depth] }
  expect farm.piles_of(8).map(pile => pile.weight_grams) == [90_000, 10_000]
}

test "raking remixes just the sections that it's asked to" {
  var farm = busy_farm()
  farm.move(part_of(7, :tank, 20_000), on(1, 1))
  farm.move(part_of(8, :tank, 20_000), on(1, 2))
  farm.pass_time(240, noon)
  before = farm.pile_at(7, on(1, 0))

  farm.rake(Section { bed: 1, number: 0 })
  raked = farm.pile_at(7, on(1, 0))
  expect raked.layers == [raked.layers[0]; 5] and raked.weight_grams == before.weight_grams
  expect farm.pile_at(7, on(1, 1)).layers == before.layers

  farm.rake_lot(7)
  expect farm.pile_at(7, on(1, 1)).layers == raked.layers
  expect farm.pile_at(8, on(1, 2)).layers == before.layers
}

test "raked coffee dries sooner than coffee that's left alone" {
  var farm = busy_farm()
  farm.move(part_of(8, :tank, 20_000), on(1, 1))
  for _ in 0..24 {
    farm.pass_time(60, noon)
    farm.rake_lot(7)
  }

  expect farm.pile_at(7, on(1, 0)).weight_grams < farm.pile_at(8, on(1, 1)).weight_grams
}

test "rain reaches only a bed with no roof and no tarp" {
  var farm = tank_lot(50_000, 2000, short_terms)
  for bed_id in [1, 2] { farm.move(part_of(1, :tank, 20_000), on(bed_id, 0)) }
  farm.set_covered(1, true)
  farm.pass_time(60, shower)
  expect farm.piles_of(1).all(pile => pile.weight_grams < 25_100)

  farm.set_covered(1, false)
  farm.pass_time(60, shower)
  expect farm.pile_at(1, on(1, 0)).weight_grams > 28_000
  expect farm.pile_at(1, on(2, 0)).weight_grams < 25_100
}

test "a roof is still there when the tarp comes off" {
  var farm = tank_lot(25_000, 2000, short_terms)
  farm.move(part_of(1, :tank, 20_000), on(2, 0))
  for is_covered in [true, false] { farm.set_covered(2, is_covered) }
  farm.pass_time(60, shower)
  expect farm.report(1).weight_grams < 25_100
}

test "it doesn't matter how a spell is cut up" (first: u8, second: u8, weather: PossibleWeather) {
  var whole = busy_farm(), cut = busy_farm()
  whole.pass_time(Int(first) + second, weather)
  cut.pass_time(first, weather)
  cut.pass_time(second, weather)
  expect whole.piles == cut.piles
}

test "impossible weather is refused" {
  bad = each(
    Weather { ..noon, celsius: -273 },
    Weather { ..noon, celsius: 61 },
    Weather { ..noon, humidity_percent: 101 },
    Weather { ..noon, sun_watts: -1 },
    Weather { ..noon, wind_kmh: 301 },
    Weather { ..noon, rain_tenths: Int.max_value() },
  )

  var farm = busy_farm()
  expect farm.pass_time(60, bad) fails :bad_weather
}

test "time can't run backward, and work needs something to work on" {
  var farm = busy_farm()
  expect farm.pass_time(each(-1, max_minutes + 1), noon) fails :bad_minutes
  expect farm.rake(Section { bed: 1, number: 3 }) fails :unknown_section
  expect farm.rake(Section { bed: 1, number: 2 }) succeeds
  expect farm.rake_lot(9) fails :unknown_lot
  expect farm.set_covered(3, true) fails :unknown_bed
}

test "a spell can last a leap year" {
  var farm = empty_farm()
  expect farm.pass_time(527_040, noon) succeeds
  expect farm.pass_time(527_041, noon) fails :bad_minutes
}

test "each problem has its own message" {
  expect Set.of(Problem.all.map(each => "{each.message()}")).size == Problem.all.size
}

test "a lot's report adds up its piles, and no other lot's" {
  var farm = busy_farm()
  expect farm.report(7) == LotReport {
    dry_grams: 47_000,
    weight_grams: 100_000,
    moisture: 5300,
    is_ready: false,
    has_warning: false,
  }

  farm.pass_time(480, noon)
  report = farm.report(7)
  expect report.weight_grams == farm.piles_of(7).sum(pile => pile.weight_grams)
  expect report.moisture == (10_000.0 - 470_000_000.0 / F64(report.weight_grams)).round().to_int()
  expect farm.report(9) fails :unknown_lot
}

test "a lot's piles are listed oldest first, and a place that was emptied goes last" {
  var farm = spread_lot(0)
  farm.move(part_of(1, on(1, 0), 1000), :store)
  farm.move(part_of(1, on(1, 0), 2000), :tank)
  farm.move(part_of(1, :store, 1), on(1, 0))
  expect farm.layout(1) == [(on(1, 0), 18_151), (:store, 999), (:tank, 2000)]

  farm.move(part_of(1, on(1, 0), 18_151), :store)
  farm.move(part_of(1, :tank, 500), on(1, 0))
  expect farm.layout(1) == [(:store, 19_150), (:tank, 1500), (on(1, 0), 500)]
}

test "a lot is ready only when its last pile is" {
  var farm = tank_lot(10_000, 1230, short_terms)
  farm.move(part_of(1, :tank, 8769), on(1, 0))
  farm.pass_time(150, noon)
  expect farm.pile_at(1, on(1, 0)).is_ready and not farm.report(1).is_ready

  // The last gram is in range as soon as it's stirred in, but it hasn't stayed there yet.
  farm.move(part_of(1, on(1, 0), 8769), :tank)
  farm.pass_time(59, noon)
  expect not farm.report(1).is_ready
  farm.pass_time(1, noon)
  expect farm.report(1).is_ready
}

test "coffee that waits too long for a bed is warned about" {
  var farm = busy_farm()
  farm.pass_time(600, noon)
  expect farm.warnings().is_empty() and not farm.report(8).has_warning

  farm.pass_time(1, noon)
  expect farm.warnings()
    .has(Warning { lot: 8, place: :tank, damp_minutes: 601, is_still_damp: true })
  expect farm.warnings().size == 3 and farm.report(8).has_warning
}

test "a warning follows the coffee through moving, raking and drying" {
  var farm = tank_lot(10_000, 3000, short_terms)
  farm.pass_time(601, noon)
  farm.move(part_of(1, :tank, 7000), on(2, 1))
  farm.rake_lot(1)
  farm.pass_time(1440, noon)
  [warning] = farm.warnings() else panic("the lot is in one place")
  expect warning.place == on(2, 1) and warning.damp_minutes > 601 and not warning.is_still_damp
}

test "coffee is still damp while its bottom layer is, though its top has dried" {
  farm = spread_lot(720, noon, short_terms, weight_grams: 40_000, moisture: 3500)
  layers = farm.pile_at(1, on(1, 0)).layers
  expect layers[0] < short_terms.damp_above < layers[4]
  expect farm.warnings()
    == [Warning { lot: 1, place: on(1, 0), damp_minutes: 720, is_still_damp: true }]
}

test "a split shares out a lot's dry matter exactly" {
  var farm = busy_farm()
  farm.split(part_of(7, on(1, 0), 6667), 9, on(1, 1))
  farm.split(part_of(7, :tank, 1), 10, :tank)
  expect farm.layout(7) == [(:tank, 26_999), (on(1, 0), 13_333)]
  expect farm.layout(9) == [(on(1, 1), 6667)] and farm.layout(10) == [(:tank, 1)]
}

test "a whole section can be split off where it lies, but part of one can't" {
  var farm = busy_farm()
  farm.pass_time(240, noon)
  before = farm.pile_at(7, on(1, 0))
  expect farm.split(part_of(7, on(1, 0), 19_999), 9, on(1, 0)) fails :section_taken
  farm.split(part_of(7, on(1, 0), 20_000), 9, on(1, 0))
  expect farm.piles_of(9) == [before] and farm.layout(7) == [(:tank, 27_000)]
}

test "a split can't be used to mix lots" {
  var farm = busy_farm()
  expect farm.split(part_of(7, :tank, 1), each(7, 8), :tank) fails :lot_exists
  expect farm.split(part_of(8, :tank, 1), 9, on(1, 0)) fails :section_taken
}

test "a blend puts one lot's coffee on another's section, as part of that lot" {
  var farm = tank_lot(20_000, 5000, short_terms)
  _ = farm.receive(2, 12_500, 2000, short_terms)
  farm.move(part_of(1, :tank, 10_000), on(1, 0))
  farm.blend(part_of(2, :tank, 10_000), 1, on(1, 0))
  report = farm.report(1)
  expect report.dry_grams == 20_000 and report.weight_grams == 32_500 and report.moisture == 3846
  expect farm.report(2) fails :unknown_lot
}

test "a blend needs another lot's coffee to go into, and room" {
  var farm = busy_farm()
  expect farm.blend(part_of(7, :tank, 1), 7, on(1, 0)) fails :same_lot
  expect farm.blend(part_of(8, :tank, 1), 9, on(1, 0)) fails :unknown_lot
  expect farm.blend(part_of(8, :tank, 1), 7, on(1, 1)) fails :not_there
  expect farm.blend(part_of(8, :tank, 8001), 7, on(1, 0)) fails :no_room
}

test "blending into a lot with a longer damp limit doesn't clear a warning" {
  var farm = busy_farm()
  _ = farm.receive(9, 1000, 1100, Terms { ..short_terms, damp_limit_minutes: 100_000 })
  farm.pass_time(601, noon)
  farm.blend(part_of(8, :tank, 47_000), 9, :tank)
  expect farm.report(9).has_warning
}

test "coffee that's wetted after a blend is judged by the damp limit of the lot that it joined" {
  var farm = empty_farm()
  _ = farm.receive(8, 10_000, 2500, short_terms)
  _ = farm.receive(9, 4, 2500, Terms { ..short_terms, damp_limit_minutes: 6000 })
  farm.move(part_of(9, :tank, 3), on(1, 0))
  farm.blend(part_of(8, :tank, 7500), 9, on(1, 0))
  farm.pass_time(6000, shower)
  expect not farm.report(9).has_warning
  farm.pass_time(1, shower)
  expect farm.report(9).has_warning
}

test "blended coffee is held for as long as the lot that it joins asks" {
  var farm = Farm()
  _ = farm.receive(2, 10_000, 1100, Terms { ..short_terms, hold_minutes: 600 })
  farm.pass_time(540, noon)
  _ = farm.receive(1, 10_000, 1100, short_terms)
  farm.pass_time(60, noon)
  farm.blend(part_of(2, :tank, 100), 1, :tank)
  expect farm.report(1).is_ready

  farm.blend(part_of(1, :tank, 100), 2, :tank)
  expect not farm.report(2).is_ready
}

test "a blend is ready only if all its coffee had held" {
  var farm = Farm()
  for lot in [1, 2] { _ = farm.receive(lot, 10_000, 1100, short_terms) }
  farm.pass_time(60, noon)
  _ = farm.receive(3, 10_000, 1100, short_terms)
  farm.blend(part_of(2, :tank, 100), 1, :tank)
  expect farm.report(1).is_ready

  farm.blend(part_of(3, :tank, 1), 1, :tank)
  expect not farm.report(1).is_ready and farm.report(2).is_ready
}

test "coffee that has held for a week is still ready after it's moved, split and blended" {
  var farm = Farm()
  for lot in [1, 2] {
    _ = farm.receive(lot, 10_000, 1100, Terms { ..short_terms, hold_minutes: 7 * 1440 })
  }

  farm.pass_time(7 * 1440, noon)
  farm.move(part_of(1, :tank, 5000), :store)
  farm.split(part_of(1, :store, 1000), 3, :store)
  farm.blend(part_of(3, :store, 500), 2, :tank)
  expect [1, 2, 3].all(lot => farm.report(lot).is_ready)
}

test "only a ready lot is delivered, and that frees its section and its id" {
  var farm = busy_farm()
  _ = farm.receive(1, 10_000, 1100, short_terms)
  farm.move(part_of(1, :tank, 5000), on(2, 0))
  farm.set_covered(2, true)
  farm.pass_time(59, noon)
  expect farm.deliver(1) fails :not_ready

  farm.pass_time(1, noon)
  expect farm.deliver(1).dry_grams == 8900
  expect farm.deliver(1) fails :unknown_lot
  expect farm.receive(1, 10_000, 5300, short_terms) succeeds
  expect farm.move(part_of(8, :tank, 28_000), on(2, 0)) succeeds
}

test "a lot with a warning is delivered once it has held, and its warning leaves with it" {
  var farm = rested_lot(3500, 8641)
  expect farm.report(1).has_warning
  _ = farm.measure(1, :tank, 1100)
  farm.pass_time(479, mild)
  expect farm.deliver(1) fails :not_ready

  farm.pass_time(1, mild)
  expect farm.deliver(1) == LotReport {
    dry_grams: 65_000,
    weight_grams: 73_034,
    moisture: 1100,
    is_ready: true,
    has_warning: true,
  }

  expect farm.warnings().is_empty()
}

test "spoiled coffee can be thrown out, and its warning goes with it" {
  var farm = busy_farm()
  farm.pass_time(601, noon)
  expect farm.discard(part_of(8, :tank, 47_001)) fails :not_enough
  farm.discard(part_of(8, :tank, 7000))
  expect farm.layout(8) == [(:tank, 40_000)]

  farm.discard(part_of(8, :tank, 40_000))
  expect farm.warnings().all(warning => warning.lot == 7)
}

fn at_pace(pace_percent: Int) -> Terms { Terms { ..short_terms, pace_percent } }

// Whether the first piles have the same water in every core and surface, to one part in so many.
// Time passes in whole minutes, so two paces never agree exactly.
fn is_as_dry(a: Farm, b: Farm, parts: Int = 200) -> Bool {
  every depth, one in a.piles[0].batch.state.layers {
    other = b.piles[0].batch.state.layers[depth]
    (one.core - other.core).abs() < one.core / parts
      and (one.surface - other.surface).abs() < one.surface / parts
  }
}

test "on a bed, a lot at twice the pace dries as far in half the time" {
  bed_id = each(1, 2)

  // At the highest pace, one minute's step is 3% of the way to the air, so it's the least exact.
  (pace, parts) = each((50, 200), (200, 200), (400, 50))
  usual = spread_lot(4 * pace, noon, at_pace(100), bed_id: bed_id)
  paced = spread_lot(400, noon, at_pace(pace), bed_id: bed_id)
  expect is_as_dry(usual, paced, parts)
}

test "in a tank or the store, a lot at twice the pace evens out in half the time" {
  var usual = spread_lot(400, noon, at_pace(100)), quick = spread_lot(200, noon, at_pace(200))
  place = each(Place.tank, :store)
  usual.move(part_of(1, on(1, 0), 21_150), place)
  quick.move(part_of(1, on(1, 0), 21_150), place)

  quick.pass_time(120, noon)
  expect not is_as_dry(usual, quick)
  usual.pass_time(240, noon)
  expect is_as_dry(usual, quick)
}

fn grams_lost(pace: Int, minutes: Int, weather: Weather, is_covered: Bool) -> Int {
  var farm = spread_lot(0, terms: at_pace(pace))
  farm.set_covered(1, is_covered)
  farm.pass_time(minutes, weather)
  45_000 - farm.report(1).weight_grams
}

test "under a tarp or in the cold, slow coffee loses as much in a longer time" {
  (weather, is_covered, grams) = each(
    (Weather { ..mild, wind_kmh: 0 }, true, 1730),
    (Weather { ..mild, celsius: 5 }, false, 13_014),
  )

  expect grams_lost(100, 5000, weather, is_covered) == grams
  for pace in [1, 2, 5, 10, 50] {
    expect (grams_lost(pace, 500_000 / pace, weather, is_covered) - grams).abs() <= grams / 50
  }
}

type SlowPace = Int where 1 <= it < 100

test "without rain, a slower pace only stretches the time, in any weather and on any bed" (
  weather: PossibleWeather,
  drawn: SoundBed,
  moisture: Moisture,
  pace: SlowPace,
) {
  // Nearly saturated air moves the least water in a minute.
  sky = Weather { ..weather, rain_tenths: 0, humidity_percent: each(weather.humidity_percent, 99) }
  expect_stretched(sky, drawn, moisture, pace)
}

test "that goes for coffee that loses only a few parts in a billion" {
  deep = Bed { ..open_bed, depth_mm: 278, is_covered: true }
  expect_stretched(
    Weather { celsius: 0, humidity_percent: 0 },
    deep,
    moisture: 4,
    pace: each(1, 31),
  )
}

// Compares a pace with 100, on a full square meter of a bed.
fn expect_stretched(sky: Weather, drawn: Bed, moisture: Moisture, pace: SlowPace) {
  var start = Farm()
  full = Bed { ..drawn, length_cm: 100, width_cm: 100 }
  start.add_bed(1, full)
  _ = start.receive(1, 2_000_000, moisture, short_terms)
  start.move(part_of(1, :tank, 350 * full.depth_mm), on(1, 0))
  var usual = start.draft(), slow = start.draft()
  slow.set_pace(1, pace)

  rounds = 100.ceil_div(pace)
  usual.pass_time(rounds * pace, sky)
  slow.pass_time(rounds * 100, sky)
  for depth, was in start.piles[1].batch.state.layers {
    due = was.water() - usual.piles[1].batch.state.layers[depth].water()
    lost = was.water() - slow.piles[1].batch.state.layers[depth].water()

    // That's to 2%, and the one part in a billion to which water is rounded.
    expect (lost - due).abs() <= due.abs() / 50 + 1
  }
}

// Lot 1 has had two days on an open bed, with a tarp at night, and lot 2 has had them under a roof.
fn after_two_days(evening: Weather, overnight: Weather) -> Farm {
  var farm = spread_lot(0, terms: at_pace(85))
  _ = farm.receive(2, 20_000, 3000, at_pace(130))
  farm.move(part_of(2, :tank, 14_000), on(2, 0))
  for _ in 0..2 {
    farm.pass_time(300, noon)
    farm.rake_lot(1)
    farm.pass_time(30, evening)
    farm.set_covered(1, true)
    farm.pass_time(600, overnight)
    farm.set_covered(1, false)
  }

  farm
}

// The next two tests' figures came from the library itself, so they don't show that it's right.
// They show that it has changed, which spoils each pace that a farm has calibrated and each record
// that it replays.
test "dry days dry coffee just as was recorded" {
  farm = after_two_days(noon, Weather { celsius: 16, humidity_percent: 60, wind_kmh: 2 })
  expect farm.pile_at(1, on(1, 0)).layers == [4116, 4138, 4152, 4163, 4171]
  expect farm.pile_at(2, on(2, 0)).layers == [1835, 1955, 2062, 2156, 2240]
}

test "showers and damp nights dry coffee just as was recorded" {
  farm = after_two_days(shower, Weather { celsius: 16, humidity_percent: 85, wind_kmh: 2 })
  expect farm.pile_at(1, on(1, 0)).layers == [4945, 4945, 4893, 4808, 4741]
  expect farm.pile_at(2, on(2, 0)).layers == [2077, 2181, 2271, 2349, 2418]
}

test "wet coffee loses no water in fog" {
  pile = spread_lot(720, fog).pile_at(1, on(1, 0))
  expect pile.weight_grams == 45_000 and pile.layers == [5300; 5]
}

test "wet coffee dries slowly in damp air" {
  (humidity_percent, least, most) = each((90, 300, 1500), (99, 1, 300))
  farm = spread_lot(720, Weather { ..fog, humidity_percent })
  expect least <= 45_000 - farm.report(1).weight_grams <= most
}

test "soaked coffee loses no water in a downpour" {
  downpour = Weather { ..fog, humidity_percent: each(100, 90), rain_tenths: 100 }
  expect spread_lot(720, downpour, weight_grams: 60_000, moisture: 6500).report(1).weight_grams
    >= 60_000
}

test "wet coffee dries at the full rate up to 60% humidity" {
  (humidity_percent, weight_grams) = each((50, 41_394), (60, 41_457))
  farm = spread_lot(720, Weather { ..fog, humidity_percent })
  expect farm.report(1).weight_grams == weight_grams
}

test "dry coffee takes up water from fog" {
  expect spread_lot(720, fog, weight_grams: 24_000, moisture: 1100).report(1).weight_grams == 24_765
}

test "sun dries coffee even in saturated air, and more sun dries it more" {
  skies = [10, 100, 800].map(sun_watts => Weather { ..fog, sun_watts })
  weights = skies.map(sky => spread_lot(720, sky).report(1).weight_grams)
  expect 45_000 > weights[0] > weights[1] > weights[2]
}

test "in saturated air, faint sun dries only the layers that it warms by a tenth of a degree" {
  (sun_watts, weight_grams, top) = each((6, 45_000, 5300), (10, 44_770, 5177))
  var farm = spread_lot(0)
  farm.pass_time(10_080, Weather { ..fog, sun_watts })
  pile = farm.pile_at(1, on(1, 0))
  expect pile.weight_grams == weight_grams and pile.layers == [top, 5300, 5300, 5300, 5300]
}

test "rain wets coffee from the top down, and just as much at any pace" {
  terms = Terms { ..usual_terms, pace_percent: each(1, 100, 400) }
  drizzle = Weather { ..fog, rain_tenths: 10 }
  farm = spread_lot(60, drizzle, terms, weight_grams: 28_000, moisture: 2537)
  pile = farm.pile_at(1, on(1, 0))
  expect pile.weight_grams == 29_525 and pile.damp_minutes == 16
  expect pile.layers == [3149, 3005, 2894, 2808, 2742]
}

// Lot 1 is 100 kg on the usual terms, and lot 2 is a little that's as moist. Both are in tanks.
fn two_lots(moisture: Int, other_grams: Int, other_terms: Terms) -> Farm {
  var farm = tank_lot(100_000, moisture)
  _ = farm.receive(2, other_grams, moisture, other_terms)
  farm
}

test "coffee can join a lot with a shorter hold only once it's ready" {
  var farm = two_lots(1100, 1, Terms { ..usual_terms, hold_minutes: 0 })
  for minutes in [0, 479] {
    farm.pass_time(minutes, fog)
    before = farm.draft()
    expect farm.blend(part_of(1, :tank, 89_000), 2, :tank) fails :easier_terms
    expect farm.blend(part_of(1, :tank, 89_001), 2, :tank) fails :not_enough
    expect farm == before
  }

  farm.pass_time(1, fog)
  farm.blend(part_of(1, :tank, 89_000), 2, :tank)
  expect farm.report(2).is_ready and farm.report(2).dry_grams == 89_001
}

test "damp coffee can join a lot with easier damp terms only once it has its warning" {
  easier = each(
    Terms { ..usual_terms, damp_limit_minutes: 43_200 },
    Terms { ..usual_terms, damp_above: 6000 },
  )

  var farm = two_lots(5300, 1000, easier)
  farm.pass_time(8640, fog)
  expect farm.blend(part_of(1, :tank, 47_000), 2, :tank) fails :easier_terms

  farm.pass_time(1, fog)
  expect farm.report(1).has_warning and not farm.report(2).has_warning
  farm.blend(part_of(1, :tank, 47_000), 2, :tank)
  expect farm.report(2).has_warning
}

test "coffee that's neither ready nor damp can be downgraded, and still has to hold" {
  var farm = two_lots(1300, 1000, Terms {
    ..usual_terms,
    high: 1400,
    damp_above: 6000,
    damp_limit_minutes: 43_200,
    pace_percent: 70,
  })

  farm.blend(part_of(1, :tank, 87_000), 2, :tank)
  expect farm.report(2).dry_grams == 87_870
  farm.pass_time(479, fog)
  expect not farm.report(2).is_ready
  farm.pass_time(1, fog)
  expect farm.report(2).is_ready
}

test "a blend is judged by the place that it takes from, and not by the rest of that lot" {
  var farm = two_lots(1100, 1, Terms { ..usual_terms, hold_minutes: 0, damp_above: 6000 })
  farm.move(part_of(1, :tank, 20_000), on(1, 0))
  farm.pass_time(480, shower)
  expect farm.blend(part_of(1, on(1, 0), 1), 2, :tank) fails :easier_terms
  expect farm.blend(part_of(1, :tank, 1), 2, :tank) succeeds
}

test "one damp layer is enough to refuse a blend, though stirring would hide it" {
  var farm = two_lots(3500, 1000, Terms { ..usual_terms, damp_limit_minutes: 8641 })
  farm.move(part_of(1, :tank, 26_000), on(1, 0))
  farm.pass_time(480, noon)
  layers = farm.pile_at(1, on(1, 0)).layers
  expect layers.sum() / 5 < usual_terms.damp_above < layers[4]
  expect farm.blend(part_of(1, on(1, 0), 1), 2, :tank) fails :easier_terms
}

test "any other reason to refuse a blend comes before its terms" {
  var farm = two_lots(1100, 1, Terms { ..usual_terms, hold_minutes: 0 })
  farm.move(part_of(2, :tank, 1), on(1, 0))
  expect farm.blend(part_of(1, :tank, 0), 2, on(1, 0)) fails :bad_grams
  expect farm.blend(part_of(1, :tank, 1), 2, :tank) fails :not_there
  expect farm.blend(part_of(1, :tank, 1), 2, on(3, 0)) fails :unknown_bed
  expect farm.blend(part_of(1, :tank, 28_000), 2, on(1, 0)) fails :no_room
  expect farm.blend(part_of(1, :tank, 27_999), 2, on(1, 0)) fails :easier_terms
}
