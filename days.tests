import ./helpers { fog, mild, noon, shower }

// ---- Spells of weather ----

test "coffee dries on a bed, from the top down, and not in a tank or the store" {
  var farm = busy_farm()
  farm.move(part_of(8, :tank, 4700), :store)
  farm.pass_time(240, noon)
  spread = farm.pile_at(7, on(1, 0))
  expect spread.dry_grams == 20_000 and spread.weight_grams < 40_000
  expect every depth in 1..5 { spread.layers[depth - 1] < spread.layers[depth] }
  expect farm.piles_of(8).map(pile => pile.weight_grams) == [90_000, 10_000]
}

test "two short spells give what one long one does" (
  first: u8,
  second: u8,
  weather: PossibleWeather,
) {
  var whole = busy_farm(), cut = busy_farm()
  whole.pass_time(Int(first) + second, weather)
  cut.pass_time(first, weather)
  cut.pass_time(second, weather)
  expect whole.piles == cut.piles
}

test "impossible weather is refused" {
  bad = each(
    Weather { ..noon, celsius: -273 },
    Weather { ..noon, celsius: 61 },
    Weather { ..noon, humidity_percent: 101 },
    Weather { ..noon, sun_watts: -1 },
    Weather { ..noon, wind_kmh: 301 },
    Weather { ..noon, rain_tenths: Int.max_value() },
  )

  var farm = busy_farm()
  expect farm.pass_time(60, bad) fails :bad_weather
}

test "time can't run backward, and work needs something to work on" {
  var farm = busy_farm()
  expect farm.pass_time(each(-1, max_minutes + 1), noon) fails :bad_minutes
  expect farm.rake(Section { bed: 1, number: 3 }) fails :unknown_section
  expect farm.rake(Section { bed: 1, number: 2 }) succeeds
  expect farm.rake_lot(9) fails :unknown_lot
  expect farm.set_covered(3, true) fails :unknown_bed
}

test "a spell can last a leap year" {
  var farm = empty_farm()
  expect farm.pass_time(527_040, noon) succeeds
  expect farm.pass_time(527_041, noon) fails :bad_minutes
}

// ---- Raking ----

test "raking remixes just the sections that it's asked to" {
  var farm = busy_farm()
  farm.move(part_of(7, :tank, 20_000), on(1, 1))
  farm.move(part_of(8, :tank, 20_000), on(1, 2))
  farm.pass_time(240, noon)
  before = farm.pile_at(7, on(1, 0))

  farm.rake(Section { bed: 1, number: 0 })
  raked = farm.pile_at(7, on(1, 0))
  expect raked.layers == [raked.layers[0]; 5] and raked.weight_grams == before.weight_grams
  expect farm.pile_at(7, on(1, 1)).layers == before.layers

  farm.rake_lot(7)
  expect farm.pile_at(7, on(1, 1)).layers == raked.layers
  expect farm.pile_at(8, on(1, 2)).layers == before.layers
}

test "raked coffee dries sooner than coffee that's left alone" {
  var farm = busy_farm()
  farm.move(part_of(8, :tank, 20_000), on(1, 1))
  for _ in 0..24 {
    farm.pass_time(60, noon)
    farm.rake_lot(7)
  }

  expect farm.pile_at(7, on(1, 0)).weight_grams < farm.pile_at(8, on(1, 1)).weight_grams
}

// ---- Rain and shelter ----

test "rain reaches only a bed with no roof and no tarp" {
  var farm = tank_lot(50_000, 2000, short_terms)
  for bed_id in [1, 2] { farm.move(part_of(1, :tank, 20_000), on(bed_id, 0)) }
  farm.set_covered(1, true)
  farm.pass_time(60, shower)
  expect farm.piles_of(1).all(pile => pile.weight_grams < 25_100)

  farm.set_covered(1, false)
  farm.pass_time(60, shower)
  expect farm.pile_at(1, on(1, 0)).weight_grams > 28_000
  expect farm.pile_at(1, on(2, 0)).weight_grams < 25_100
}

test "a roof is still there when the tarp comes off" {
  var farm = tank_lot(25_000, 2000, short_terms)
  farm.move(part_of(1, :tank, 20_000), on(2, 0))
  for is_covered in [true, false] { farm.set_covered(2, is_covered) }
  farm.pass_time(60, shower)
  expect farm.report(1).weight_grams < 25_100
}

test "soaked coffee loses no water in a downpour" {
  downpour = Weather { ..fog, humidity_percent: each(100, 90), rain_tenths: 100 }
  expect spread_lot(720, downpour, weight_grams: 60_000, moisture: 6500).report(1).weight_grams
    >= 60_000
}

test "rain wets coffee from the top down, and just as much at any pace" {
  terms = Terms { ..usual_terms, pace_percent: each(1, 100, 400) }
  drizzle = Weather { ..fog, rain_tenths: 10 }
  farm = spread_lot(60, drizzle, terms, weight_grams: 28_000, moisture: 2537)
  pile = farm.pile_at(1, on(1, 0))
  expect pile.weight_grams == 29_525 and pile.damp_minutes == 16
  expect pile.layers == [3149, 3005, 2894, 2808, 2742]
}

// ---- Damp air ----

test "wet coffee loses no water in fog" {
  pile = spread_lot(720, fog).pile_at(1, on(1, 0))
  expect pile.weight_grams == 45_000 and pile.layers == [5300; 5]
}

test "wet coffee dries slowly in damp air" {
  (humidity_percent, least, most) = each((90, 300, 1500), (99, 1, 300))
  farm = spread_lot(720, Weather { ..fog, humidity_percent })
  expect least <= 45_000 - farm.report(1).weight_grams <= most
}

test "wet coffee dries at the full rate up to 60% humidity" {
  (humidity_percent, weight_grams) = each((50, 41_394), (60, 41_457))
  farm = spread_lot(720, Weather { ..fog, humidity_percent })
  expect farm.report(1).weight_grams == weight_grams
}

test "dry coffee takes up water from fog" {
  expect spread_lot(720, fog, weight_grams: 24_000, moisture: 1100).report(1).weight_grams == 24_765
}

test "sun dries coffee even in saturated air, and more sun dries it more" {
  skies = [10, 100, 800].map(sun_watts => Weather { ..fog, sun_watts })
  weights = skies.map(sky => spread_lot(720, sky).report(1).weight_grams)
  expect 45_000 > weights[0] > weights[1] > weights[2]
}

test "in saturated air, faint sun dries only the layers that it warms by a tenth of a degree" {
  (sun_watts, weight_grams, top) = each((6, 45_000, 5300), (10, 44_770, 5177))
  var farm = spread_lot(0)
  farm.pass_time(10_080, Weather { ..fog, sun_watts })
  pile = farm.pile_at(1, on(1, 0))
  expect pile.weight_grams == weight_grams and pile.layers == [top, 5300, 5300, 5300, 5300]
}

// ---- Paces ----

fn at_pace(pace_percent: Int) -> Terms { Terms { ..short_terms, pace_percent } }

// Whether the first piles have the same water in every core and surface, to one part in so many.
// Time passes in whole minutes, so two paces never agree exactly.
fn is_as_dry(a: Farm, b: Farm, parts: Int = 200) -> Bool {
  every depth, one in a.piles[0].batch.state.layers {
    other = b.piles[0].batch.state.layers[depth]
    (one.core - other.core).abs() < one.core / parts
      and (one.surface - other.surface).abs() < one.surface / parts
  }
}

test "on a bed, a lot at twice the pace dries as far in half the time" {
  bed_id = each(1, 2)

  // At the highest pace, one minute's step is 3% of the way to the air, so it's the least exact.
  (pace, parts) = each((50, 200), (200, 200), (400, 50))
  usual = spread_lot(4 * pace, noon, at_pace(100), bed_id: bed_id)
  paced = spread_lot(400, noon, at_pace(pace), bed_id: bed_id)
  expect is_as_dry(usual, paced, parts)
}

test "in a tank or the store, a lot at twice the pace evens out in half the time" {
  var usual = spread_lot(400, noon, at_pace(100)), quick = spread_lot(200, noon, at_pace(200))
  place = each(Place.tank, :store)
  usual.move(part_of(1, on(1, 0), 21_150), place)
  quick.move(part_of(1, on(1, 0), 21_150), place)

  quick.pass_time(120, noon)
  expect not is_as_dry(usual, quick)
  usual.pass_time(240, noon)
  expect is_as_dry(usual, quick)
}

fn grams_lost(pace: Int, minutes: Int, weather: Weather, is_covered: Bool) -> Int {
  var farm = spread_lot(0, terms: at_pace(pace))
  farm.set_covered(1, is_covered)
  farm.pass_time(minutes, weather)
  45_000 - farm.report(1).weight_grams
}

test "under a tarp or in the cold, slow coffee loses as much in a longer time" {
  (weather, is_covered, grams) = each(
    (Weather { ..mild, wind_kmh: 0 }, true, 1730),
    (Weather { ..mild, celsius: 5 }, false, 13_014),
  )

  expect grams_lost(100, 5000, weather, is_covered) == grams
  for pace in [1, 2, 5, 10, 50] {
    expect (grams_lost(pace, 500_000 / pace, weather, is_covered) - grams).abs() <= grams / 50
  }
}

type SlowPace = Int where 1 <= it < 100

// Compares a pace with 100, on a full square meter of a bed.
fn expect_stretched(sky: Weather, drawn: Bed, moisture: Moisture, pace: SlowPace) {
  var start = Farm()
  full = Bed { ..drawn, length_cm: 100, width_cm: 100 }
  start.add_bed(1, full)
  _ = start.receive(1, 2_000_000, moisture, short_terms)
  start.move(part_of(1, :tank, 350 * full.depth_mm), on(1, 0))
  var usual = start.draft(), slow = start.draft()
  slow.set_pace(1, pace)

  rounds = 100.ceil_div(pace)
  usual.pass_time(rounds * pace, sky)
  slow.pass_time(rounds * 100, sky)
  for depth, was in start.piles[1].batch.state.layers {
    due = was.water() - usual.piles[1].batch.state.layers[depth].water()
    lost = was.water() - slow.piles[1].batch.state.layers[depth].water()

    // That's to 2%, and the one part in a billion to which water is rounded.
    expect (lost - due).abs() <= due.abs() / 50 + 1
  }
}

test "without rain, a slower pace only stretches the time, in any weather and on any bed" (
  weather: PossibleWeather,
  drawn: SoundBed,
  moisture: Moisture,
  pace: SlowPace,
) {
  // Nearly saturated air moves the least water in a minute.
  sky = Weather { ..weather, rain_tenths: 0, humidity_percent: each(weather.humidity_percent, 99) }
  expect_stretched(sky, drawn, moisture, pace)
}

test "a slower pace only stretches the time for coffee that loses a few parts in a billion" {
  deep = Bed { ..open_bed, depth_mm: 278, is_covered: true }
  expect_stretched(
    Weather { celsius: 0, humidity_percent: 0 },
    deep,
    moisture: 4,
    pace: each(1, 31),
  )
}

// ---- Recorded days ----

// Lot 1 has had two days on an open bed, with a tarp at night, and lot 2 has had them under a roof.
fn after_two_days(evening: Weather, overnight: Weather) -> Farm {
  var farm = spread_lot(0, terms: at_pace(85))
  _ = farm.receive(2, 20_000, 3000, at_pace(130))
  farm.move(part_of(2, :tank, 14_000), on(2, 0))
  for _ in 0..2 {
    farm.pass_time(300, noon)
    farm.rake_lot(1)
    farm.pass_time(30, evening)
    farm.set_covered(1, true)
    farm.pass_time(600, overnight)
    farm.set_covered(1, false)
  }

  farm
}

// The next two tests' figures came from the library itself, so they don't show that it's right.
// They show that it has changed, which spoils each pace that a farm has calibrated and each record
// that it replays.
test "dry days dry coffee just as was recorded" {
  farm = after_two_days(noon, Weather { celsius: 16, humidity_percent: 60, wind_kmh: 2 })
  expect farm.pile_at(1, on(1, 0)).layers == [4116, 4138, 4152, 4163, 4171]
  expect farm.pile_at(2, on(2, 0)).layers == [1835, 1955, 2062, 2156, 2240]
}

test "showers and damp nights dry coffee just as was recorded" {
  farm = after_two_days(shower, Weather { celsius: 16, humidity_percent: 85, wind_kmh: 2 })
  expect farm.pile_at(1, on(1, 0)).layers == [4945, 4945, 4893, 4808, 4741]
  expect farm.pile_at(2, on(2, 0)).layers == [2077, 2181, 2271, 2349, 2418]
}
