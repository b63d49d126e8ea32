import random
import ./helpers { mild, night, noon, pick, shower }

// ---- Windows and warnings ----

// Eight hours of sun with a raking every two, and then sixteen under the tarp.
fn fine_days(days: Size, stores_ready: Bool) -> List<Stage> {
  var plan = List<Stage>()
  for _ in 0..days {
    for _ in 0..4 {
      plan.push(Stage { stores_ready, rakes: true, minutes: 120, weather: noon })
    }

    plan.push(Stage { stores_ready, is_covered: true, minutes: 960, weather: night })
  }

  plan
}

test "three centimeters of washed coffee takes one to two weeks of fine weather" {
  forecast = spread_lot(0, terms: short_terms).forecast(1, fine_days(14, true))
  [window] = forecast.windows else panic("coffee stays ready in the store")
  expect 7 * 1440 < window.first_minute and window.last_minute == 14 * 1440
  expect 23_500 <= window.weight_grams <= 24_035  // That's 10% to 12% water.
  expect forecast.warning_minute == 601
}

test "a lot that's left in the sun dries past its window" {
  farm = spread_lot(0, terms: short_terms, weight_grams: 8000, moisture: 1250)
  forecast = farm.forecast(1, [Stage { minutes: 1440, weather: noon }])
  [window] = forecast.windows else panic("it crosses the range once")
  expect 60 < window.first_minute < window.last_minute < 1440 and forecast.warning_minute is none
}

test "a shower closes one window, and the sun opens another" {
  plan: List<Stage> = [
    Stage { minutes: 100, weather: night },
    Stage { minutes: 10, weather: shower },
  ]

  farm = spread_lot(0, terms: short_terms, weight_grams: 7865, moisture: 1100)
  windows = farm.forecast(1, plan + fine_days(3, true)).windows
  expect windows.size == 2 and windows[0].first_minute == 60 and windows[0].last_minute == 100
}

test "a thin section and a thick one are ready together only if the first is stored" {
  var farm = tank_lot(37_500, 2000, short_terms)
  farm.fill_sections([2000, 28_000])
  expect farm.forecast(1, fine_days(6, false)).windows.is_empty()
  expect farm.forecast(1, fine_days(6, true)).windows.size == 1
}

test "a lot with wet coffee in its tank can't be promised until it's spread on a draft" {
  var farm = tank_lot(10_000, 1500, short_terms)
  var draft = farm.draft()
  draft.move(part_of(1, :tank, 8500), on(1, 0))
  expect farm.forecast(1, fine_days(3, true)).windows.is_empty()
  expect draft.forecast(1, fine_days(3, true)).windows.size == 1
}

test "an empty plan tells how things are now" {
  var farm = busy_farm()
  _ = farm.receive(1, 10_000, 1100, short_terms)
  farm.pass_time(601, noon)
  expect farm.forecast(7, []) == Forecast { warning_minute: 0 }
  expect farm.forecast(1, []).windows
    == [Window { first_minute: 0, last_minute: 0, weight_grams: 10_000 }]
}

test "a forecast judges each minute before its chores, so a raking shows only a minute later" {
  farm = spread_lot(15_941, terms: Terms { ..usual_terms, hold_minutes: 0 })
  raking = Stage { rakes: true, minutes: 0, weather: mild }
  waiting = Stage { minutes: 10, weather: mild }
  expect farm.forecast(1, [raking]) == Forecast {} and farm.forecast(1, [waiting]) == Forecast {}

  window = Window { first_minute: 1, last_minute: 10, weight_grams: 24_008 }
  expect farm.forecast(1, [raking, waiting]) == Forecast { windows: [window] }
}

test "a plan with a bad stage is refused" {
  farm = busy_farm()
  expect farm.forecast(9, []) fails :unknown_lot
  expect farm.forecast(7, [Stage { minutes: -1, weather: noon }]) fails :bad_minutes
  expect farm.forecast(7, [
    Stage { minutes: 0, weather: Weather { ..noon, celsius: 99 } },
  ]) fails :bad_weather
}

// ---- Roofs and tarps ----

// Half of lot 1 is on an open section, and half on a roofed one.
fn half_roofed_farm() -> Farm {
  var farm = tank_lot(90_000, 5300)
  for bed_id in [1, 2] { farm.move(part_of(1, :tank, 21_150), on(bed_id, 0)) }
  farm
}

// Forty days of hourly work, with tarps for the second half of each.
fn covered_nights(spares_roofed: Bool) -> List<Stage> {
  work = Stage { stores_ready: true, rakes: true, minutes: 60, weather: mild, spares_roofed }
  List.filled_by(960, hour => Stage { ..work, is_covered: hour % 24 >= 12 })
}

test "a plan that spares roofed beds covers only the open ones, whatever is covered now" {
  var farm = half_roofed_farm()
  farm.set_covered(2, each(false, true))
  window = Window { first_minute: 24_000, last_minute: 57_600, weight_grams: 47_962 }
  expect farm.forecast(1, covered_nights(true)) == Forecast { windows: [window] }
}

test "a plan that doesn't spare roofed beds covers them as well as the open ones" {
  window = Window { first_minute: 31_440, last_minute: 57_600, weight_grams: 48_013 }
  expect half_roofed_farm().forecast(1, covered_nights(false))
    == Forecast { windows: [window], warning_minute: 8641 }
}

test "a plan that covers nothing takes the tarps off open and roofed beds alike" {
  var farm = half_roofed_farm()
  for bed_id in [1, 2] { farm.set_covered(bed_id, true) }
  plan = covered_nights(each(false, true)).map(stage => Stage { ..stage, is_covered: false })
  window = Window { first_minute: 19_260, last_minute: 57_600, weight_grams: 47_925 }
  expect farm.forecast(1, plan) == Forecast { windows: [window] }
}

// ---- Forecasts come true ----

// Does a stage's chores for a lot, as Stage's comments describe them, by the exports alone. This is
// kept apart from `do_chores`, so that one slip can't change both.
fn Farm.work_on(edit self, lot: Int, stage: Stage) {
  for pile in @piles_of(lot) {
    if stage.stores_ready and pile.is_ready and pile.place is :section(_) {
      @move(part_of(lot, pile.place, pile.dry_grams), :store)
    }
  }

  for pile in @piles_of(lot) {
    :section(section) = pile.place else continue
    if stage.rakes { @rake(section) }
    @set_covered(section.bed, stage.is_covered)
    if stage.spares_roofed and @beds[section.bed].has_roof { @set_covered(section.bed, false) }
  }
}

type Sky = fine | dark | raining
data ShortStage { stores_ready: Bool, rakes: Bool, is_covered: Bool, minutes: u8, sky: Sky }
type ShortPlan = List<ShortStage> where it.size <= 8

// The plan is carried out by the exports alone, on a farm that has other lots on the same bed.
test "a forecast comes true, minute by minute" (short_plan: ShortPlan) {
  (weight_grams, moisture) = each((25_612, 1020), (26_166, 1210))
  var farm = tank_lot(weight_grams, moisture, short_terms)
  farm.fill_sections([3000, 20_000])  // That empties its tank.
  _ = farm.receive(2, 10_000, 5300, short_terms)
  farm.move(part_of(2, :tank, 4000), on(1, 2))
  plan = short_plan.map(each => Stage {
    stores_ready: each.stores_ready,
    rakes: each.rakes,
    is_covered: each.is_covered,
    minutes: each.minutes,
    weather: [noon, night, shower][Int(each.sky)],
  })

  forecasts = [farm.forecast(1, plan), farm.forecast(2, plan)]
  var minute = 0
  for stage in plan {
    for lot in [1, 2] { farm.work_on(lot, stage) }
    for _ in 0..Int(stage.minutes) {
      farm.pass_time(1, stage.weather)
      minute += 1
      for at, forecast in forecasts { expect foretold(forecast, minute, farm.report(at + 1)) }
    }
  }
}

fn foretold(forecast: Forecast, minute: Int, report: LotReport) -> Bool {
  windows = forecast.windows
  report.is_ready == windows.any(each => each.first_minute <= minute <= each.last_minute)
    and windows.all(each => each.first_minute != minute or each.weight_grams == report.weight_grams)
    and report.has_warning == (forecast.warning_minute is some(first) and first <= minute)
}

// Lots 1 and 2 are near their range, so that a short plan opens and closes windows. Each has its
// own terms, and may be on an open bed, a roofed one and one that's under its tarp, and in the
// store.
fn scattered_farm(edit rng: random.Rng) -> Farm {
  var farm = empty_farm()
  farm.add_bed(3, Bed { ..open_bed, width_cm: 60, has_roof: rng.below(2) == 0, is_covered: true })
  for lot in [1, 2] {
    own_terms = Terms {
      ..short_terms,
      hold_minutes: pick(edit rng, [0, 1, 45, 90]),
      damp_above: pick(edit rng, [1150, 1300]),
      damp_limit_minutes: pick(edit rng, [0, 45, 200]),
      pace_percent: pick(edit rng, [60, 100, 400]),
    }

    var left = farm.receive(lot, 18_000, pick(edit rng, [1020, 1130, 1190, 1210]), own_terms)
    var places: List<Place> = [on(1, lot - 1), on(2, lot - 1), on(3, lot - 1), :store]
    rng.shuffle(edit places)
    for place in places[..1 + rng.below(4)] {
      amount = pick(edit rng, [500, 2000, 3900])
      farm.move(part_of(lot, :tank, amount), place)
      left -= amount
    }

    // Coffee that stays in its tank out of range would keep the lot from ever being ready.
    if rng.below(5) > 0 { farm.discard(part_of(lot, :tank, left)) }
  }

  farm.pass_time(rng.below(40), noon)
  farm
}

fn random_stage(edit rng: random.Rng) -> Stage {
  Stage {
    stores_ready: rng.below(4) == 0,
    rakes: rng.below(2) == 0,
    is_covered: rng.below(3) == 0,
    minutes: pick(edit rng, [0, 1, 20, 45, 90]),
    weather: pick(edit rng, [noon, noon, noon, night, Weather { ..shower, rain_tenths: 2 }]),
    spares_roofed: rng.below(2) == 0,
  }
}

// Does some work that the forecast wasn't told about, and that doesn't touch lot 1 or its tarps.
fn Farm.work_elsewhere(edit self, edit rng: random.Rng, new_lot: Int) {
  @rake_lot(2)

  // It owes no hold, so it can join lot 2 however short that one's is.
  _ = @receive(new_lot, 1000, 5300, Terms { ..short_terms, hold_minutes: 0 })
  @blend(part_of(new_lot, :tank, 100), 2, pick(edit rng, @piles_of(2)).place)
  for bed_id in 1..=3 {
    if @piles_of(1).all(pile => pile.place != on(bed_id, 0)) {
      @set_covered(bed_id, rng.below(2) == 0)
    }
  }
}

// Carries out a random plan, and compares the whole forecast with what a worker wrote down.
fn lived_forecast(seed: u64) -> Forecast {
  var rng = random.new(seed)
  var farm = scattered_farm(edit rng), plan = List<Stage>()
  for _ in 0..8 { plan.push(random_stage(edit rng)) }
  forecast = farm.forecast(1, plan)

  var reports: List<LotReport> = [farm.report(1)]
  for at, stage in plan {
    // The order of the chores only shows in the last digits of the water, so compare those.
    var foreseen = farm.draft()
    do_chores(edit foreseen, 1, stage)
    farm.work_on(1, stage)
    expect foreseen.piles == farm.piles

    farm.work_elsewhere(edit rng, 10 + at)
    var in_one_spell = farm.draft()
    in_one_spell.pass_time(stage.minutes, stage.weather)
    for _ in 0..stage.minutes {
      farm.pass_time(1, stage.weather)
      reports.push(farm.report(1))
    }

    expect in_one_spell.piles == farm.piles
  }

  var windows = List<Window>(), first_minute = 0
  for run in reports.chunks_by(report => report.is_ready) {
    last_minute = first_minute + run.size - 1
    if run[0].is_ready {
      windows.push(Window { first_minute, last_minute, weight_grams: run[0].weight_grams })
    }

    first_minute += run.size
  }

  expect forecast.windows == windows
  expect forecast.warning_minute == reports.find_where(report => report.has_warning)
  forecast
}

test "a forecast comes true across roofs and tarps, whatever is done to other lots" (seed: u64) {
  _ = lived_forecast(seed)
}

// If a change made every forecast empty, the test above would pass and show nothing.
test "random plans open and close windows, and bring warnings" {
  forecasts = List.filled_by(60, seed => lived_forecast(u64(seed)))
  expect forecasts.count(each => each.windows.any(window => window.first_minute > 0)) >= 20
  expect forecasts.count(each => each.windows.size > 1) >= 5
  expect forecasts.count(each => each.warning_minute is some(minute) and minute > 0) >= 10
}
