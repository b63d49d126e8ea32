const mild = Weather { celsius: 20, humidity_percent: 50, wind_kmh: 6 }

// Lot 1 is in its tank, beside a bed of two sections.
fn tank_lot(weight_grams: Int, moisture: Int, own_terms: Terms = usual_terms) -> Farm {
  var farm = Farm()
  farm.add_bed(1, Bed { ..open_bed, sections: 2 })
  _ = farm.receive(1, weight_grams, moisture, own_terms)
  farm
}

// Lot 1 came as 45 kg at 53%, and has lain on the first section since.
fn spread_lot(minutes: Int = 720, own_terms: Terms = usual_terms) -> Farm {
  var farm = tank_lot(45_000, 5300, own_terms)
  farm.move(part_of(1, :tank, 21_150), on(1, 0))
  farm.pass_time(minutes, mild)
  farm
}

// Lot 1 is twice as much, and half of it has lain on each section for 720 minutes.
fn halved_lot() -> Farm {
  var farm = tank_lot(90_000, 5300)
  for number in 0..2 { farm.move(part_of(1, :tank, 21_150), on(1, number)) }
  farm.pass_time(720, mild)
  farm
}

test "a lot that's given a pace dries as one that came with it" {
  var farm = spread_lot(0), slow = spread_lot(0, Terms { ..usual_terms, pace_percent: 70 })
  farm.set_pace(1, 70)
  plan = List.filled(30, Stage { rakes: true, minutes: 1440, weather: mild })
  forecast = farm.forecast(1, plan)
  expect forecast.windows.size == 1 and forecast == slow.forecast(1, plan)

  farm.pass_time(720, mild)
  slow.pass_time(720, mild)
  expect farm == slow
  expect farm.report(1).weight_grams == 42_348 and farm.report(1).moisture == 5006
}

test "a new pace changes no report, and then reaches each of the lot's sections" {
  before = halved_lot()
  var farm = before.draft(), unchanged = before.draft()
  farm.set_pace(1, 75)
  expect farm.report(1) == before.report(1) and farm.piles_of(1) == before.piles_of(1)

  farm.pass_time(60, mild)
  unchanged.pass_time(60, mild)
  place = on(1, each(0, 1))
  expect farm.pile_at(1, place).weight_grams > unchanged.pile_at(1, place).weight_grams
}

test "a lot that was split off earlier keeps its own pace" {
  var farm = tank_lot(90_000, 5300)
  farm.split(part_of(1, :tank, 21_150), 2, on(1, 0))
  farm.set_pace(1, 70)
  farm.split(part_of(1, :tank, 21_150), 3, on(1, 1))
  farm.pass_time(720, mild)
  expect farm.report(2).weight_grams == 41_394 and farm.report(3).weight_grams == 42_348
}

test "a bad pace is refused, and then an unknown lot" {
  var farm = spread_lot()
  expect farm.set_pace(each(1, 9), each(Int.min_value(), 0, 401)) fails :bad_terms
  expect farm.set_pace(9, 70) fails :unknown_lot
  expect farm == spread_lot()
  expect farm.set_pace(1, each(1, 400)) succeeds
}
