import ./helpers { mild }

// Returns when lot 1 will be ready, if it's left alone for 600 minutes.
fn Farm.first_ready_minute(self) -> Int? {
  @forecast(1, [Stage { minutes: 600, weather: mild }]).windows.first()?.first_minute
}

test "a forecast and a later draft go by the new range, and an earlier draft by the old" {
  (low, high, window) = each(
    (1050, 1150, Window { first_minute: 14_580, last_minute: 16_477, weight_grams: 23_831 }),
    (1000, 1250, Window { first_minute: 13_041, last_minute: 18_471, weight_grams: 24_075 }),
  )

  plan = List.filled(960, Stage { rakes: true, minutes: 60, weather: mild })
  var farm = spread_lot(720)
  earlier = farm.draft()
  farm.set_range(1, low, high)
  expect farm.forecast(1, plan).windows == [window]
  expect farm.draft().forecast(1, plan).windows == [window]
  expect earlier.forecast(1, plan).windows
    == [Window { first_minute: 13_740, last_minute: 18_471, weight_grams: 23_953 }]
}

test "a new range leaves the coffee's layers, damp time and last reading alone" {
  (low, high) = each((1050, 1150), (1000, 1250))
  var farm = spread_lot(720)
  farm.set_range(1, low, high)
  pile = farm.pile_at(1, on(1, 0))
  expect farm.report(1).weight_grams == 41_394 and pile.damp_minutes == 720
  expect pile.layers == [4712, 4824, 4908, 4973, 5024]
  expect farm.measure(1, on(1, 0), 5000).suggested_pace == 75
}

test "time outside the old range doesn't count toward the hold in a new one" {
  var farm = rested_lot(1240, 1000)
  farm.set_range(1, 1000, 1240)
  expect farm.deliver(1) fails :not_ready
  expect farm.first_ready_minute() == 480
}

test "a lot with no hold is ready as soon as its range takes it in" {
  var farm = tank_lot(100_000, 1240, Terms { ..usual_terms, hold_minutes: 0 })
  farm.pass_time(1000, mild)
  expect not farm.report(1).is_ready
  farm.set_range(1, 1000, 1240)
  expect farm.report(1).is_ready
}

test "a wider range, or the same one, keeps the time that was held" {
  (low, high) = each((900, 1250), (1000, 1200))
  var ready = rested_lot(1100, 480), holding = rested_lot(1100, 300)
  ready.set_range(1, low, high)
  expect ready.report(1).is_ready
  expect ready.deliver(1).weight_grams == 100_000

  holding.set_range(1, low, high)
  expect holding.first_ready_minute() == 180
}

test "a narrower or shifted range starts the hold again, and going back doesn't restore it" {
  (low, high) = each((1001, 1200), (1000, 1199), (1050, 1250), (900, 1150))
  var farm = rested_lot(1100, 480)
  farm.set_range(1, low, high)
  expect farm.deliver(1) fails :not_ready
  expect farm.first_ready_minute() == 480

  farm.set_range(1, 1000, 1200)
  expect farm.first_ready_minute() == 480
}

test "coffee that has only just dried into a narrower range can't be delivered in it" {
  var farm = spread_lot(0)
  farm.set_range(1, 0, 8000)
  while farm.pile_at(1, on(1, 0)).layers[4] > 1200 {
    farm.pass_time(60, mild)
    farm.rake_lot(1)
  }

  expect farm.report(1).is_ready
  farm.set_range(1, 1000, 1200)
  expect farm.deliver(1) fails :not_ready
  expect farm.first_ready_minute() == 480
}

test "a new range reaches each of the lot's places and a later split, but not an earlier one" {
  var farm = tank_lot(100_000, 1240)
  farm.move(part_of(1, :tank, 20_000), :store)
  farm.split(part_of(1, :tank, 20_000), 2, :store)
  farm.set_range(1, 1000, 1250)
  farm.split(part_of(1, :tank, 10_000), 3, :store)
  farm.pass_time(480, mild)
  expect farm.report(1).is_ready and farm.report(3).is_ready and not farm.report(2).is_ready
}

test "a range includes both its ends, which may be equal" {
  (low, high) = each((1100, 1100), (0, 8000), (1101, 1200))
  var farm = tank_lot(100_000, 1100)
  farm.set_range(1, low, high)
  expect farm.first_ready_minute() == if low == 1101 { none } else { 480 }
}

test "a close reading keeps the hold if it's within the new range" {
  var farm = rested_lot(1200, 480)
  farm.set_range(1, 1000, 1240)
  reading = each(1240, 1241)
  _ = farm.measure(1, :tank, reading)
  expect farm.report(1).is_ready == (reading == 1240)
}

test "a blend goes by the new range of either lot" {
  var farm = rested_lot(1100, 480)
  farm.split(part_of(1, :tank, 20_000), 2, :store)
  widened = each(1, 2)
  farm.set_range(widened, 1000, 1250)
  farm.blend(part_of(1, :tank, 1000), 2, :store)
  expect farm.report(2).is_ready == (widened == 2)
}

test "a bad range is refused, and then an unknown lot" {
  (low, high) = each((1201, 1200), (-1, 1200), (1000, 8001), (Int.min_value(), Int.max_value()))
  var farm = rested_lot(1100, 480)
  expect farm.set_range(each(1, 9), low, high) fails :bad_terms
  expect farm.set_range(9, 1000, 1200) fails :unknown_lot
  expect farm == rested_lot(1100, 480)
}
