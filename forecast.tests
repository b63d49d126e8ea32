const night = Weather { celsius: 16, humidity_percent: 90, wind_kmh: 2 }

// Eight hours of sun with a raking every two, and then sixteen under the tarp.
fn fine_days(days: Size, stores_ready: Bool) -> List<Stage> {
  var plan = List<Stage>()
  for _ in 0..days {
    for _ in 0..4 {
      plan.push(Stage { stores_ready, rakes: true, minutes: 120, weather: noon })
    }

    plan.push(Stage { stores_ready, is_covered: true, minutes: 960, weather: night })
  }

  plan
}

// Lot 1 is spread over a section for each amount of dry matter.
fn farm_with(moisture: Int, amounts: [Int]) -> Farm {
  var farm = empty_farm()
  _ = farm.receive(1, amounts.sum() * 10_000 / (10_000 - moisture), moisture, terms)
  for number, amount in amounts { farm.move(part_of(1, :tank, amount), on(1, number)) }
  farm
}

test "three centimeters of washed coffee takes one to two weeks of fine weather" {
  forecast = farm_with(5300, [21_150]).forecast(1, fine_days(14, true))
  [window] = forecast.windows else panic("coffee stays ready in the store")
  expect 7 * 1440 < window.first_minute and window.last_minute == 14 * 1440
  expect 23_500 <= window.weight_grams <= 24_035  // That's 10% to 12% water.
  expect forecast.warning_minute == 601
}

test "a lot that's left in the sun dries past its window" {
  forecast = farm_with(1250, [7000]).forecast(1, [Stage { minutes: 1440, weather: noon }])
  [window] = forecast.windows else panic("it crosses the range once")
  expect 60 < window.first_minute < window.last_minute < 1440 and forecast.warning_minute is none
}

test "a shower closes one window, and the sun opens another" {
  plan: List<Stage> = [
    Stage { minutes: 100, weather: night },
    Stage { minutes: 10, weather: shower },
  ]

  windows = farm_with(1100, [7000]).forecast(1, plan + fine_days(3, true)).windows
  expect windows.size == 2 and windows[0].first_minute == 60 and windows[0].last_minute == 100
}

test "a thin section and a thick one are ready together only if the first is stored" {
  farm = farm_with(2000, [2000, 28_000])
  expect farm.forecast(1, fine_days(6, false)).windows.is_empty()
  expect farm.forecast(1, fine_days(6, true)).windows.size == 1
}

test "a lot with wet coffee in its tank can't be promised until it's spread on a draft" {
  var farm = empty_farm()
  _ = farm.receive(1, 10_000, 1500, terms)
  var draft = farm.draft()
  draft.move(part_of(1, :tank, 8500), on(1, 0))
  expect farm.forecast(1, fine_days(3, true)).windows.is_empty()
  expect draft.forecast(1, fine_days(3, true)).windows.size == 1
}

test "an empty plan tells how things are now" {
  var farm = busy_farm()
  _ = farm.receive(1, 10_000, 1100, terms)
  farm.pass_time(601, noon)
  expect farm.forecast(7, []) == Forecast { warning_minute: 0 }
  expect farm.forecast(1, []).windows
    == [Window { first_minute: 0, last_minute: 0, weight_grams: 10_000 }]
}

test "a plan with a bad stage is refused" {
  farm = busy_farm()
  expect farm.forecast(9, []) fails :unknown_lot
  expect farm.forecast(7, [Stage { minutes: -1, weather: noon }]) fails :bad_minutes
  expect farm.forecast(7, [
    Stage { minutes: 0, weather: Weather { ..noon, celsius: 99 } },
  ]) fails :bad_weather
}

type Sky = fine | dark | raining
data ShortStage { stores_ready: Bool, rakes: Bool, is_covered: Bool, minutes: u8, sky: Sky }
type ShortPlan = List<ShortStage> where it.size <= 8

// The plan is carried out by the exports alone, on a farm that has other lots on the same bed.
test "a forecast comes true, minute by minute" (short_plan: ShortPlan) {
  var farm = farm_with(each(1020, 1210), [3000, 20_000])
  _ = farm.receive(2, 10_000, 5300, terms)
  farm.move(part_of(2, :tank, 4000), on(1, 2))
  plan = short_plan.map(each => Stage {
    stores_ready: each.stores_ready,
    rakes: each.rakes,
    is_covered: each.is_covered,
    minutes: each.minutes,
    weather: [noon, night, shower][Int(each.sky)],
  })

  forecasts = [farm.forecast(1, plan), farm.forecast(2, plan)]
  var minute = 0
  for stage in plan {
    for pile in farm.piles_of(1) {
      if stage.stores_ready and pile.is_ready and pile.place != :store {
        farm.move(part_of(1, pile.place, pile.dry_grams), :store)
      }
    }

    for number in 0..3 {
      if stage.rakes { farm.rake(Section { bed: 1, number }) }
    }

    farm.set_covered(1, stage.is_covered)
    for _ in 0..Int(stage.minutes) {
      farm.pass_time(1, stage.weather)
      minute += 1
      for at, forecast in forecasts { expect foretold(forecast, minute, farm.report(at + 1)) }
    }
  }
}

fn foretold(forecast: Forecast, minute: Int, report: LotReport) -> Bool {
  windows = forecast.windows
  report.is_ready == windows.any(each => each.first_minute <= minute <= each.last_minute)
    and windows.all(each => each.first_minute != minute or each.weight_grams == report.weight_grams)
    and report.has_warning == (forecast.warning_minute is some(first) and first <= minute)
}
