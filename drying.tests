import ./helpers { noon, shower }

const three_cm = 10_500

fn after(minutes: Int, moisture: layer.Moisture, pulls: Pulls) -> Layers {
  var layers = [Layer.at(moisture); layer_count]
  for minute in 0..minutes { layers = dried_for_a_minute(layers, pulls, minute % 100) }
  layers
}

fn water_after(minutes: Int, moisture: layer.Moisture, pulls: Pulls) -> Water {
  layer.stirred(after(minutes, moisture, pulls)).water()
}

test "each layer dries faster than the one below it, and its surface before its core" {
  layers = after(240, 5000, on_bed(noon, :open_sky, three_cm, 100))
  for depth in 1..layer_count { expect layers[depth - 1].water() < layers[depth].water() }
  expect layers.all(each => each.surface < each.core < layer.water_at(5000))
}

// From a dusting to a meter deep, which is the most that a bed holds.
type Millimeters = Int where 1 <= it <= 1000

test "without rain, wet coffee dries from the top down, in any weather and at any depth" (
  weather: PossibleWeather,
  shelter: Shelter,
  depth_mm: Millimeters,
  pace: Pace,
) {
  pulls = on_bed(Weather { ..weather, rain_tenths: 0 }, shelter, 350 * depth_mm, pace)
  layers = after(each(1, 240), 5300, pulls)
  for depth in 1..layer_count { expect layers[depth - 1].water() <= layers[depth].water() }
  expect layers[layer_count - 1].water() <= layer.water_at(5300)
}

test "no layer of wet coffee dries faster for being spread deeper" (
  weather: PossibleWeather,
  shelter: Shelter,
  one: Millimeters,
  other: Millimeters,
) {
  no_rain = Weather { ..weather, rain_tenths: 0 }
  thin = after(240, 5300, on_bed(no_rain, shelter, 350 * min(one, other), 100))
  deep = after(240, 5300, on_bed(no_rain, shelter, 350 * max(one, other), 100))
  for depth in 0..layer_count { expect thin[depth].water() <= deep[depth].water() }
}

test "sun, wind, warmth, dry air, a thin spread and a quick pace each speed drying" {
  usual = water_after(240, 4000, on_bed(noon, :open_sky, three_cm, 100))
  better = each(
    on_bed(Weather { ..noon, sun_watts: 1000 }, :open_sky, three_cm, 100),
    on_bed(Weather { ..noon, wind_kmh: 20 }, :open_sky, three_cm, 100),
    on_bed(Weather { ..noon, celsius: 33 }, :open_sky, three_cm, 100),
    on_bed(Weather { ..noon, humidity_percent: 30 }, :open_sky, three_cm, 100),
    on_bed(noon, :open_sky, three_cm / 2, 100),
    on_bed(noon, :open_sky, three_cm, 130),
  )

  expect water_after(240, 4000, better) < usual
}

test "damper air never leaves a layer drier" (
  weather: PossibleWeather,
  shelter: Shelter,
  depth_mm: Millimeters,
  pace: Pace,
  moisture: layer.Moisture,
) {
  expect_no_drier_in_damper_air(weather, shelter, depth_mm, pace, moisture)
}

test "rounding at a quick pace doesn't let damper air leave a layer drier" {
  rain = Weather { celsius: 0, humidity_percent: 0, rain_tenths: 38 }
  expect_no_drier_in_damper_air(rain, :open_sky, depth_mm: 1, pace: 113, moisture: 37)
}

fn expect_no_drier_in_damper_air(
  weather: PossibleWeather,
  shelter: Shelter,
  depth_mm: Millimeters,
  pace: Pace,
  moisture: layer.Moisture,
) {
  by_humidity = List.filled_by(101, humidity_percent => {
    pulls = on_bed(Weather { ..weather, humidity_percent }, shelter, 350 * depth_mm, pace)
    after(60, moisture, pulls)
  })

  for percent in 1..=100 {
    for depth, damper in by_humidity[percent] {
      expect damper.water() >= by_humidity[percent - 1][depth].water()
    }
  }
}

test "in the shade, drying falls off in small steps from 60% humidity to nothing at 100%" (
  weather: PossibleWeather,
  shelter: Shelter,
  depth_mm: Millimeters,
  pace: Pace,
) {
  depth = each(0..layer_count)
  wet = Layer.at(5300)
  losses = List.filled_by(101, humidity_percent => {
    shade = Weather { ..weather, humidity_percent, sun_watts: 0, rain_tenths: 0 }
    pull = on_bed(shade, shelter, 350 * depth_mm, pace)[depth]

    // Slow coffee loses water only at some ticks, so this adds up its first minute at each.
    var loss = 0
    for tick in 0..100 {
      loss += wet.surface - a_minute_later(wet, pull, tick).surface
    }

    loss
  })

  // Forty even steps would each be a fortieth. None is less than half of that, or more than twice.
  for percent in 61..=100 {
    expect losses[60] / 80 <= losses[percent - 1] - losses[percent] <= losses[60] / 20
  }

  expect losses[100] == 0
}

test "a roof slows drying, and a tarp slows it more" {
  waters = Shelter.all.map(shelter => water_after(240, 4000, on_bed(noon, shelter, three_cm, 100)))
  expect waters[0] < waters[1] < waters[2] < layer.water_at(4000)
}

test "rain wets the top most, and a roof or a tarp keeps it off" {
  layers = after(20, 1200, on_bed(shower, :open_sky, three_cm, 100))
  for depth in 1..layer_count { expect layers[depth - 1].water() > layers[depth].water() }
  expect layers[0].moisture() > 2000

  shelter = each(Shelter.clear_roof, :tarp)
  no_rain = Weather { ..shower, rain_tenths: 0 }
  expect after(20, 1200, on_bed(shower, shelter, three_cm, 100))
    == after(20, 1200, on_bed(no_rain, shelter, three_cm, 100))
}

test "no layer loses water in a downpour, however wet it is and however dry the air" (
  moisture: layer.Moisture,
  humidity_percent: Percent,
) {
  downpour = Weather { ..noon, humidity_percent, rain_tenths: 500 }
  layers = after(each(1, 240), moisture, on_bed(downpour, :open_sky, three_cm, 100))
  expect layers.all(each => each.water() >= layer.water_at(moisture))
}

test "coffee gains no more water than falls on it" {
  // A millimeter in the hour is 1,000 g on each square meter, and this coffee is at one with the
  // air.
  drizzle = Weather { celsius: 19, humidity_percent: 100, rain_tenths: 10 }
  gain = water_after(60, 2537, on_bed(drizzle, :open_sky, three_cm, 100)) - layer.water_at(2537)
  expect 700 < gain * three_cm / billion < 1000
}

test "no spread catches more rain than falls on it" (weather: PossibleWeather, load: Load) {
  // A tenth of a millimeter is 100 g on a square meter, and each surface is a twentieth of the
  // load.
  caught_per_minute = on_bed(weather, :open_sky, load, 100).sum(pull => pull.rain) * load / 20
  expect 60 * caught_per_minute <= 100 * weather.rain_tenths * billion
}

test "wet or parched coffee settles where the air leaves it" {
  shade = Weather { celsius: 25, humidity_percent: 60, wind_kmh: 10 }
  layers = after(40 * 1440, each(300, 5500), on_bed(shade, :open_sky, 3500, 100))
  expect layers.all(each => each.moisture() == 1063)  // That's 119 g of water in 1,119 g.
}

test "in a sack, surfaces and cores even out, and the weight stays" {
  var layers = [Layer { core: 140_000_000, surface: 60_000_000 }; layer_count]
  for minute in 0..2 * 1440 {
    layers = dried_for_a_minute(layers, shut_in(shower, 100), minute % 100)
  }

  expect layers.all(each => each.water() == 120_000_000 and each.core - each.surface < 10_000)
}

test "the air's equilibrium follows the isotherm" {
  grams = [0, 40, 58, 72, 86, 101, 119, 143, 180, 240, 340]
  for step, expected in grams { expect equilibrium(100 * step) == expected * million }
}

test equilibrium {
  0    => 0
  600  => 119_000_000
  650  => 131_000_000
  1000 => 340_000_000
}

test "the most extreme weather never takes a bean past the air, or past soaking" (
  layers: Layers,
  tick: Tick,
) {
  weather = Weather {
    celsius: each(-20, 60),
    humidity_percent: each(0, 100),
    sun_watts: 1500,
    wind_kmh: 300,
    rain_tenths: each(0, 5000),
  }

  pulls = on_bed(weather, :open_sky, each(1, 10_000 * layer.max_grams), 400)
  for depth, before in layers {
    later = a_minute_later(before, pulls[depth], tick)
    lowest = min(min(before.core, before.surface), pulls[depth].equilibrium)
    highest = max(max(before.core, before.surface), soaked)
    expect lowest <= later.core <= highest and lowest <= later.surface <= highest
  }
}

test "a roof passes 70% of the sun and air, and a tarp no sun and 10% of the air" {
  (shelter, sun_watts, air_percent) = each((Shelter.clear_roof, 700, 70), (Shelter.tarp, 0, 10))
  storm = Weather { ..noon, sun_watts: 1000, rain_tenths: 5000 }
  sheltered = on_bed(storm, shelter, three_cm, 100)
  open = on_bed(Weather { ..noon, sun_watts }, :open_sky, three_cm, 100)
  for depth, pull in sheltered {
    expect pull == Pull { ..open[depth], air_rate: pull.air_rate }

    // Each rate is rounded down to a whole number.
    expect (100 * pull.air_rate - air_percent * open[depth].air_rate).abs() < 100
  }
}

// Returns the water that leaves a core, and that the air takes from a surface that no core feeds.
fn moved_at_all_ticks(before: Layer, pull: Pull) -> (Int, Int) {
  even = Layer { ..before, core: before.surface }
  var from_core = 0, to_air = 0
  for tick in 0..100 {
    from_core += before.core - a_minute_later(before, pull, tick).core
    to_air += even.surface - a_minute_later(even, Pull { ..pull, rain: 0 }, tick).surface
  }

  (from_core, to_air)
}

test "the pace scales the core's rate and the air's alike, and nothing else" (
  weather: PossibleWeather,
  shelter: Shelter,
  load: Load,
  wet: Layer,
  pace: Pace,
) {
  usual = on_bed(weather, shelter, load, 100)
  for depth, pull in on_bed(weather, shelter, load, pace) {
    expect pull == Pull { ..usual[depth], pace }
    (from_core, to_air) = moved_at_all_ticks(wet, usual[depth])
    (paced_from_core, paced_to_air) = moved_at_all_ticks(wet, pull)

    // A quick pace also moves its share of what pace 100 rounds away.
    rounding = if pace > 100 { pace - 1 } else { 0 }
    expect (paced_from_core - from_core * pace / 100).abs() <= rounding
    expect (paced_to_air - to_air * pace / 100).abs() <= rounding
  }
}

test "in a sack, cores give up water as they would in the shade" (
  weather: PossibleWeather,
  pace: Pace,
) {
  shaded = on_bed(Weather { ..weather, sun_watts: 0 }, :open_sky, three_cm, pace)
  for depth, pull in shut_in(weather, pace) { expect pull.core_rate == shaded[depth].core_rate }
}

test "each of the weather's numbers is accepted up to the ends of its range, and no further" {
  n = each(-21, -20, -1, 0, 60, 61, 100, 101, 300, 301, 1500, 1501, 5000, 5001)
  expect Weather { ..noon, celsius: n }.is_possible() == (-20 <= n <= 60)
  expect Weather { ..noon, humidity_percent: n }.is_possible() == (0 <= n <= 100)
  expect Weather { ..noon, sun_watts: n }.is_possible() == (0 <= n <= 1500)
  expect Weather { ..noon, wind_kmh: n }.is_possible() == (0 <= n <= 300)
  expect Weather { ..noon, rain_tenths: n }.is_possible() == (0 <= n <= 5000)
}
