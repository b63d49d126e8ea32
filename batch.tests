import ./helpers { noon, shower }

const terms = Terms {
  low: 1000,
  high: 1200,
  hold_minutes: 60,
  damp_above: 2000,
  damp_limit_minutes: 90,
}

fn Batch.lie_out(edit self, minutes: Size, weather: drying.PossibleWeather) {
  @pass_time(minutes, drying.on_bed(weather, :open_sky, 10_500, 100))
}

fn rested(minutes: Size, moisture: Moisture) -> Batch {
  var batch = Batch(terms, 1000, moisture)
  batch.pass_time(minutes, drying.shut_in(noon, 100))
  batch
}

test "a batch weighs its dry matter and its water" {
  expect Batch(terms, 47_000, 5300).weight_grams() == 100_000
  expect Batch(terms, max_grams, max_moisture).weight_grams() == 5 * max_grams
}

test "a batch is ready after the whole hold, at either end of the range" {
  moisture = each(1000, 1200)
  expect not rested(59, moisture).is_ready() and rested(60, moisture).is_ready()
}

test "a batch that's just outside the range is never ready" {
  expect not rested(600, each(999, 1201)).is_ready()
}

test "a good average doesn't make up for one layer" {
  var batch = Batch(terms, 1000, 1100)
  batch.state.layers[each(0..layer_count)] = Layer.at(each(950, 1250))
  batch.pass_time(600, drying.shut_in(noon, 100))
  expect 1000 < layer.moisture_at(batch.water()) < 1200 and batch.state.steady_minutes == 0

  // Raking brings it into range, and the hold only starts then.
  batch.rake()
  expect not batch.is_ready()
  batch.pass_time(60, drying.shut_in(noon, 100))
  expect batch.is_ready()
}

test "rain starts the hold again" {
  var batch = rested(60, 1150)
  batch.lie_out(2, shower)
  expect not batch.is_ready() and batch.state.steady_minutes == 0
}

test "raking evens out the layers, and keeps the weight and the clocks" {
  var batch = Batch(terms, 50_000, 1190)
  batch.lie_out(60, noon)
  before = batch
  batch.rake()
  expect before.state.layers[0] != before.state.layers[4]
    and batch.state.layers.all(each => each == batch.state.layers[0])
  expect batch.weight_grams() == before.weight_grams() and batch.is_ready()
}

test "the warning comes once the limit is passed, and stays after the coffee dries" {
  expect not rested(90, 2001).was_damp_too_long() and not rested(600, 2000).was_damp_too_long()

  var batch = rested(91, 2001)
  expect batch.was_damp_too_long() and batch.is_damp()
  batch.lie_out(600, noon)
  expect batch.was_damp_too_long() and not batch.is_damp()
}

test "a handful of other coffee brings its clocks with it" {
  var batch = rested(60, 1100)
  batch.add(rested(100, 5000).scoop(1, terms))
  expect batch.dry_grams == 1001 and is_on_target(batch.state.layers, terms)
  expect batch.state.steady_minutes == 0 and batch.state.damp_minutes == 100
}

test "a hold carries over to a range that includes the old one, and to no other" {
  ready = rested(60, 1100)
  expect ready.scoop(1, terms).is_ready() and ready.scoop(1, Terms { ..terms, low: 900 }).is_ready()
  expect ready.scoop(1, Terms { ..terms, low: 1050 }).state.steady_minutes == 0
  expect ready.scoop(1, Terms { ..terms, high: 1150 }).state.steady_minutes == 0
}

test "each term is accepted up to the ends of its range, and no further" {
  n = each(-1, 0, 1, 400, 401, 8000, 8001, Int.max_value())
  expect Terms { ..terms, low: n, high: n }.is_sound() == (0 <= n <= 8000)
  expect Terms { ..terms, hold_minutes: n }.is_sound() == (n >= 0)
  expect Terms { ..terms, damp_above: n }.is_sound() == (0 <= n <= 8000)
  expect Terms { ..terms, damp_limit_minutes: n }.is_sound() == (n >= 0)
  expect Terms { ..terms, pace_percent: n }.is_sound() == (1 <= n <= 400)
}
