// Runs long random days of work against a plain ledger that's written from the rules in README.md
// and NOTES.md. The ledger knows nothing about drying. It looks at each layer's moisture every
// minute, and keeps its own grams and clocks.

import random
import ./batch { Terms }
import ./bed { Bed }
import ./beds { Farm, Measurement, Portion }
import ./drying { Weather }
import ./helpers { pick }
import ./pile { Place, Section }
import ./problem

const lots = [1, 2, 3, 4]

const places: [Place; 5] = [
  :tank,
  :store,
  :section(Section { bed: 1, number: 0 }),
  :section(Section { bed: 1, number: 1 }),
  :section(Section { bed: 1, number: 2 }),
]

// Each section holds 7,000 g of dry matter.
const small_bed = Bed { sections: 3, length_cm: 100, width_cm: 100, depth_mm: 20 }

// ---- What the ledger may see of the farm ----

fn layer_moistures(farm: Farm, entry: Entry) -> List<Int> {
  pile = farm.piles_of(entry.lot).first_where(pile => pile.place == entry.place) else panic("lost")
  pile.layers.map(moisture => moisture)
}

// Only a lot's moisture is reported, so this makes the pile a lot of its own, on a draft.
fn pile_moisture(farm: Farm, lot: Int, place: Place) -> Int {
  pile = farm.piles_of(lot).first_where(pile => pile.place == place) else panic("lost")
  var draft = farm.draft()
  draft.split(Portion { lot, from: place, dry_grams: pile.dry_grams }, 0, place)
  draft.report(0).moisture
}

// ---- The ledger ----

// A method that records a call returns false, and changes nothing, if the rules refuse that call.
type Ledger { entries: List<Entry> = [], minute: Int = 0, suggestions: Int = 0 }

// All that the ledger knows about one pile.
data Entry {
  lot: Int,
  place: Place,
  grams: Int,
  terms: Terms,
  history: History,
  // This is none once the pile's last reading is final.
  before_reading: Snapshot? = none,
}

data History {
  steady: Int = 0,
  damp: Int = 0,
  is_warned: Bool = false,
  // The last reading of each part of a mix, and their mean water for each gram of dry matter.
  last_readings: Set<Reading>,
  read_water: F64,
  // Each pace that any of it has had on a bed since.
  bed_paces: Set<Int> = Set(),
}

// When some coffee was read, and its damp time then.
data Reading { minute: Int, damp: Int }

data Snapshot { history: History, layers: List<Int>, moisture: Int }

fn water_of(moisture: Int) -> F64 { F64(moisture) / F64(10_000 - moisture) }

fn is_in_range(moistures: [Int], terms: Terms) -> Bool {
  moistures.all(moisture => terms.low <= moisture <= terms.high)
}

fn is_damp(moistures: [Int], terms: Terms) -> Bool {
  moistures.any(moisture => moisture > terms.damp_above)
}

fn Entry.is_ready(self, farm: Farm) -> Bool {
  @history.steady >= @terms.hold_minutes and is_in_range(layer_moistures(farm, self), @terms)
}

fn Entry.warn_if_due(edit self) {
  if @history.damp > @terms.damp_limit_minutes { @history.is_warned = true }
}

// The hold is lost unless the new range includes the old one, and replacing a reading doesn't bring
// it back.
fn Entry.take_terms(edit self, terms: Terms) {
  if not is_in_range([@terms.low, @terms.high], terms) {
    @history.steady = 0
    if edit @before_reading is some(before) { before.history.steady = 0 }
  }

  @terms = terms
}

fn Entry.join(edit self, there: Entry) {
  @take_terms(there.terms)
  water = @history.read_water * F64(@grams) + there.history.read_water * F64(there.grams)
  @grams += there.grams
  @history = History {
    steady: min(@history.steady, there.history.steady),
    damp: max(@history.damp, there.history.damp),
    is_warned: @history.is_warned or there.history.is_warned,
    last_readings: @history.last_readings.union(there.history.last_readings),
    read_water: water / F64(@grams),
    bed_paces: @history.bed_paces.union(there.history.bed_paces),
  }

  @warn_if_due()
}

fn Ledger.find(self, lot: Int, place: Place) -> Size? {
  @entries.find_where(entry => entry.lot == lot and entry.place == place)
}

fn Ledger.has(self, lot: Int) -> Bool { @entries.any(entry => entry.lot == lot) }

fn Ledger.is_ready(self, farm: Farm, lot: Int) -> Bool {
  @has(lot) and @entries.all(entry => entry.lot != lot or entry.is_ready(farm))
}

// Each lot comes in at 10 kg.
fn Ledger.receive(edit self, lot: Int, moisture: Int, terms: Terms) -> Bool {
  if @has(lot) { return false }
  last_readings = Set.of([Reading { minute: @minute, damp: 0 }])
  history = History { last_readings, read_water: water_of(moisture) }
  @entries.push(Entry { lot, place: :tank, grams: 10_000 - moisture, terms, history })
  true
}

// Takes a portion out of its pile, and returns it. That makes the reading final for both.
fn Ledger.remove(edit self, portion: Portion) -> Entry? {
  at = try @find(portion.lot, portion.from)
  if not 1 <= portion.dry_grams <= @entries[at].grams { return none }
  @entries[at].before_reading = none
  @entries[at].grams -= portion.dry_grams
  removed = Entry { ..@entries[at], grams: portion.dry_grams }
  @entries.retain(entry => entry.grams > 0)
  removed
}

// Gives a portion to a lot in a place.
fn Ledger.give(edit self, portion: Portion, lot: Int, place: Place) -> Bool {
  var after = copy self
  removed = after.remove(portion) else return false
  var moved = Entry { ..removed, lot, place }
  if after.find(lot, place) is some(at) { moved.join(after.entries.remove(at)) }

  is_taken = after.entries.any(entry => entry.place == place)
  if place is :section(_) and (is_taken or moved.grams > 7000) { return false }
  @entries = after.entries + [moved]
  true
}

fn Ledger.move(edit self, portion: Portion, to: Place) -> Bool {
  to != portion.from and @give(portion, portion.lot, to)
}

fn Ledger.split(edit self, portion: Portion, new_lot: Int, to: Place) -> Bool {
  if @has(new_lot) { return false }
  at = @find(portion.lot, portion.from) else return false
  stays = to == portion.from and portion.dry_grams == @entries[at].grams
  if not stays { return @give(portion, new_lot, to) }
  @entries[at].lot = new_lot
  true
}

fn Ledger.blend(edit self, farm: Farm, portion: Portion, lot: Int, place: Place) -> Bool {
  source = @find(portion.lot, portion.from) else return false
  target = @find(lot, place) else return false
  entry = @entries[source]
  own = entry.terms
  other = @entries[target].terms
  if not entry.is_ready(farm) and other.hold_minutes < own.hold_minutes { return false }
  if not entry.history.is_warned and is_damp(layer_moistures(farm, entry), own) {
    if other.damp_limit_minutes > own.damp_limit_minutes { return false }
    if other.damp_above > own.damp_above { return false }
  }

  lot != portion.lot and @give(portion, lot, place)
}

fn Ledger.rake(edit self, lot: Int) -> Bool {
  for edit entry in @entries {
    if entry.lot == lot and entry.place is :section(_) { entry.before_reading = none }
  }

  @has(lot)
}

fn Ledger.deliver(edit self, farm: Farm, lot: Int) -> Bool {
  if not @is_ready(farm, lot) { return false }
  @entries.retain(entry => entry.lot != lot)
  true
}

fn Ledger.discard(edit self, portion: Portion) -> Bool { @remove(portion) is not none }

fn Ledger.set_pace(edit self, lot: Int, pace: Int) -> Bool {
  for edit entry in @entries {
    if entry.lot == lot { entry.terms.pace_percent = pace }
  }

  @has(lot)
}

fn Ledger.set_range(edit self, lot: Int, low: Int, high: Int) -> Bool {
  if low > high { return false }
  for edit entry in @entries {
    if entry.lot == lot { entry.take_terms(Terms { ..entry.terms, low, high }) }
  }

  @has(lot)
}

// Counts a minute, from the farm as it was at that minute's start and at its end.
fn Ledger.count_minute(edit self, start: Farm, end: Farm) {
  @minute += 1
  for edit entry in @entries {
    layers = layer_moistures(start, entry) + layer_moistures(end, entry)
    entry.before_reading = none
    entry.history.steady = if is_in_range(layers, entry.terms) {
      entry.history.steady + 1
    } else {
      0
    }

    if is_damp(layers, entry.terms) { entry.history.damp += 1 }
    if entry.place is :section(_) { entry.history.bed_paces.add(entry.terms.pace_percent) }
    entry.warn_if_due()
  }
}

// Returns what the next reading starts from, which leaves out any reading that it replaces.
fn Entry.snapshot(self, farm: Farm) -> Snapshot {
  @before_reading else Snapshot {
    history: @history,
    layers: layer_moistures(farm, self),
    moisture: pile_moisture(farm, @lot, @place),
  }
}

// Records a reading that started from `before`, and left the pile with these layers.
fn Entry.record_reading(edit self, before: Snapshot, moisture: Int, layers: [Int], minute: Int) {
  is_hold_kept = (moisture - before.moisture).abs() <= 50 and is_in_range(layers, @terms)
  var damp = before.history.damp
  if is_damp(layers, @terms) and not is_damp(before.layers, @terms) {
    for part in before.history.last_readings { damp = max(damp, part.damp + minute - part.minute) }
  }

  @before_reading = before
  @history = History {
    steady: if is_hold_kept { before.history.steady } else { 0 },
    damp,
    is_warned: before.history.is_warned,
    last_readings: Set.of([Reading { minute, damp }]),
    read_water: water_of(moisture),
  }

  @warn_if_due()
}

// ---- Comparing the farm with the ledger ----

fn Ledger.expect_same_as(self, farm: Farm) {
  for lot in lots {
    own = @entries.filter(entry => entry.lot == lot)
    if own.is_empty() {
      expect farm.report(lot) fails :unknown_lot
      continue
    }

    report = farm.report(lot)
    expect report.dry_grams == own.sum(entry => entry.grams)
    expect report.is_ready == @is_ready(farm, lot)
    expect report.has_warning == own.any(entry => entry.history.is_warned)
    expect farm.piles_of(lot).size == own.size
    for pile in farm.piles_of(lot) {
      entry = @entries[@find(lot, pile.place) else panic("coffee appeared")]
      expect pile.dry_grams == entry.grams
      expect pile.steady_minutes == entry.history.steady and pile.damp_minutes == entry.history.damp
    }
  }

  expect farm.warnings().size == @entries.count(entry => entry.history.is_warned)
  spread = @entries.filter(entry => entry.place is :section(_)).sum(entry => entry.grams)
  expect farm.free_space().sum(space => space.room_dry_grams) == 3 * 7000 - spread
}

// The ledger sees only rounded moistures, so each of its losses may be off by this much.
const blur = 0.001

fn expect_suggestion(history: History, pace: Int, answer: Measurement, moisture: Int) {
  before = history.read_water - water_of(answer.expected)
  after = history.read_water - water_of(moisture)
  had_other_pace = history.bed_paces.any(each => each != pace)
  if answer.suggested_pace is some(suggested) {
    expect before > 0.1 - blur and after > -blur and not had_other_pace
    least = (F64(pace) * (after - blur) / (before + blur)).round().clamp(1.0, 400.0)
    most = (F64(pace) * (after + blur) / (before - blur)).round().clamp(1.0, 400.0)
    expect least <= F64(suggested) <= most
  } else {
    expect before < 0.1 + blur or after < blur or had_other_pace
  }
}

fn total_weight(farm: Farm, ledger: Ledger) -> Int {
  var total = 0
  for lot in lots {
    if ledger.has(lot) { total += farm.report(lot).weight_grams }
  }

  total
}

// ---- Doing a job on both ----

type Job =
  | receive(lot: Int, moisture: Int, terms: Terms)
  | move(portion: Portion, to: Place)
  | split(portion: Portion, lot: Int, to: Place)
  | blend(portion: Portion, lot: Int, at: Place)
  | rake(lot: Int)
  | wait(weather: Weather, minutes: Int)
  | deliver(lot: Int)
  | discard(portion: Portion)
  | measure(lot: Int, place: Place, moisture: Int)
  | set_pace(lot: Int, pace: Int)
  | set_range(lot: Int, low: Int, high: Int)

fn works(call: fn() fails problem.Problem) -> Bool {
  call() catch _ { return false }
  true
}

// The farm has to accept just the jobs that the ledger does.
fn do_job(edit farm: Farm, edit ledger: Ledger, job: Job) {
  match job {
    :receive(lot, moisture, terms) => {
      expect ledger.receive(lot, moisture, terms)
        == works(() => { _ = farm.receive(lot, 10_000, moisture, terms) })
    }
    :move(portion, to) => expect ledger.move(portion, to) == works(() => farm.move(portion, to))
    :split(portion, lot, to) => {
      expect ledger.split(portion, lot, to) == works(() => farm.split(portion, lot, to))
    }
    :blend(portion, lot, at) => {
      expect ledger.blend(farm, portion, lot, at) == works(() => farm.blend(portion, lot, at))
    }
    :rake(lot) => expect ledger.rake(lot) == works(() => farm.rake_lot(lot))
    :wait(weather, minutes) => do_waiting(edit farm, edit ledger, weather, minutes)
    :deliver(lot) => expect ledger.deliver(farm, lot) == works(() => { _ = farm.deliver(lot) })
    :discard(portion) => expect ledger.discard(portion) == works(() => farm.discard(portion))
    :measure(lot, place, moisture) => do_reading(edit farm, edit ledger, lot, place, moisture)
    :set_pace(lot, pace) => {
      expect ledger.set_pace(lot, pace) == works(() => farm.set_pace(lot, pace))
    }
    :set_range(lot, low, high) => {
      expect ledger.set_range(lot, low, high) == works(() => farm.set_range(lot, low, high))
    }
  }
}

fn do_waiting(edit farm: Farm, edit ledger: Ledger, weather: Weather, minutes: Int) {
  for _ in 0..minutes {
    start = farm.draft()
    farm.pass_time(1, weather)
    ledger.count_minute(start, farm)
  }
}

fn do_reading(edit farm: Farm, edit ledger: Ledger, lot: Int, place: Place, moisture: Int) {
  at = ledger.find(lot, place) else {
    expect not works(() => { _ = farm.measure(lot, place, moisture) })
    return
  }

  edit entry = ledger.entries[at]
  before = entry.snapshot(farm)
  answer = farm.measure(lot, place, moisture)
  entry.record_reading(before, moisture, layer_moistures(farm, entry), ledger.minute)

  expect answer.expected == before.moisture and pile_moisture(farm, lot, place) == moisture
  expect_suggestion(before.history, entry.terms.pace_percent, answer, moisture)
  if answer.suggested_pace is not none { ledger.suggestions += 1 }
}

// ---- Drawing jobs ----

const all_terms = [
  Terms { low: 1000, high: 1200, hold_minutes: 30, damp_above: 1500, damp_limit_minutes: 40 },
  Terms { low: 1050, high: 1150, hold_minutes: 0, damp_above: 2500, damp_limit_minutes: 400 },
  // Each of these is easier than the first in just one way.
  Terms { low: 1000, high: 1200, hold_minutes: 29, damp_above: 1500, damp_limit_minutes: 40 },
  Terms { low: 1000, high: 1200, hold_minutes: 30, damp_above: 1501, damp_limit_minutes: 40 },
  Terms { low: 1000, high: 1200, hold_minutes: 30, damp_above: 1500, damp_limit_minutes: 41 },
  Terms { low: 1000, high: 1400, hold_minutes: 30, damp_above: 1500, damp_limit_minutes: 40 },
]

const skies = [
  Weather { celsius: 30, humidity_percent: 40, sun_watts: 950, wind_kmh: 15 },
  Weather { celsius: 16, humidity_percent: 90 },
  Weather { celsius: 19, humidity_percent: 98, rain_tenths: 2 },
]

type JobKind =
  | receive
  | move
  | split
  | blend
  | rake
  | wait
  | deliver
  | discard
  | measure
  | set_pace
  | set_range

// What some days' jobs are drawn from. Lots come in at one of these moistures.
data Season { kinds: List<JobKind>, moistures: List<Int>, longest_wait: Size }

fn draw_job(edit rng: random.Rng, season: Season, farm: Farm, ledger: Ledger) -> Job {
  kind = pick(edit rng, season.kinds)
  portion = draw_portion(edit rng, ledger)
  other = draw_portion(edit rng, ledger)
  lot = pick(edit rng, lots)
  to = pick(edit rng, places)
  match kind {
    :receive => :receive(lot, pick(edit rng, season.moistures), pick(edit rng, all_terms))
    :move => :move(portion, to)
    :split => :split(portion, lot, to)
    :blend => :blend(portion, other.lot, other.from)
    :rake => :rake(lot)
    :wait => :wait(pick(edit rng, skies), rng.below(season.longest_wait))
    :deliver => :deliver(lot)
    :discard => :discard(portion)
    :measure => draw_reading(edit rng, farm, ledger, portion.lot, portion.from)
    :set_pace => :set_pace(lot, pick(edit rng, [100, 400]))
    :set_range => {
      low = pick(edit rng, [0, 1000, 1000, 1050, 1201])
      high = pick(edit rng, [1150, 1200, 1400, 8000])
      :set_range(lot, low, high)
    }
  }
}

// Mostly picks coffee that's there, since other calls are only refused.
fn draw_portion(edit rng: random.Rng, ledger: Ledger) -> Portion {
  if ledger.entries.is_empty() or rng.below(10) == 0 {
    return Portion { lot: pick(edit rng, lots), from: pick(edit rng, places), dry_grams: 1 }
  }

  entry = pick(edit rng, ledger.entries)
  dry_grams = pick(edit rng, [entry.grams, entry.grams, entry.grams + 1, entry.grams / 3, 1])
  Portion { lot: entry.lot, from: entry.place, dry_grams }
}

// Half of the readings are just what's expected, or at the edge of what keeps a hold.
fn draw_reading(edit rng: random.Rng, farm: Farm, ledger: Ledger, lot: Int, place: Place) -> Job {
  if ledger.find(lot, place) is none { return :measure(lot, place, 1100) }
  near = pile_moisture(farm, lot, place) + pick(edit rng, [-51, -50, 0, 50, 51])
  :measure(lot, place, pick(edit rng, [near, near, near, 1100, 1501, 6000]))
}

// ---- The tests ----

fn worked_ledger(seed: u64, season: Season) -> Ledger {
  var rng = random.new(seed), farm = Farm(), ledger = Ledger {}
  farm.add_bed(1, small_bed)
  for _ in 0..150 {
    job = draw_job(edit rng, season, farm, ledger)
    weight_before = total_weight(farm, ledger)
    do_job(edit farm, edit ledger, job)
    ledger.expect_same_as(farm)

    // Handling keeps the water too, apart from rounding each pile's weight to a gram.
    if job is :move(_, _) | :split(_, _, _) | :blend(_, _, _) | :rake(_) {
      expect (total_weight(farm, ledger) - weight_before).abs() <= 2
    }
  }

  ledger
}

test "the farm agrees with a ledger and a meter" (seed: u64) {
  season = Season { kinds: JobKind.all, moistures: [1010, 1100, 1210, 2000], longest_wait: 40 }
  _ = worked_ledger(seed, season)
}

// A suggestion takes wet coffee that stays on the farm for hours.
const wet_season = Season {
  kinds: [:receive, :move, :move, :split, :blend, :wait, :measure, :measure, :set_pace],
  moistures: [5300, 6000],
  longest_wait: 120,
}

test "the farm suggests the paces that the ledger does" (seed: u64) {
  _ = worked_ledger(seed, wet_season)
}

// If no reading got a suggestion, the test above would pass and show little.
test "random days with wet coffee bring suggested paces for the ledger to check" {
  ledgers = List.filled_by(20, seed => worked_ledger(u64(seed), wet_season))
  expect ledgers.sum(ledger => ledger.suggestions) >= 20
}
