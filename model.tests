// Runs long random days of work against a plain ledger that's written from the rules in NOTES.md.
// The ledger knows nothing about drying. It reads each layer's moisture every minute, as a worker
// with a meter would, and keeps its own grams and clocks.

import random
import ./batch { Terms }
import ./bed { Bed }
import ./beds { Farm, Measurement, Portion }
import ./drying { Weather }
import ./helpers { pick }
import ./pile { Place, Section }
import ./problem

const lots = [1, 2, 3, 4]

const places: [Place; 5] = [
  :tank,
  :store,
  :section(Section { bed: 1, number: 0 }),
  :section(Section { bed: 1, number: 1 }),
  :section(Section { bed: 1, number: 2 }),
]

// Each section holds 7,000 g of dry matter.
const small_bed = Bed { sections: 3, length_cm: 100, width_cm: 100, depth_mm: 20 }

const all_terms = [
  Terms { low: 1000, high: 1200, hold_minutes: 30, damp_above: 1500, damp_limit_minutes: 40 },
  Terms { low: 1050, high: 1150, hold_minutes: 0, damp_above: 2500, damp_limit_minutes: 400 },
  // Each of these is easier than the first in just one way.
  Terms { low: 1000, high: 1200, hold_minutes: 29, damp_above: 1500, damp_limit_minutes: 40 },
  Terms { low: 1000, high: 1200, hold_minutes: 30, damp_above: 1501, damp_limit_minutes: 40 },
  Terms { low: 1000, high: 1200, hold_minutes: 30, damp_above: 1500, damp_limit_minutes: 41 },
  Terms { low: 1000, high: 1400, hold_minutes: 30, damp_above: 1500, damp_limit_minutes: 40 },
]

const skies = [
  Weather { celsius: 30, humidity_percent: 40, sun_watts: 950, wind_kmh: 15 },
  Weather { celsius: 16, humidity_percent: 90 },
  Weather { celsius: 19, humidity_percent: 98, rain_tenths: 2 },
]

data Entry {
  lot: Int,
  place: Place,
  grams: Int,
  terms: Terms,
  steady: Int = 0,
  damp: Int = 0,
  is_warned: Bool = false,
  // The last reading of each part of a mix, and their mean water for each gram of dry matter.
  readings: Set<Reading>,
  read_water: F64,
  // Each pace that any of it has had on a bed since.
  bed_paces: Set<Int> = Set(),
}

// When some coffee was read, and its damp time then.
data Reading { minute: Int, damp: Int }

fn water_of(moisture: Int) -> F64 { F64(moisture) / F64(10_000 - moisture) }

type Ledger {
  entries: List<Entry> = [],
  // Each pile whose reading can still be replaced, by its lot and place.
  unread: Map<(Int, Place), Unread> = Map(),
  minute: Int = 0,
  suggestions: Int = 0,
}

// A pile as it was before that reading.
data Unread { entry: Entry, layers: List<Int>, moisture: Int }

fn Ledger.make_final(edit self, lot: Int, place: Place) { _ = @unread.swap_remove((lot, place)) }

fn Ledger.find(self, lot: Int, place: Place) -> Size? {
  @entries.find_where(entry => entry.lot == lot and entry.place == place)
}

fn Ledger.has(self, lot: Int) -> Bool { @entries.any(entry => entry.lot == lot) }

// Gives a portion to a lot in a place, and returns false if the rules don't allow that.
fn Ledger.give(edit self, portion: Portion, lot: Int, place: Place) -> Bool {
  is_new_lot = not @has(lot)
  var after = copy self
  var moved = after.remove(portion) else return false
  moved = Entry { ..moved, lot, place, grams: portion.dry_grams }
  if after.find(lot, place) is some(at) {
    there = after.entries.remove(at)
    if there.terms.low > moved.terms.low or there.terms.high < moved.terms.high { moved.steady = 0 }
    moved.terms = there.terms
    moved.readings.add_all(there.readings)
    moved.bed_paces.add_all(there.bed_paces)
    water = moved.read_water * F64(moved.grams) + there.read_water * F64(there.grams)
    moved.grams += there.grams
    moved.read_water = water / F64(moved.grams)
    moved.steady = min(moved.steady, there.steady)
    moved.damp = max(moved.damp, there.damp)
    moved.is_warned =
      moved.is_warned or there.is_warned or moved.damp > there.terms.damp_limit_minutes
  }

  is_taken = after.entries.any(entry => entry.place == place)
  if place is :section(_) and (is_taken or moved.grams > 7000) { return false }
  @entries = after.entries + [moved]
  unread = @unread.swap_remove((portion.lot, portion.from))
  @make_final(lot, place)

  // No coffee leaves a whole pile that's split off where it lies.
  if place == portion.from
      and unread is some(was)
      and was.entry.grams == portion.dry_grams
      and is_new_lot {
    @unread[(lot, place)] = Unread { ..was, entry: Entry { ..was.entry, lot } }
  }

  true
}

fn Ledger.remove(edit self, portion: Portion) -> Entry? {
  at = try @find(portion.lot, portion.from)
  if not 1 <= portion.dry_grams <= @entries[at].grams { return none }
  @make_final(portion.lot, portion.from)
  was = copy @entries[at]
  @entries[at].grams -= portion.dry_grams
  @entries.retain(entry => entry.grams > 0)
  was
}

fn meter(farm: Farm, entry: Entry) -> List<Int> {
  pile = farm.piles_of(entry.lot).first_where(pile => pile.place == entry.place) else panic("lost")
  pile.layers.map(moisture => moisture)
}

fn is_in_range(readings: [Int], terms: Terms) -> Bool {
  readings.all(moisture => terms.low <= moisture <= terms.high)
}

// Whether the portion's coffee may join another lot's, if there's enough of it and room.
fn Ledger.may_blend(self, farm: Farm, portion: Portion, lot: Int, place: Place) -> Bool {
  source = @find(portion.lot, portion.from) else return false
  target = @find(lot, place) else return false
  entry = @entries[source]
  own = entry.terms
  other = @entries[target].terms
  readings = meter(farm, entry)
  is_ready = entry.steady >= own.hold_minutes and is_in_range(readings, own)
  if not is_ready and other.hold_minutes < own.hold_minutes { return false }
  if not entry.is_warned and readings.any(moisture => moisture > own.damp_above) {
    if other.damp_limit_minutes > own.damp_limit_minutes { return false }
    if other.damp_above > own.damp_above { return false }
  }

  lot != portion.lot
}

fn Ledger.watch_minute(edit self, edit farm: Farm, weather: Weather) {
  before = @entries.map(entry => meter(farm, entry))
  farm.pass_time(1, weather)
  @minute += 1
  @unread = Map()
  for at, edit entry in @entries {
    if entry.place is :section(_) { entry.bed_paces.add(entry.terms.pace_percent) }
    readings = before[at] + meter(farm, entry)
    entry.steady = if is_in_range(readings, entry.terms) { entry.steady + 1 } else { 0 }
    if readings.any(moisture => moisture > entry.terms.damp_above) { entry.damp += 1 }
    if entry.damp > entry.terms.damp_limit_minutes { entry.is_warned = true }
  }
}

fn Ledger.measure(edit self, edit farm: Farm, at: Size, moisture: Int) {
  edit entry = @entries[at]
  terms = entry.terms
  expected = moisture_at(farm, entry.lot, entry.place)
  present = Unread { entry, layers: meter(farm, entry), moisture: expected }
  unread = @unread.get_or_insert((entry.lot, entry.place), present)
  entry = Entry { ..unread.entry, terms }
  was_damp = unread.layers.any(each => each > terms.damp_above)
  answer = farm.measure(entry.lot, entry.place, moisture)
  expect answer.expected == unread.moisture
  expect_suggestion(entry, answer, moisture)
  if answer.suggested_pace is not none { @suggestions += 1 }

  is_close = (moisture - answer.expected).abs() <= 50
  if not (is_close and is_in_range(meter(farm, entry), terms)) { entry.steady = 0 }
  if meter(farm, entry).any(each => each > terms.damp_above) and not was_damp {
    for part in entry.readings {
      entry.damp = max(entry.damp, part.damp + @minute - part.minute)
    }

    if entry.damp > terms.damp_limit_minutes { entry.is_warned = true }
  }

  entry.readings = Set.of([Reading { minute: @minute, damp: entry.damp }])
  entry.read_water = water_of(moisture)
  entry.bed_paces = Set()
}

// Returns false if the range is upside down, or there's no such lot.
fn Ledger.set_range(edit self, lot: Int, low: Int, high: Int) -> Bool {
  if low > high or not @has(lot) { return false }
  for edit entry in @entries {
    if entry.lot != lot { continue }
    old_ends = [entry.terms.low, entry.terms.high]
    entry.terms = Terms { ..entry.terms, low, high }
    if is_in_range(old_ends, entry.terms) { continue }
    entry.steady = 0
    if edit @unread.get((lot, entry.place)) is some(unread) { unread.entry.steady = 0 }
  }

  true
}

// The ledger sees only rounded moistures, so each of its losses may be off by this much.
const blur = 0.001

fn expect_suggestion(entry: Entry, answer: Measurement, moisture: Int) {
  pace = entry.terms.pace_percent
  before = entry.read_water - water_of(answer.expected)
  after = entry.read_water - water_of(moisture)
  had_other_pace = entry.bed_paces.any(each => each != pace)
  if answer.suggested_pace is some(suggested) {
    expect before > 0.1 - blur and after > -blur and not had_other_pace
    least = (F64(pace) * (after - blur) / (before + blur)).round().clamp(1.0, 400.0)
    most = (F64(pace) * (after + blur) / (before - blur)).round().clamp(1.0, 400.0)
    expect least <= F64(suggested) <= most
  } else {
    expect before < 0.1 + blur or after < blur or had_other_pace
  }
}

// Only a lot's moisture is reported, so this makes the pile a lot of its own, on a draft.
fn moisture_at(farm: Farm, lot: Int, place: Place) -> Int {
  pile = farm.piles_of(lot).first_where(pile => pile.place == place) else panic("lost")
  var draft = farm.draft()
  draft.split(Portion { lot, from: place, dry_grams: pile.dry_grams }, 0, place)
  draft.report(0).moisture
}

fn Ledger.is_ready(self, farm: Farm, lot: Int) -> Bool {
  own = @entries.filter(entry => entry.lot == lot)
  for entry in own {
    if entry.steady < entry.terms.hold_minutes { return false }
    if not is_in_range(meter(farm, entry), entry.terms) { return false }
  }

  not own.is_empty()
}

fn Ledger.expect_same_as(self, farm: Farm) {
  for lot in lots {
    own = @entries.filter(entry => entry.lot == lot)
    if own.is_empty() {
      expect farm.report(lot) fails :unknown_lot
      continue
    }

    report = farm.report(lot)
    expect report.dry_grams == own.sum(entry => entry.grams)
    expect report.is_ready == @is_ready(farm, lot)
    expect report.has_warning == own.any(entry => entry.is_warned)
    expect farm.piles_of(lot).size == own.size
    for pile in farm.piles_of(lot) {
      entry = @entries[@find(lot, pile.place) else panic("coffee appeared")]
      expect pile.dry_grams == entry.grams
      expect pile.steady_minutes == entry.steady and pile.damp_minutes == entry.damp
    }
  }

  expect farm.warnings().size == @entries.count(entry => entry.is_warned)
  spread = @entries.filter(entry => entry.place is :section(_)).sum(entry => entry.grams)
  expect farm.free_space().sum(space => space.room_dry_grams) == 3 * 7000 - spread
}

fn works(call: fn() fails problem.Problem) -> Bool {
  call() catch _ { return false }
  true
}

// Mostly picks coffee that's there, since other calls are only refused.
fn Ledger.pick_portion(self, edit rng: random.Rng) -> Portion {
  if @entries.is_empty() or rng.below(10) == 0 {
    return Portion { lot: pick(edit rng, lots), from: pick(edit rng, places), dry_grams: 1 }
  }

  entry = pick(edit rng, @entries)
  dry_grams = pick(edit rng, [entry.grams, entry.grams, entry.grams + 1, entry.grams / 3, 1])
  Portion { lot: entry.lot, from: entry.place, dry_grams }
}

fn total_weight(farm: Farm, ledger: Ledger) -> Int {
  var total = 0
  for lot in lots {
    if ledger.has(lot) { total += farm.report(lot).weight_grams }
  }

  total
}

type Work =
  | receive
  | move
  | split
  | blend
  | rake
  | wait
  | deliver
  | discard
  | measure
  | set_pace
  | set_range

fn worked_ledger(seed: u64, jobs: [Work], moistures: [Int], longest_wait: Size) -> Ledger {
  var rng = random.new(seed), farm = Farm(), ledger = Ledger {}
  farm.add_bed(1, small_bed)
  for _ in 0..150 {
    work = pick(edit rng, jobs)
    portion = ledger.pick_portion(edit rng)
    other = ledger.pick_portion(edit rng)
    lot = pick(edit rng, lots)
    to = pick(edit rng, places)
    weight_before = total_weight(farm, ledger)
    match work {
      :receive => {
        moisture = pick(edit rng, moistures)
        terms = pick(edit rng, all_terms)
        expect works(() => { _ = farm.receive(lot, 10_000, moisture, terms) })
          == not ledger.has(lot)
        if not ledger.has(lot) {
          ledger.entries.push(Entry {
            lot,
            place: :tank,
            grams: 10_000 - moisture,
            terms,
            readings: Set.of([Reading { minute: ledger.minute, damp: 0 }]),
            read_water: water_of(moisture),
          })
        }
      }
      :move => {
        is_allowed = to != portion.from and ledger.give(portion, portion.lot, to)
        expect works(() => farm.move(portion, to)) == is_allowed
      }
      :split => {
        is_allowed = not ledger.has(lot) and ledger.give(portion, lot, to)
        expect works(() => farm.split(portion, lot, to)) == is_allowed
      }
      :blend => {
        is_allowed = ledger.may_blend(farm, portion, other.lot, other.from)
          and ledger.give(portion, other.lot, other.from)
        expect works(() => farm.blend(portion, other.lot, other.from)) == is_allowed
      }
      :rake => {
        expect works(() => farm.rake_lot(lot)) == ledger.has(lot)
        for place in places {
          if place is :section(_) { ledger.make_final(lot, place) }
        }
      }
      :wait => {
        weather = pick(edit rng, skies)
        for _ in 0..rng.below(longest_wait) { ledger.watch_minute(edit farm, weather) }
      }
      :deliver => {
        is_ready = ledger.is_ready(farm, lot)
        expect works(() => { _ = farm.deliver(lot) }) == is_ready
        if is_ready {
          ledger.entries.retain(entry => entry.lot != lot)
          for place in places { ledger.make_final(lot, place) }
        }
      }
      :discard => {
        expect works(() => farm.discard(portion)) == (ledger.remove(portion) is not none)
      }
      :measure => {
        if ledger.find(portion.lot, portion.from) is some(at) {
          near =
            moisture_at(farm, portion.lot, portion.from) + pick(edit rng, [-51, -50, 0, 50, 51])
          moisture = pick(edit rng, [near, near, near, 1100, 1501, 6000])
          ledger.measure(edit farm, at, moisture)
          expect moisture_at(farm, portion.lot, portion.from) == moisture
        } else {
          expect not works(() => { _ = farm.measure(portion.lot, portion.from, 1100) })
        }
      }
      :set_pace => {
        pace = pick(edit rng, [100, 400])
        expect works(() => farm.set_pace(lot, pace)) == ledger.has(lot)
        for edit entry in ledger.entries {
          if entry.lot == lot { entry.terms.pace_percent = pace }
        }
      }
      :set_range => {
        low = pick(edit rng, [0, 1000, 1000, 1050, 1201])
        high = pick(edit rng, [1150, 1200, 1400, 8000])
        is_allowed = ledger.set_range(lot, low, high)
        expect works(() => farm.set_range(lot, low, high)) == is_allowed
      }
    }

    ledger.expect_same_as(farm)

    // Handling keeps the water too, apart from rounding each pile's weight to a gram.
    if work is :move | :split | :blend | :rake {
      expect (total_weight(farm, ledger) - weight_before).abs() <= 2
    }
  }

  ledger
}

test "the farm agrees with a ledger and a meter" (seed: u64) {
  _ = worked_ledger(seed, Work.all, [1010, 1100, 1210, 2000], longest_wait: 40)
}

// A suggestion takes wet coffee that stays on the farm for hours.
fn wet_ledger(seed: u64) -> Ledger {
  jobs: List<Work> = [:receive, :move, :move, :split, :blend, :wait, :measure, :measure, :set_pace]
  worked_ledger(seed, jobs, [5300, 6000], longest_wait: 120)
}

test "the farm suggests the paces that the ledger does" (seed: u64) { _ = wet_ledger(seed) }

// If no reading got a suggestion, the test above would pass and show little.
test "random days with wet coffee bring suggested paces for the ledger to check" {
  expect List.filled_by(20, seed => wet_ledger(u64(seed)).suggestions).sum() >= 20
}
