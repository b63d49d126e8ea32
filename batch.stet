// Some of a lot's coffee that lies together, and the two clocks that say when it's ready and when
// it has been damp too long. The clocks go wherever the coffee does.

must only panic explicitly

import ./drying { Pace, Pulls, Tick }
import ./layer { Grams, Layer, Layers, Moisture, layer_count, max_grams, max_moisture }
import ./reading { LastReading }

// How a lot has to be dried. Moisture is in hundredths of a percent, so 1150 is 11.5%.
pub data Terms {
  // The target range, including both ends. Each is from 0 to 8,000, and low is at most high.
  low: Int,
  high: Int,
  // How long every layer has to stay in that range, without a break. It may be 0.
  hold_minutes: Int,
  // Coffee is damp while any layer's moisture is above this, which is from 0 to 8,000.
  damp_above: Int,
  // How long it may be damp, in all, before there's a warning. It may be 0.
  damp_limit_minutes: Int,
  // How fast these beans dry, from 1 to 400. Washed parchment is 100, and whole cherries are less.
  pace_percent: Int = 100,
}

pub fn is_sound_range(low: Int, high: Int) -> Bool { 0 <= low <= high <= max_moisture }

pub fn Terms.is_sound(self) -> Bool {
  is_sound_range(@low, @high)
    and @hold_minutes >= 0
    and 0 <= @damp_above <= max_moisture
    and @damp_limit_minutes >= 0
    and 1 <= @pace_percent <= 400
}

pub type SoundTerms = Terms where it.is_sound()

pub spec fn includes_range(wider: Terms, terms: Terms) -> Bool {
  wider.low <= terms.low and terms.high <= wider.high
}

pub spec fn all_within(layers: Layers, terms: Terms) -> Bool {
  every each in layers { terms.low <= each.moisture() <= terms.high }
}

pub spec fn any_damp(layers: Layers, terms: Terms) -> Bool {
  any each in layers { each.moisture() > terms.damp_above }
}

fn is_on_target(layers: Layers, terms: Terms) -> Bool {
  claim result == all_within(layers, terms)

  layers.all(each => terms.low <= each.moisture() <= terms.high)
}

// All that a reading changes, as it was before.
pub data BeforeReading {
  layers: Layers,
  steady_minutes: Size,
  damp_minutes: Size,
  worst_damp_minutes: Size,
  last_reading: LastReading,
}

pub type Batch {
  pub readonly terms: SoundTerms,
  pub readonly dry_grams: Grams,
  pub readonly layers: Layers,
  pub readonly tick: Tick = 0,
  // How long every layer has been in the target range, without a break.
  pub readonly steady_minutes: Size = 0,
  // How long some layer has been damp, in all.
  pub readonly damp_minutes: Size = 0,
  // What that would be if it had been damp at every minute since its last reading.
  pub readonly worst_damp_minutes: Size = 0,
  // Whether some of it came with a warning. Blending it into a lot with a longer limit would
  // otherwise clear that.
  pub readonly came_with_warning: Bool = false,
  pub readonly last_reading: LastReading,
  // This is kept for as long as the last reading can be replaced, and is none once that's final.
  pub readonly before_reading: BeforeReading? = none,
}
  claim @steady_minutes == 0 or all_within(@layers, @terms)
  claim @damp_minutes <= @worst_damp_minutes
  claim if @before_reading is some(before) {
    (before.steady_minutes == 0 or all_within(before.layers, @terms))
      and before.damp_minutes <= before.worst_damp_minutes
      and before.steady_minutes >= @steady_minutes
      and before.damp_minutes <= @damp_minutes
  }

  // Only time brings coffee closer to being ready, and nothing takes back its damp time, unless it
  // replaces a reading.
  claim every method except [pass_minute, pass_time, measure] {
    @steady_minutes <= old @steady_minutes
  }

  claim every method except [measure] { keeps_damp_time(self, old self) }

  // Leaving out a reading that isn't final, that goes for readings too.
  claim every method except [pass_minute, pass_time] {
    settled(self).steady_minutes <= settled(old self).steady_minutes
  }

  claim every method { keeps_damp_time(settled(self), settled(old self)) }
  claim every method except [add, remove] { @dry_grams == old @dry_grams }
  claim every method except [set_pace, set_range] { @terms == old @terms }

// Returns the batch as it would be if only its final readings had been entered.
pub fn settled(batch: Batch) -> Batch {
  before = batch.before_reading else return batch
  Batch {
    ..batch,
    layers: before.layers,
    steady_minutes: before.steady_minutes,
    damp_minutes: before.damp_minutes,
    worst_damp_minutes: before.worst_damp_minutes,
    last_reading: before.last_reading,
    before_reading: none,
  }
}

// Its last reading is final.
pub spec fn is_settled(batch: Batch) -> Bool { batch.before_reading is none }

// The later batch has lost no damp time or warning.
pub spec fn keeps_damp_time(later: Batch, earlier: Batch) -> Bool {
  later.damp_minutes >= earlier.damp_minutes and (is_overdue(later) or not is_overdue(earlier))
}

pub spec fn is_overdue(batch: Batch) -> Bool {
  batch.came_with_warning or batch.damp_minutes > batch.terms.damp_limit_minutes
}

// The later batch has gained no time toward its hold, and lost no damp time or warning. Nor have
// new terms done that for it.
pub spec fn is_no_better(later: Batch, earlier: Batch) -> Bool {
  later.steady_minutes <= earlier.steady_minutes
    and later.damp_minutes >= earlier.damp_minutes
    and (is_overdue(later) or not is_overdue(earlier))
    and owes_as_long(later, earlier)
    and is_warned_as_soon(later, earlier)
}

// Coffee that wasn't ready has at least as many minutes still to hold.
spec fn owes_as_long(later: Batch, earlier: Batch) -> Bool {
  earlier.is_ready()
    or later.terms.hold_minutes - later.steady_minutes
      >= earlier.terms.hold_minutes - earlier.steady_minutes
}

// Coffee that was damp has its warning, or else would get it no later by staying as wet as it was.
spec fn is_warned_as_soon(later: Batch, earlier: Batch) -> Bool {
  if is_overdue(later) or not any_damp(earlier.layers, earlier.terms) { return true }
  any_damp(earlier.layers, later.terms)
    and later.terms.damp_limit_minutes - later.damp_minutes
      <= earlier.terms.damp_limit_minutes - earlier.damp_minutes
}

// The two differ in nothing but how much coffee there is, and that the last reading is now final.
pub spec fn is_undisturbed(later: Batch, earlier: Batch) -> Bool {
  later.terms == earlier.terms
    and later.layers == earlier.layers
    and later.tick == earlier.tick
    and later.steady_minutes == earlier.steady_minutes
    and later.damp_minutes == earlier.damp_minutes
    and later.worst_damp_minutes == earlier.worst_damp_minutes
    and later.came_with_warning == earlier.came_with_warning
    and later.last_reading == earlier.last_reading
    and is_settled(later)
}

// Every layer is the given mix.
pub spec fn is_evenly(batch: Batch, mix: Layer) -> Bool {
  every each in batch.layers { each == mix }
}

// Every layer is the mix of the earlier batch and some grams of other coffee.
pub spec fn is_stirred_into(later: Batch, earlier: Batch, more: Layer, dry_grams: Int) -> Bool {
  opaque

  1 <= dry_grams <= max_grams
    and is_evenly(
      later,
      layer.mixed(layer.stirred(earlier.layers), earlier.dry_grams, more, dry_grams),
    )
}

// The mix has the worse of each clock and no worse, and a warning only if a part had one or its
// damp time is past its own limit. The hold is lost only to a narrower range, or to rounding.
pub spec fn has_clocks_of(mix: Batch, came: Batch, there: Batch) -> Bool {
  opaque

  is_hold_kept = includes_range(mix.terms, came.terms)
    and mix.terms.low <= layer.stirred(came.layers).moisture() <= mix.terms.high
    and all_within(mix.layers, mix.terms)
  mix.steady_minutes
      == (if is_hold_kept { min(came.steady_minutes, there.steady_minutes) } else { 0 })
    and mix.damp_minutes == max(came.damp_minutes, there.damp_minutes)
    and mix.worst_damp_minutes == max(came.worst_damp_minutes, there.worst_damp_minutes)
    and is_overdue(mix)
      == (is_overdue(came) or is_overdue(there) or mix.damp_minutes > mix.terms.damp_limit_minutes)
}

// The mix was last read at the mean of the coffee that was there and some grams that came.
pub spec fn has_last_reading_of(mix: Batch, came: Batch, dry_grams: Int, there: Batch) -> Bool {
  opaque

  1 <= dry_grams <= max_grams
    and mix.last_reading
      == reading.mixed(there.last_reading, there.dry_grams, came.last_reading, dry_grams)
}

// The layers have been stirred together, and the clocks are as they were, unless rounding took the
// mix out of range. The last reading is final.
pub spec fn is_raked(later: Batch, earlier: Batch) -> Bool {
  is_evenly(later, layer.stirred(earlier.layers))
    and later.damp_minutes == earlier.damp_minutes
    and later.worst_damp_minutes == earlier.worst_damp_minutes
    and is_overdue(later) == is_overdue(earlier)
    and later.last_reading == earlier.last_reading
    and is_settled(later)
    and later.steady_minutes
      == if all_within(later.layers, later.terms) { earlier.steady_minutes } else { 0 }
}

// Every layer reads as the meter did, and there's no time on either clock and no warning. That was
// its first reading, which is final.
pub spec fn is_fresh(batch: Batch, moisture: Moisture) -> Bool {
  batch.steady_minutes == 0
    and batch.damp_minutes == 0
    and batch.worst_damp_minutes == 0
    and not is_overdue(batch)
    and batch.last_reading == LastReading { water: layer.water_at(moisture) }
    and is_settled(batch)
    and every each in batch.layers { each.moisture() == moisture }
}

pub fn Batch.new(terms: SoundTerms, dry_grams: Grams, moisture: Moisture) -> Batch {
  claim is_fresh(result, moisture)

  last_reading = LastReading { water: layer.water_at(moisture) }
  Batch { terms, dry_grams, layers: [Layer.at(moisture); layer_count], last_reading }
}

pub fn Batch.water(self) -> layer.Water { layer.stirred(@layers).water() }

pub fn Batch.moisture(self) -> Moisture { layer.moisture_at(@water()) }

// A batch's weight rests on its water, which is its layers' mean, to two parts in a billion.
pub proof fn water_is_the_mean(batch: Batch) {
  spec total = batch.layers.sum(each => each.water())

  claim (total - layer_count * batch.water()).abs() < 2 * layer_count
}

// Returns what a scale would show, to the nearest gram.
pub fn Batch.weight_grams(self) -> Int {
  claim @dry_grams <= result <= 5 * @dry_grams
  claim 2 * ((result - @dry_grams) * layer.billion - @dry_grams * @water()).abs() <= layer.billion

  @dry_grams + (@dry_grams * @water() + layer.billion / 2) / layer.billion
}

pub fn Batch.is_ready(self) -> Bool {
  claim result == (all_within(@layers, @terms) and @steady_minutes >= @terms.hold_minutes)

  @steady_minutes >= @terms.hold_minutes and is_on_target(@layers, @terms)
}

pub fn Batch.is_damp(self) -> Bool {
  claim result == any_damp(@layers, @terms)

  // This runs twice a minute, and each moisture takes a division.
  var wettest: layer.Water = 0
  for each in @layers { wettest = max(wettest, each.water()) }
  layer.moisture_at(wettest) > @terms.damp_above
}

pub fn Batch.was_damp_too_long(self) -> Bool {
  claim result == is_overdue(self)

  @came_with_warning or @damp_minutes > @terms.damp_limit_minutes
}

// Whether these terms would shorten a hold that it still owes, or put off a warning that it's
// heading for.
pub fn Batch.is_let_off_by(self, terms: Terms) -> Bool {
  cuts_hold = terms.hold_minutes < @terms.hold_minutes
  allows_more_damp =
    terms.damp_limit_minutes > @terms.damp_limit_minutes or terms.damp_above > @terms.damp_above
  (cuts_hold and not @is_ready()) or (allows_more_damp and @is_damp() and not @was_damp_too_long())
}

pub fn Batch.pass_time(edit self, minutes: Size, pulls: Pulls) {
  claim has_dried(self, old self, pulls, minutes)
  claim if drying.is_airtight(pulls) { has_kept(self, old self) }
  claim if drying.takes_no_water(pulls) { layer.has_lost_no_water(@layers, old @layers) }
  claim @steady_minutes <= old @steady_minutes + minutes

  // Every layer really was in range at each of the minutes that the clock has counted.
  claim every minute in max(minutes - @steady_minutes, 0)..=minutes {
    @steady_minutes == 0 or all_within(layers_after(old self, pulls, minute), @terms)
  }

  for done in 0..minutes {
    invariant has_dried(self, old self, pulls, done)

    // With no air, each minute keeps each layer's water, so it can't end a hold.
    invariant if drying.is_airtight(pulls) { has_kept(self, old self) }

    // The hold's count always reaches back over minutes that were all in range.
    invariant every minute in max(done - @steady_minutes, 0)..=done {
      @steady_minutes == 0 or all_within(layers_after(old self, pulls, minute), @terms)
    }

    @pass_minute(pulls)
  }
}

// Each minute has dried the layers once, and has been counted on the clocks that it should be. The
// first has made the last reading final.
pub spec fn has_dried(later: Batch, earlier: Batch, pulls: Pulls, minutes: Int) -> Bool {
  later.layers == layers_after(earlier, pulls, minutes)
    and later.tick == (earlier.tick + minutes) % 100
    and later.steady_minutes == steady_after(earlier, pulls, minutes)
    and later.damp_minutes == damp_after(earlier, pulls, minutes)
    and later.worst_damp_minutes == earlier.worst_damp_minutes + minutes
    and later.came_with_warning == earlier.came_with_warning
    and if minutes > 0 { is_settled(later) } else { later.before_reading == earlier.before_reading }
}

// No layer has gained or lost water, and coffee that was ready still is.
pub spec fn has_kept(later: Batch, earlier: Batch) -> Bool {
  layer.has_same_water(later.layers, earlier.layers)
    and (later.is_ready() or not earlier.is_ready())
}

spec fn steady_after(batch: Batch, pulls: Pulls, minutes: Int) -> Int {
  if minutes <= 0 { return batch.steady_minutes }
  is_steady = all_within(layers_after(batch, pulls, minutes - 1), batch.terms)
    and all_within(layers_after(batch, pulls, minutes), batch.terms)
  if is_steady { steady_after(batch, pulls, minutes - 1) + 1 } else { 0 }
}

spec fn damp_after(batch: Batch, pulls: Pulls, minutes: Int) -> Int {
  if minutes <= 0 { return batch.damp_minutes }
  is_damp = any_damp(layers_after(batch, pulls, minutes - 1), batch.terms)
    or any_damp(layers_after(batch, pulls, minutes), batch.terms)
  damp_after(batch, pulls, minutes - 1) + if is_damp { 1 } else { 0 }
}

spec fn layers_after(batch: Batch, pulls: Pulls, minutes: Int) -> Layers {
  if minutes <= 0 { return batch.layers }
  tick = (batch.tick + minutes - 1) % 100
  drying.dried_for_a_minute(layers_after(batch, pulls, minutes - 1), pulls, tick)
}

fn Batch.pass_minute(edit self, pulls: Pulls) {
  claim @layers == drying.dried_for_a_minute(old @layers, pulls, old @tick)

  // A minute counts toward the hold only if it begins and ends with every layer in range, and any
  // other minute starts the hold again.
  claim if all_within(old @layers, @terms) and all_within(@layers, @terms) {
    @steady_minutes == old @steady_minutes + 1
  } else {
    @steady_minutes == 0
  }

  // It counts as damp if it begins or ends with any layer damp.
  claim if any_damp(old @layers, @terms) or any_damp(@layers, @terms) {
    @damp_minutes == old @damp_minutes + 1
  } else {
    @damp_minutes == old @damp_minutes
  }

  @before_reading = none
  began_on_target = is_on_target(@layers, @terms)
  began_damp = @is_damp()
  @layers = drying.dried_for_a_minute(@layers, pulls, @tick)
  @tick = (@tick + 1) % 100
  if began_on_target and is_on_target(@layers, @terms) {
    @steady_minutes += 1
  } else {
    @steady_minutes = 0
  }

  if began_damp or @is_damp() { @damp_minutes += 1 }
  @worst_damp_minutes += 1
}

// Remembers that it has spent at least a minute on a bed, at its present pace.
pub fn Batch.note_bed_time(edit self) {
  @last_reading = @last_reading.after_bed_time(@terms.pace_percent)
}

// A reading that's within half a point of what was expected bears out the minutes of a hold.
const meter_tolerance = 50

// Corrects the coffee from the meter's reading of a sample of its whole depth, and returns the
// pace that this suggests. It replaces a reading that isn't final.
pub fn Batch.measure(edit self, reading: Moisture) -> Pace? {
  spec unread = settled(old self)

  claim is_measured(self, unread, reading) and result == pace_suggested_by(unread, reading)

  self = settled(self)
  @before_reading = BeforeReading {
    layers: @layers,
    steady_minutes: @steady_minutes,
    damp_minutes: @damp_minutes,
    worst_damp_minutes: @worst_damp_minutes,
    last_reading: @last_reading,
  }

  was_damp = @is_damp()
  expected = @moisture()
  water = if reading == expected { @water() } else { layer.water_at(reading) }
  suggestion = @last_reading.suggested_pace(@water(), water, @terms.pace_percent)
  @last_reading = LastReading { water }

  if reading != expected {
    @layers = layer.corrected(@layers, reading)
    proof layer.correction_is_exact(@layers, unread.layers, reading)
  }

  if (reading - expected).abs() > meter_tolerance or not is_on_target(@layers, @terms) {
    @steady_minutes = 0
  }

  // Coffee that's found damp unawares may have been so ever since it was last read.
  if @is_damp() and not was_damp { @damp_minutes = @worst_damp_minutes }
  @worst_damp_minutes = @damp_minutes

  suggestion
}

spec fn water_found_by(batch: Batch, reading: Moisture) -> layer.Water {
  if reading == batch.moisture() { batch.water() } else { layer.water_at(reading) }
}

pub spec fn pace_suggested_by(batch: Batch, reading: Moisture) -> Pace? {
  found = water_found_by(batch, reading)
  batch.last_reading.suggested_pace(batch.water(), found, batch.terms.pace_percent)
}

// The batch has the reading's moisture, and has kept its hold only if that was no surprise. It has
// more damp time only if some layer is damp and none was. The reading can still be replaced.
pub spec fn is_measured(later: Batch, earlier: Batch, reading: Moisture) -> Bool {
  surprise = (reading - earlier.moisture()).abs()
  is_hold_kept = surprise <= 50 and all_within(later.layers, later.terms)
  is_found_damp =
    any_damp(later.layers, later.terms) and not any_damp(earlier.layers, earlier.terms)
  later.moisture() == reading
    and not is_settled(later)
    and settled(later) == earlier
    and later.damp_minutes
      == (if is_found_damp { earlier.worst_damp_minutes } else { earlier.damp_minutes })
    and later.worst_damp_minutes == later.damp_minutes
    and later.came_with_warning == earlier.came_with_warning
    and later.last_reading == LastReading { water: water_found_by(earlier, reading) }
    and later.steady_minutes == (if is_hold_kept { earlier.steady_minutes } else { 0 })
    and if surprise == 0 {
      later.layers == earlier.layers
    } else {
      later.layers == layer.corrected(earlier.layers, reading)
        and layer.is_corrected(later.layers, earlier.layers, reading)
    }
}

pub fn Batch.set_pace(edit self, pace_percent: Pace) {
  claim has_new_pace(self, old self, pace_percent)

  @terms = Terms { ..@terms, pace_percent }
}

// The two differ in nothing but the pace.
pub spec fn has_new_pace(later: Batch, earlier: Batch, pace_percent: Pace) -> Bool {
  later == Batch { ..earlier, terms: Terms { ..earlier.terms, pace_percent } }
}

// The hold's count shows only that the coffee stayed in the old range, so it's kept only for a
// range that includes that one.
pub fn Batch.set_range(edit self, low: Int, high: Int) {
  proved require is_sound_range(low, high)
  claim has_new_range(self, old self, low, high)

  // However the layers lay at a minute that's still counted, they were in the new range too.
  claim every past: Layers {
    if @steady_minutes > 0 and all_within(past, old @terms) { all_within(past, @terms) }
  }

  if low > @terms.low or high < @terms.high {
    @steady_minutes = 0
    if edit @before_reading is some(before) { before.steady_minutes = 0 }
  }

  @terms = Terms { ..@terms, low, high }
}

// The two differ in nothing but the range, and the hold if the new range doesn't include the old.
// That would still be so if a reading that isn't final had never been entered.
pub spec fn has_new_range(later: Batch, earlier: Batch, low: Int, high: Int) -> Bool {
  differs_by_range(later, earlier, low, high)
    and differs_by_range(settled(later), settled(earlier), low, high)
    and is_settled(later) == is_settled(earlier)
}

spec fn differs_by_range(later: Batch, earlier: Batch, low: Int, high: Int) -> Bool {
  terms = Terms { ..earlier.terms, low, high }
  steady_minutes = if includes_range(terms, earlier.terms) { earlier.steady_minutes } else { 0 }
  terms.is_sound()
    and Batch { ..later, before_reading: none }
      == Batch { ..earlier, terms, steady_minutes, before_reading: none }
}

pub fn Batch.rake(edit self) {
  claim is_raked(self, old self)

  @remix(layer.stirred(@layers))
}

// Returns a share of every layer, stirred as a shovel leaves it, to be dried on the given terms.
// Time that was spent in one target range says nothing about another.
pub fn Batch.scoop(self, dry_grams: Grams, terms: SoundTerms) -> Batch {
  proved require not @is_let_off_by(terms)
  claim result.dry_grams == dry_grams and result.terms == terms
  claim is_evenly(result, layer.stirred(@layers))
  claim is_no_better(result, self) and result.damp_minutes == @damp_minutes
  claim result.steady_minutes == 0 or includes_range(terms, @terms)
  claim has_clocks_of(result, self, self) and result.last_reading == @last_reading
  claim is_settled(result)
  claim is_scoop_of(result, self)

  is_hold_kept = terms.low <= @terms.low and @terms.high <= terms.high
  steady_minutes = if is_hold_kept { @steady_minutes } else { 0 }
  came_with_warning = @was_damp_too_long()
  var scooped = Batch {
    ..self,
    dry_grams,
    terms,
    steady_minutes,
    came_with_warning,
    before_reading: none,
  }

  scooped.rake()
  scooped
}

spec fn is_scoop_of(scoop: Batch, source: Batch) -> Bool {
  opaque

  is_evenly(scoop, layer.stirred(source.layers))
    and has_clocks_of(scoop, source, source)
    and scoop.last_reading == source.last_reading
}

// Takes a share out of every layer, and leaves the rest as it lay.
pub fn Batch.remove(edit self, dry_grams: Grams) {
  proved require dry_grams < @dry_grams
  claim @dry_grams == old @dry_grams - dry_grams and is_undisturbed(self, old self)

  @dry_grams -= dry_grams
  @before_reading = none
}

// Stirs more coffee in. The mix has the worse of each clock, however little coffee had it.
pub fn Batch.add(edit self, more: Batch) {
  proved require @dry_grams + more.dry_grams <= max_grams and more.terms == @terms
  claim @dry_grams == old @dry_grams + more.dry_grams
  claim is_no_better(self, more) and is_settled(self)
  claim is_stirred_into(self, old self, layer.stirred(more.layers), more.dry_grams)

  // A scoop brings just what the batch that it came from had.
  claim every source: Batch {
    if is_scoop_of(more, source) {
      is_stirred_into(self, old self, layer.stirred(source.layers), more.dry_grams)
        and has_clocks_of(self, source, old self)
        and has_last_reading_of(self, source, more.dry_grams, old self)
    }
  }

  mix = layer.mixed(layer.stirred(@layers), @dry_grams, layer.stirred(more.layers), more.dry_grams)
  @last_reading = reading.mixed(@last_reading, @dry_grams, more.last_reading, more.dry_grams)
  @dry_grams += more.dry_grams
  @steady_minutes = min(@steady_minutes, more.steady_minutes)
  @damp_minutes = max(@damp_minutes, more.damp_minutes)
  @worst_damp_minutes = max(@worst_damp_minutes, more.worst_damp_minutes)
  if more.was_damp_too_long() { @came_with_warning = true }
  @remix(mix)
}

fn Batch.remix(edit self, mix: Layer) {
  @layers = [mix; layer_count]
  @before_reading = none

  // Rounding can take a mix just outside the range that all its parts were in.
  if not is_on_target(@layers, @terms) { @steady_minutes = 0 }
}
