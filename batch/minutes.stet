// Time passing. Each minute dries a batch's layers, and is counted on its clocks.

part of batch

pub fn Batch.pass_time(edit self, minutes: Size, pulls: Pulls) {
  claim has_dried(self, old self, pulls, minutes)
  claim if drying.is_airtight(pulls) { has_kept(self, old self) }
  claim if drying.takes_no_water(pulls) {
    layer.has_lost_no_water(@state.layers, old @state.layers)
  }

  claim @state.steady_minutes <= old @state.steady_minutes + minutes

  // Every layer really was in range at each of the minutes that the clock has counted.
  claim every minute in max(minutes - @state.steady_minutes, 0)..=minutes {
    @state.steady_minutes == 0 or all_within(layers_after(old self, pulls, minute), @terms)
  }

  for done in 0..minutes {
    invariant has_dried(self, old self, pulls, done)

    // With no air, each minute keeps each layer's water, so it can't end a hold.
    invariant if drying.is_airtight(pulls) { has_kept(self, old self) }

    // The hold's count always reaches back over minutes that were all in range.
    invariant every minute in max(done - @state.steady_minutes, 0)..=done {
      @state.steady_minutes == 0 or all_within(layers_after(old self, pulls, minute), @terms)
    }

    @pass_minute(pulls)
  }
}

// Each minute has dried the layers once, and has been counted on the clocks that it should be. The
// first has made the last reading final.
pub spec fn has_dried(later: Batch, earlier: Batch, pulls: Pulls, minutes: Int) -> Bool {
  later.state.layers == layers_after(earlier, pulls, minutes)
    and later.tick == (earlier.tick + minutes) % ticks_per_cycle
    and later.state.steady_minutes == steady_after(earlier, pulls, minutes)
    and later.state.damp_minutes == damp_after(earlier, pulls, minutes)
    and later.state.worst_damp_minutes == earlier.state.worst_damp_minutes + minutes
    and later.came_with_warning == earlier.came_with_warning
    and if minutes > 0 {
      is_reading_final(later)
    } else {
      later.before_reading == earlier.before_reading
    }
}

// No layer has gained or lost water, and coffee that was ready still is.
pub spec fn has_kept(later: Batch, earlier: Batch) -> Bool {
  layer.has_same_water(later.state.layers, earlier.state.layers)
    and (later.is_ready() or not earlier.is_ready())
}

spec fn steady_after(batch: Batch, pulls: Pulls, minutes: Int) -> Int {
  if minutes <= 0 { return batch.state.steady_minutes }
  is_steady = all_within(layers_after(batch, pulls, minutes - 1), batch.terms)
    and all_within(layers_after(batch, pulls, minutes), batch.terms)
  if is_steady { steady_after(batch, pulls, minutes - 1) + 1 } else { 0 }
}

spec fn damp_after(batch: Batch, pulls: Pulls, minutes: Int) -> Int {
  if minutes <= 0 { return batch.state.damp_minutes }
  is_damp = any_damp(layers_after(batch, pulls, minutes - 1), batch.terms)
    or any_damp(layers_after(batch, pulls, minutes), batch.terms)
  damp_after(batch, pulls, minutes - 1) + if is_damp { 1 } else { 0 }
}

spec fn layers_after(batch: Batch, pulls: Pulls, minutes: Int) -> Layers {
  if minutes <= 0 { return batch.state.layers }
  tick = (batch.tick + minutes - 1) % ticks_per_cycle
  drying.dried_for_a_minute(layers_after(batch, pulls, minutes - 1), pulls, tick)
}

fn Batch.pass_minute(edit self, pulls: Pulls) {
  claim @state.layers == drying.dried_for_a_minute(old @state.layers, pulls, old @tick)

  // A minute counts toward the hold only if it begins and ends with every layer in range, and any
  // other minute starts the hold again.
  claim if all_within(old @state.layers, @terms) and all_within(@state.layers, @terms) {
    @state.steady_minutes == old @state.steady_minutes + 1
  } else {
    @state.steady_minutes == 0
  }

  // It counts as damp if it begins or ends with any layer damp.
  claim if any_damp(old @state.layers, @terms) or any_damp(@state.layers, @terms) {
    @state.damp_minutes == old @state.damp_minutes + 1
  } else {
    @state.damp_minutes == old @state.damp_minutes
  }

  began_on_target = is_on_target(@state.layers, @terms)
  began_damp = @is_damp()
  @make_reading_final()
  @state.layers = drying.dried_for_a_minute(@state.layers, pulls, @tick)
  @tick = (@tick + 1) % ticks_per_cycle
  if began_on_target and is_on_target(@state.layers, @terms) {
    @state.steady_minutes += 1
  } else {
    @state.steady_minutes = 0
  }

  if began_damp or @is_damp() { @state.damp_minutes += 1 }
  @state.worst_damp_minutes += 1
}

// Remembers that it has spent at least a minute on a bed, at its present pace.
pub fn Batch.note_bed_time(edit self) {
  @state.last_reading = @state.last_reading.after_bed_time(@terms.pace_percent)
}
