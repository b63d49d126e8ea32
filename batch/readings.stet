// What the meter's reading does to a batch, and how it's undone until it becomes final.

part of batch

// A reading that's within half a point of what was expected bears out the minutes of a hold.
const meter_tolerance = 50

// Adjusts the coffee to the meter's reading of a sample of its whole depth, and returns the
// pace that this suggests. It replaces a reading that isn't final.
pub fn Batch.measure(edit self, reading: Moisture) -> Pace? {
  spec unread = rolled_back(old self)

  claim is_measured(self, unread, reading) and result == pace_suggested_by(unread, reading)

  self = rolled_back(self)
  @before_reading = @state

  was_damp = @is_damp()
  expected = @moisture()
  water = if reading == expected { @water() } else { layer.water_at(reading) }
  suggestion = @state.last_reading.suggested_pace(@water(), water, @terms.pace_percent)
  @state.last_reading = LastReading { water }

  if reading != expected {
    @state.layers = layer.rescaled(@state.layers, reading)
    proof layer.rescaling_is_exact(@state.layers, unread.state.layers, reading)
  }

  if (reading - expected).abs() > meter_tolerance or not is_on_target(@state.layers, @terms) {
    @state.steady_minutes = 0
  }

  // Coffee that's found damp unawares may have been so ever since it was last read.
  if @is_damp() and not was_damp { @state.damp_minutes = @state.worst_damp_minutes }
  @state.worst_damp_minutes = @state.damp_minutes

  suggestion
}

spec fn water_found_by(batch: Batch, reading: Moisture) -> layer.Water {
  if reading == batch.moisture() { batch.water() } else { layer.water_at(reading) }
}

pub spec fn pace_suggested_by(batch: Batch, reading: Moisture) -> Pace? {
  found = water_found_by(batch, reading)
  batch.state.last_reading.suggested_pace(batch.water(), found, batch.terms.pace_percent)
}

// The batch has the reading's moisture, and has kept its hold only if that was no surprise. It has
// more damp time only if some layer is damp and none was. The reading can still be replaced.
pub spec fn is_measured(later: Batch, earlier: Batch, reading: Moisture) -> Bool {
  surprise = (reading - earlier.moisture()).abs()
  is_hold_kept = surprise <= 50 and all_within(later.state.layers, later.terms)
  is_found_damp =
    any_damp(later.state.layers, later.terms) and not any_damp(earlier.state.layers, earlier.terms)
  later.moisture() == reading
    and not is_reading_final(later)
    and rolled_back(later) == earlier
    and later.state.damp_minutes
      == (if is_found_damp { earlier.state.worst_damp_minutes } else { earlier.state.damp_minutes })
    and later.state.worst_damp_minutes == later.state.damp_minutes
    and later.came_with_warning == earlier.came_with_warning
    and later.state.last_reading == LastReading { water: water_found_by(earlier, reading) }
    and later.state.steady_minutes == (if is_hold_kept { earlier.state.steady_minutes } else { 0 })
    and if surprise == 0 {
      later.state.layers == earlier.state.layers
    } else {
      later.state.layers == layer.rescaled(earlier.state.layers, reading)
        and layer.is_rescaled(later.state.layers, earlier.state.layers, reading)
    }
}

// Returns the batch as it would be if only its final readings had been entered.
pub fn rolled_back(batch: Batch) -> Batch {
  state = batch.before_reading else return batch
  Batch { ..batch, state, before_reading: none }
}

// From now on, a further reading starts from this one, and doesn't replace it.
fn Batch.make_reading_final(edit self) { @before_reading = none }

spec fn is_reading_final(batch: Batch) -> Bool { batch.before_reading is none }
