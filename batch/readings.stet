// What the meter's reading does to a batch, and how it's undone until it becomes final.

part of batch

// A reading that's within half a point of what was expected bears out the minutes of a hold.
const meter_tolerance = 50

// Corrects the coffee from the meter's reading of a sample of its whole depth, and returns the
// pace that this suggests. It replaces a reading that isn't final.
pub fn Batch.measure(edit self, reading: Moisture) -> Pace? {
  spec unread = rolled_back(old self)

  claim is_measured(self, unread, reading) and result == pace_suggested_by(unread, reading)

  self = rolled_back(self)
  @before_reading = BeforeReading {
    layers: @layers,
    steady_minutes: @steady_minutes,
    damp_minutes: @damp_minutes,
    worst_damp_minutes: @worst_damp_minutes,
    last_reading: @last_reading,
  }

  was_damp = @is_damp()
  expected = @moisture()
  water = if reading == expected { @water() } else { layer.water_at(reading) }
  suggestion = @last_reading.suggested_pace(@water(), water, @terms.pace_percent)
  @last_reading = LastReading { water }

  if reading != expected {
    @layers = layer.corrected(@layers, reading)
    proof layer.correction_is_exact(@layers, unread.layers, reading)
  }

  if (reading - expected).abs() > meter_tolerance or not is_on_target(@layers, @terms) {
    @steady_minutes = 0
  }

  // Coffee that's found damp unawares may have been so ever since it was last read.
  if @is_damp() and not was_damp { @damp_minutes = @worst_damp_minutes }
  @worst_damp_minutes = @damp_minutes

  suggestion
}

spec fn water_found_by(batch: Batch, reading: Moisture) -> layer.Water {
  if reading == batch.moisture() { batch.water() } else { layer.water_at(reading) }
}

pub spec fn pace_suggested_by(batch: Batch, reading: Moisture) -> Pace? {
  found = water_found_by(batch, reading)
  batch.last_reading.suggested_pace(batch.water(), found, batch.terms.pace_percent)
}

// The batch has the reading's moisture, and has kept its hold only if that was no surprise. It has
// more damp time only if some layer is damp and none was. The reading can still be replaced.
pub spec fn is_measured(later: Batch, earlier: Batch, reading: Moisture) -> Bool {
  surprise = (reading - earlier.moisture()).abs()
  is_hold_kept = surprise <= 50 and all_within(later.layers, later.terms)
  is_found_damp =
    any_damp(later.layers, later.terms) and not any_damp(earlier.layers, earlier.terms)
  later.moisture() == reading
    and not is_reading_final(later)
    and rolled_back(later) == earlier
    and later.damp_minutes
      == (if is_found_damp { earlier.worst_damp_minutes } else { earlier.damp_minutes })
    and later.worst_damp_minutes == later.damp_minutes
    and later.came_with_warning == earlier.came_with_warning
    and later.last_reading == LastReading { water: water_found_by(earlier, reading) }
    and later.steady_minutes == (if is_hold_kept { earlier.steady_minutes } else { 0 })
    and if surprise == 0 {
      later.layers == earlier.layers
    } else {
      later.layers == layer.corrected(earlier.layers, reading)
        and layer.is_corrected(later.layers, earlier.layers, reading)
    }
}

// Returns the batch as it would be if only its final readings had been entered.
pub fn rolled_back(batch: Batch) -> Batch {
  before = batch.before_reading else return batch
  Batch {
    ..batch,
    layers: before.layers,
    steady_minutes: before.steady_minutes,
    damp_minutes: before.damp_minutes,
    worst_damp_minutes: before.worst_damp_minutes,
    last_reading: before.last_reading,
    before_reading: none,
  }
}

// From now on, a further reading starts from this one, and doesn't replace it.
fn Batch.make_reading_final(edit self) { @before_reading = none }

pub spec fn is_reading_final(batch: Batch) -> Bool { batch.before_reading is none }
