// Some of a lot's coffee that lies together, and the two clocks that say when it's ready and when
// it has been damp too long. The clocks go wherever the coffee does.

part batch/clocks, batch/minutes, batch/mixing, batch/readings, batch/terms

must only panic explicitly

import ./drying { Pace, Pulls, Tick, ticks_per_cycle }
import ./layer { Grams, Layer, Layers, Moisture, layer_count, max_grams, max_moisture }
import ./last_reading { LastReading }

// A batch's water and its clocks, which is all that a reading can change.
pub data State {
  layers: Layers,
  // How long every layer has been in the target range, without a break.
  steady_minutes: Size = 0,
  // How long some layer has been damp, in all.
  damp_minutes: Size = 0,
  // What that would be if it had been damp at every minute since its last reading.
  worst_damp_minutes: Size = 0,
  last_reading: LastReading,
}

spec fn is_consistent(state: State, terms: Terms) -> Bool {
  (state.steady_minutes == 0 or all_within(state.layers, terms))
    and state.damp_minutes <= state.worst_damp_minutes
}

pub type Batch {
  pub readonly terms: SoundTerms,
  pub readonly dry_grams: Grams,
  pub readonly state: State,
  // The state to go back to if the last reading is replaced. It's none once that reading is final.
  pub readonly before_reading: State? = none,
  // Whether some of it came with a warning. Blending it into a lot with a longer limit would
  // otherwise clear that.
  pub readonly came_with_warning: Bool = false,
  // This goes round by one each minute, and isn't one of the clocks. It only decides which way that
  // minute's drying is rounded, so that rounding can't stop slow coffee from drying.
  pub readonly tick: Tick = 0,
}
  claim is_consistent(@state, @terms)
  claim if @before_reading is some(before) {
    is_consistent(before, @terms)
      and before.steady_minutes >= @state.steady_minutes
      and before.damp_minutes <= @state.damp_minutes
  }

  // Only time brings coffee closer to being ready, and nothing takes back its damp time, unless it
  // replaces a reading.
  claim every method except [pass_minute, pass_time, measure] {
    has_no_better_hold(self, old self, elapsed: 0)
  }

  claim every method except [measure] { has_no_better_damp_time(self, old self) }

  // Leaving out a reading that isn't final, that goes for readings too.
  claim every method except [pass_minute, pass_time] {
    has_no_better_hold(rolled_back(self), rolled_back(old self), elapsed: 0)
  }

  claim every method {
    has_no_better_damp_time(rolled_back(self), rolled_back(old self))
  }
  claim every method except [add, remove] { @dry_grams == old @dry_grams }
  claim every method except [set_pace, set_range] { @terms == old @terms }

// Every layer has the meter's moisture, and there's no time on either clock and no warning. That
// was its first reading, which is final.
pub spec fn is_fresh(batch: Batch, moisture: Moisture) -> Bool {
  batch.state.steady_minutes == 0
    and batch.state.damp_minutes == 0
    and batch.state.worst_damp_minutes == 0
    and not is_overdue(batch)
    and batch.state.last_reading == LastReading { water: layer.water_at(moisture) }
    and is_reading_final(batch)
    and every each in batch.state.layers { each.moisture() == moisture }
}

pub fn Batch.new(terms: SoundTerms, dry_grams: Grams, moisture: Moisture) -> Batch {
  claim is_fresh(result, moisture)

  layers = [Layer.at(moisture); layer_count]
  state = State { layers, last_reading: LastReading { water: layer.water_at(moisture) } }
  Batch { terms, dry_grams, state }
}

pub fn Batch.water(self) -> layer.Water { layer.stirred(@state.layers).water() }

pub fn Batch.moisture(self) -> Moisture { layer.moisture_at(@water()) }

// A batch's weight rests on its water, which is its layers' mean, to two parts in a billion.
pub proof fn water_is_the_mean(batch: Batch) {
  spec total = batch.state.layers.sum(each => each.water())

  claim (total - layer_count * batch.water()).abs() < 2 * layer_count
}

// Returns what a scale would show, to the nearest gram.
pub fn Batch.weight_grams(self) -> Int {
  claim @dry_grams <= result <= 5 * @dry_grams
  claim 2 * ((result - @dry_grams) * layer.billion - @dry_grams * @water()).abs() <= layer.billion

  @dry_grams + (@dry_grams * @water() + layer.billion / 2) / layer.billion
}
