// Some of a lot's coffee that lies together, and the two clocks that say when it's ready and when
// it has been damp too long. The clocks go wherever the coffee does.

part batch/clocks, batch/minutes, batch/mixing, batch/readings, batch/terms

must only panic explicitly

import ./drying { Pace, Pulls, Tick }
import ./layer { Grams, Layer, Layers, Moisture, layer_count, max_grams, max_moisture }
import ./last_reading { LastReading }

// All that a reading changes, as it was before.
pub data BeforeReading {
  layers: Layers,
  steady_minutes: Size,
  damp_minutes: Size,
  worst_damp_minutes: Size,
  last_reading: LastReading,
}

pub type Batch {
  pub readonly terms: SoundTerms,
  pub readonly dry_grams: Grams,
  pub readonly layers: Layers,
  pub readonly tick: Tick = 0,
  // How long every layer has been in the target range, without a break.
  pub readonly steady_minutes: Size = 0,
  // How long some layer has been damp, in all.
  pub readonly damp_minutes: Size = 0,
  // What that would be if it had been damp at every minute since its last reading.
  pub readonly worst_damp_minutes: Size = 0,
  // Whether some of it came with a warning. Blending it into a lot with a longer limit would
  // otherwise clear that.
  pub readonly came_with_warning: Bool = false,
  pub readonly last_reading: LastReading,
  // This is kept for as long as the last reading can be replaced, and is none once that's final.
  pub readonly before_reading: BeforeReading? = none,
}
  claim @steady_minutes == 0 or all_within(@layers, @terms)
  claim @damp_minutes <= @worst_damp_minutes
  claim if @before_reading is some(before) {
    (before.steady_minutes == 0 or all_within(before.layers, @terms))
      and before.damp_minutes <= before.worst_damp_minutes
      and before.steady_minutes >= @steady_minutes
      and before.damp_minutes <= @damp_minutes
  }

  // Only time brings coffee closer to being ready, and nothing takes back its damp time, unless it
  // replaces a reading.
  claim every method except [pass_minute, pass_time, measure] {
    @steady_minutes <= old @steady_minutes
  }

  claim every method except [measure] { keeps_damp_time(self, old self) }

  // Leaving out a reading that isn't final, that goes for readings too.
  claim every method except [pass_minute, pass_time] {
    rolled_back(self).steady_minutes <= rolled_back(old self).steady_minutes
  }

  claim every method { keeps_damp_time(rolled_back(self), rolled_back(old self)) }
  claim every method except [add, remove] { @dry_grams == old @dry_grams }
  claim every method except [set_pace, set_range] { @terms == old @terms }

// Every layer reads as the meter did, and there's no time on either clock and no warning. That was
// its first reading, which is final.
pub spec fn is_fresh(batch: Batch, moisture: Moisture) -> Bool {
  batch.steady_minutes == 0
    and batch.damp_minutes == 0
    and batch.worst_damp_minutes == 0
    and not is_overdue(batch)
    and batch.last_reading == LastReading { water: layer.water_at(moisture) }
    and is_reading_final(batch)
    and every each in batch.layers { each.moisture() == moisture }
}

pub fn Batch.new(terms: SoundTerms, dry_grams: Grams, moisture: Moisture) -> Batch {
  claim is_fresh(result, moisture)

  layers = [Layer.at(moisture); layer_count]
  Batch { terms, dry_grams, layers, last_reading: LastReading { water: layer.water_at(moisture) } }
}

pub fn Batch.water(self) -> layer.Water { layer.stirred(@layers).water() }

pub fn Batch.moisture(self) -> Moisture { layer.moisture_at(@water()) }

// A batch's weight rests on its water, which is its layers' mean, to two parts in a billion.
pub proof fn water_is_the_mean(batch: Batch) {
  spec total = batch.layers.sum(each => each.water())

  claim (total - layer_count * batch.water()).abs() < 2 * layer_count
}

// Returns what a scale would show, to the nearest gram.
pub fn Batch.weight_grams(self) -> Int {
  claim @dry_grams <= result <= 5 * @dry_grams
  claim 2 * ((result - @dry_grams) * layer.billion - @dry_grams * @water()).abs() <= layer.billion

  @dry_grams + (@dry_grams * @water() + layer.billion / 2) / layer.billion
}
