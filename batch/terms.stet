// A lot's terms, how layers are judged by them, and the two ways that they can change.

part of batch

// How a lot has to be dried. Moisture is in hundredths of a percent, so 1150 is 11.5%.
pub data Terms {
  // The target range, including both ends. Each is from 0 to 8,000, and low is at most high.
  low: Int,
  high: Int,
  // How long every layer has to stay in that range, without a break. It may be 0.
  hold_minutes: Int,
  // Coffee is damp while any layer's moisture is above this, which is from 0 to 8,000.
  damp_above: Int,
  // How long it may be damp, in all, before there's a warning. It may be 0.
  damp_limit_minutes: Int,
  // How fast these beans dry, from 1 to 400. Washed parchment is 100, and whole cherries are less.
  pace_percent: Int = 100,
}

pub fn is_sound_range(low: Int, high: Int) -> Bool { 0 <= low <= high <= max_moisture }

pub fn Terms.is_sound(self) -> Bool {
  is_sound_range(@low, @high)
    and @hold_minutes >= 0
    and 0 <= @damp_above <= max_moisture
    and @damp_limit_minutes >= 0
    and 1 <= @pace_percent <= 400
}

pub type SoundTerms = Terms where it.is_sound()

spec fn includes_range(wider: Terms, terms: Terms) -> Bool {
  wider.low <= terms.low and terms.high <= wider.high
}

pub spec fn all_within(layers: Layers, terms: Terms) -> Bool {
  every each in layers { terms.low <= each.moisture() <= terms.high }
}

pub spec fn any_damp(layers: Layers, terms: Terms) -> Bool {
  any each in layers { each.moisture() > terms.damp_above }
}

fn is_on_target(layers: Layers, terms: Terms) -> Bool {
  claim result == all_within(layers, terms)

  layers.all(each => terms.low <= each.moisture() <= terms.high)
}

pub fn Batch.set_pace(edit self, pace_percent: Pace) {
  claim has_new_pace(self, old self, pace_percent)

  @terms = Terms { ..@terms, pace_percent }
}

// The two differ in nothing but the pace.
pub spec fn has_new_pace(later: Batch, earlier: Batch, pace_percent: Pace) -> Bool {
  later == Batch { ..earlier, terms: Terms { ..earlier.terms, pace_percent } }
}

// The hold's count shows only that the coffee stayed in the old range, so it's kept only for a
// range that includes that one.
pub fn Batch.set_range(edit self, low: Int, high: Int) {
  proved require is_sound_range(low, high)
  claim has_new_range(self, old self, low, high)

  // However the layers lay at a minute that's still counted, they were in the new range too.
  claim every past: Layers {
    if @state.steady_minutes > 0 and all_within(past, old @terms) { all_within(past, @terms) }
  }

  if low > @terms.low or high < @terms.high {
    @state.steady_minutes = 0
    if edit @before_reading is some(before) { before.steady_minutes = 0 }
  }

  @terms = Terms { ..@terms, low, high }
}

// The two differ in nothing but the range, and the hold if the new range doesn't include the old.
// That would still be so if a reading that isn't final had never been entered.
pub spec fn has_new_range(later: Batch, earlier: Batch, low: Int, high: Int) -> Bool {
  differs_by_range(later, earlier, low, high)
    and differs_by_range(rolled_back(later), rolled_back(earlier), low, high)
    and is_reading_final(later) == is_reading_final(earlier)
}

spec fn differs_by_range(later: Batch, earlier: Batch, low: Int, high: Int) -> Bool {
  terms = Terms { ..earlier.terms, low, high }
  steady_minutes = if includes_range(terms, earlier.terms) {
    earlier.state.steady_minutes
  } else {
    0
  }

  state = State { ..earlier.state, steady_minutes }
  terms.is_sound()
    and Batch { ..later, before_reading: none }
      == Batch { ..earlier, terms, state, before_reading: none }
}
