// Raking a batch, taking coffee out of it, and stirring more in.

part of batch

pub fn Batch.rake(edit self) {
  claim is_raked(self, old self)

  @remix(layer.stirred(@state.layers))
}

// Returns a share of every layer, stirred as a shovel leaves it, to be dried on the given terms.
// Time that was spent in one target range says nothing about another.
pub fn Batch.scoop(self, dry_grams: Grams, terms: SoundTerms) -> Batch {
  proved require not @is_let_off_by(terms)
  claim result.dry_grams == dry_grams and result.terms == terms
  claim is_evenly(result, layer.stirred(@state.layers))
  claim has_no_better_clocks(result, self, elapsed: 0)
    and result.state.damp_minutes == @state.damp_minutes
  claim result.state.steady_minutes == 0 or includes_range(terms, @terms)
  claim has_clocks_of(result, self, self) and result.state.last_reading == @state.last_reading
  claim is_reading_final(result)
  claim is_scoop_of(result, self)

  var scooped = self
  scooped.make_reading_final()
  scooped.dry_grams = dry_grams
  scooped.terms = terms
  scooped.came_with_warning = @was_damp_too_long()
  if terms.low > @terms.low or terms.high < @terms.high { scooped.state.steady_minutes = 0 }
  scooped.rake()
  scooped
}

// Takes a share out of every layer, and leaves the rest as it lay.
pub fn Batch.remove(edit self, dry_grams: Grams) {
  proved require dry_grams < @dry_grams
  claim @dry_grams == old @dry_grams - dry_grams and is_undisturbed(self, old self)

  @make_reading_final()
  @dry_grams -= dry_grams
}

// Stirs more coffee in. The mix has the worse of each clock, however little coffee had it.
pub fn Batch.add(edit self, more: Batch) {
  proved require @dry_grams + more.dry_grams <= max_grams and more.terms == @terms
  claim @dry_grams == old @dry_grams + more.dry_grams
  claim has_no_better_clocks(self, more, elapsed: 0) and is_reading_final(self)
  claim has_water_of(self, more, more.dry_grams, old self)

  // A scoop brings just what the batch that it came from had.
  claim every source: Batch {
    if is_scoop_of(more, source) { is_mix_of(self, source, more.dry_grams, old self) }
  }

  mix = layer.mixed(
    layer.stirred(@state.layers),
    @dry_grams,
    layer.stirred(more.state.layers),
    more.dry_grams,
  )
  @state.last_reading =
    last_reading.mixed(@state.last_reading, @dry_grams, more.state.last_reading, more.dry_grams)
  @dry_grams += more.dry_grams
  @state.steady_minutes = min(@state.steady_minutes, more.state.steady_minutes)
  @state.damp_minutes = max(@state.damp_minutes, more.state.damp_minutes)
  @state.worst_damp_minutes = max(@state.worst_damp_minutes, more.state.worst_damp_minutes)
  if more.was_damp_too_long() { @came_with_warning = true }
  @remix(mix)
}

fn Batch.remix(edit self, mix: Layer) {
  @make_reading_final()
  @state.layers = [mix; layer_count]

  // Rounding can take a mix just outside the range that all its parts were in.
  if not is_on_target(@state.layers, @terms) { @state.steady_minutes = 0 }
}

// The layers have been stirred together, and the clocks are as they were, unless rounding took the
// mix out of range. The last reading is final.
pub spec fn is_raked(later: Batch, earlier: Batch) -> Bool {
  is_evenly(later, layer.stirred(earlier.state.layers))
    and later.state.damp_minutes == earlier.state.damp_minutes
    and later.state.worst_damp_minutes == earlier.state.worst_damp_minutes
    and is_overdue(later) == is_overdue(earlier)
    and later.state.last_reading == earlier.state.last_reading
    and is_reading_final(later)
    and later.state.steady_minutes
      == if all_within(later.state.layers, later.terms) { earlier.state.steady_minutes } else { 0 }
}

// The scoop is the source's coffee, evenly stirred, with its clocks and its last reading, which is
// now final.
pub spec fn is_scoop_of(scoop: Batch, source: Batch) -> Bool {
  opaque

  is_evenly(scoop, layer.stirred(source.state.layers))
    and has_clocks_of(scoop, source, source)
    and scoop.state.last_reading == source.state.last_reading
    and is_reading_final(scoop)
}

// Some grams of the coffee that came have been stirred evenly into the coffee that was there. The
// mix has their clocks, and the mean of their last readings, which is now final.
pub spec fn is_mix_of(mix: Batch, came: Batch, dry_grams: Int, there: Batch) -> Bool {
  opaque

  1 <= dry_grams <= max_grams
    and has_water_of(mix, came, dry_grams, there)
    and has_clocks_of(mix, came, there)
    and mix.state.last_reading == last_reading.mixed(
      there.state.last_reading, there.dry_grams, came.state.last_reading, dry_grams,
    )
    and is_reading_final(mix)
}

// The two differ in nothing but how much coffee there is, and that the last reading is now final.
pub spec fn is_undisturbed(later: Batch, earlier: Batch) -> Bool {
  later.terms == earlier.terms
    and later.state == earlier.state
    and later.tick == earlier.tick
    and later.came_with_warning == earlier.came_with_warning
    and is_reading_final(later)
}

// Every layer is the given mix.
spec fn is_evenly(batch: Batch, mix: Layer) -> Bool {
  every each in batch.state.layers { each == mix }
}

// Every layer has the mean water of the two, by dry matter.
spec fn has_water_of(mix: Batch, came: Batch, dry_grams: Grams, there: Batch) -> Bool {
  opaque

  came_layer = layer.stirred(came.state.layers)
  there_layer = layer.stirred(there.state.layers)
  is_evenly(mix, layer.mixed(there_layer, there.dry_grams, came_layer, dry_grams))
}

// The mix has the worse of each clock and no worse, and a warning only if a part had one or its
// damp time is past its own limit. The hold is lost only to a narrower range, or to rounding.
spec fn has_clocks_of(mix: Batch, came: Batch, there: Batch) -> Bool {
  opaque

  is_hold_kept = includes_range(mix.terms, came.terms)
    and mix.terms.low <= layer.stirred(came.state.layers).moisture() <= mix.terms.high
    and all_within(mix.state.layers, mix.terms)
  mix.state.steady_minutes
      == (if is_hold_kept { min(came.state.steady_minutes, there.state.steady_minutes) } else { 0 })
    and mix.state.damp_minutes == max(came.state.damp_minutes, there.state.damp_minutes)
    and mix.state.worst_damp_minutes
      == max(came.state.worst_damp_minutes, there.state.worst_damp_minutes)
    and is_overdue(mix)
      == (is_overdue(came)
        or is_overdue(there)
        or mix.state.damp_minutes > mix.terms.damp_limit_minutes)
}
