// What a batch's two clocks mean: the hold says when it's ready, and the damp time when it needs a
// warning. Nothing that's done to the coffee may improve either.

part of batch

pub fn Batch.is_ready(self) -> Bool {
  claim result
    == (all_within(@state.layers, @terms) and @state.steady_minutes >= @terms.hold_minutes)

  @state.steady_minutes >= @terms.hold_minutes and is_on_target(@state.layers, @terms)
}

pub fn Batch.is_damp(self) -> Bool {
  claim result == any_damp(@state.layers, @terms)

  // This runs twice a minute, and each moisture takes a division.
  var wettest: layer.Water = 0
  for each in @state.layers { wettest = max(wettest, each.water()) }
  layer.moisture_at(wettest) > @terms.damp_above
}

pub spec fn is_overdue(batch: Batch) -> Bool {
  batch.came_with_warning or batch.state.damp_minutes > batch.terms.damp_limit_minutes
}

pub fn Batch.was_damp_too_long(self) -> Bool {
  claim result == is_overdue(self)

  @came_with_warning or @state.damp_minutes > @terms.damp_limit_minutes
}

// Whether these terms would shorten a hold that it still owes, or put off a warning that it's
// heading for.
pub fn Batch.is_let_off_by(self, terms: Terms) -> Bool {
  cuts_hold = terms.hold_minutes < @terms.hold_minutes
  allows_more_damp =
    terms.damp_limit_minutes > @terms.damp_limit_minutes or terms.damp_above > @terms.damp_above
  (cuts_hold and not @is_ready()) or (allows_more_damp and @is_damp() and not @was_damp_too_long())
}

// The later batch has lost no damp time or warning.
pub spec fn keeps_damp_time(later: Batch, earlier: Batch) -> Bool {
  later.state.damp_minutes >= earlier.state.damp_minutes
    and (is_overdue(later) or not is_overdue(earlier))
}

// The later batch has gained no time toward its hold, and lost no damp time or warning. Nor have
// new terms done that for it.
pub spec fn is_no_better(later: Batch, earlier: Batch) -> Bool {
  later.state.steady_minutes <= earlier.state.steady_minutes
    and later.state.damp_minutes >= earlier.state.damp_minutes
    and (is_overdue(later) or not is_overdue(earlier))
    and owes_as_long(later, earlier)
    and is_warned_as_soon(later, earlier)
}

// Coffee that wasn't ready has at least as many minutes still to hold.
spec fn owes_as_long(later: Batch, earlier: Batch) -> Bool {
  earlier.is_ready()
    or later.terms.hold_minutes - later.state.steady_minutes
      >= earlier.terms.hold_minutes - earlier.state.steady_minutes
}

// Coffee that was damp has its warning, or else would get it no later by staying as wet as it was.
spec fn is_warned_as_soon(later: Batch, earlier: Batch) -> Bool {
  if is_overdue(later) or not any_damp(earlier.state.layers, earlier.terms) { return true }
  any_damp(earlier.state.layers, later.terms)
    and later.terms.damp_limit_minutes - later.state.damp_minutes
      <= earlier.terms.damp_limit_minutes - earlier.state.damp_minutes
}
