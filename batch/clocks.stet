// What a batch's two clocks mean: the hold says when it's ready, and the damp time when it needs a
// warning. Nothing that's done to the coffee may improve either.

part of batch

pub fn Batch.is_ready(self) -> Bool {
  claim result
    == (all_within(@state.layers, @terms) and @state.steady_minutes >= @terms.hold_minutes)

  @state.steady_minutes >= @terms.hold_minutes and is_on_target(@state.layers, @terms)
}

pub fn Batch.is_damp(self) -> Bool {
  claim result == any_damp(@state.layers, @terms)

  // This runs twice a minute, and each moisture takes a division.
  var wettest: layer.Water = 0
  for each in @state.layers { wettest = max(wettest, each.water()) }
  layer.moisture_at(wettest) > @terms.damp_above
}

pub spec fn is_overdue(batch: Batch) -> Bool {
  batch.came_with_warning or batch.state.damp_minutes > batch.terms.damp_limit_minutes
}

pub fn Batch.was_damp_too_long(self) -> Bool {
  claim result == is_overdue(self)

  @came_with_warning or @state.damp_minutes > @terms.damp_limit_minutes
}

// Whether these terms would shorten a hold that it still owes, or put off a warning that it's
// heading for.
pub fn Batch.is_let_off_by(self, terms: Terms) -> Bool {
  cuts_hold = terms.hold_minutes < @terms.hold_minutes
  allows_more_damp =
    terms.damp_limit_minutes > @terms.damp_limit_minutes or terms.damp_above > @terms.damp_above
  (cuts_hold and not @is_ready()) or (allows_more_damp and @is_damp() and not @was_damp_too_long())
}

// The clocks got no better than the elapsed minutes allow. This is the whole rule, and the next two
// are its halves.
pub spec fn has_no_better_clocks(later: Batch, earlier: Batch, elapsed: Int) -> Bool {
  has_no_better_hold(later, earlier, elapsed) and has_no_better_damp_time(later, earlier)
}

// The hold's count has gained no more than the minutes that passed. For coffee that wasn't ready,
// new terms haven't cut the minutes that it still owes either.
spec fn has_no_better_hold(later: Batch, earlier: Batch, elapsed: Int) -> Bool {
  later.state.steady_minutes <= earlier.state.steady_minutes + elapsed
    and (earlier.is_ready() or minutes_to_hold(later) >= minutes_to_hold(earlier) - elapsed)
}

// No damp time or warning has been lost. Coffee that was damp has its warning, or else would get it
// no later by staying as wet as it was, whatever its terms are now.
spec fn has_no_better_damp_time(later: Batch, earlier: Batch) -> Bool {
  was_damp = any_damp(earlier.state.layers, earlier.terms)
  is_warned_as_soon = any_damp(earlier.state.layers, later.terms)
    and minutes_to_damp_limit(later) <= minutes_to_damp_limit(earlier)
  later.state.damp_minutes >= earlier.state.damp_minutes
    and (is_overdue(later) or not is_overdue(earlier))
    and (is_overdue(later) or not was_damp or is_warned_as_soon)
}

spec fn minutes_to_hold(batch: Batch) -> Int {
  batch.terms.hold_minutes - batch.state.steady_minutes
}

spec fn minutes_to_damp_limit(batch: Batch) -> Int {
  batch.terms.damp_limit_minutes - batch.state.damp_minutes
}
