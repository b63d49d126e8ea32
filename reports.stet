// What the planner can ask about the farm as it is now.

part of beds

// A whole lot, wherever its coffee is.
pub data LotReport {
  dry_grams: Int,
  // What a scale would show.
  weight_grams: Int,
  // The moisture of the whole lot, mixed together.
  moisture: Int,
  // Whether every layer in every place has stayed in the target range for the set time.
  is_ready: Bool,
  // Whether any of it has been damp too long.
  has_warning: Bool,
}

// Returns a lot's weight and moisture, and whether it's ready or has a warning.
export fn Farm.report(self, lot: Int) -> LotReport fails Problem {
  claim fails == not @has_lot(lot)
  claim if succeeds {
    result.dry_grams == dry_matter(@piles, lot)
      and result.is_ready == has_held(@piles, lot)
      and result.has_warning == any pile in @piles { pile.lot == lot and is_overdue(pile.batch) }
  }

  claim if succeeds { result.weight_grams == weight_of(@piles, lot) }
  claim if succeeds {
    result.moisture == layer.moisture_at(water_of(@piles, lot) / dry_matter(@piles, lot))
  }

  if not @has_lot(lot) { fail :unknown_lot }

  var dry_grams = 0, weight_grams = 0, water = 0
  for at, pile in @piles {
    invariant dry_grams == dry_matter(@piles[..at], lot)
    invariant weight_grams == weight_of(@piles[..at], lot) and water == water_of(@piles[..at], lot)
    invariant dry_grams <= all_dry_matter(@piles[..at])
    invariant 0 <= weight_grams <= 5 * dry_grams and 0 <= water <= 4 * layer.billion * dry_grams

    if pile.lot != lot { continue }
    dry_grams += pile.batch.dry_grams
    weight_grams += pile.batch.weight_grams()
    water += pile.batch.dry_grams * pile.batch.water()
  }

  LotReport {
    dry_grams,
    weight_grams,
    moisture: layer.moisture_at(water / dry_grams),
    is_ready: @is_ready(lot),
    has_warning: @has_warning(lot),
  }
}

spec fn weight_of(piles: [Pile], lot: Int) -> Int {
  piles.sum(pile => if pile.lot == lot { pile.batch.weight_grams() } else { 0 })
}

// A lot's water, in billionths of a gram.
spec fn water_of(piles: [Pile], lot: Int) -> Int {
  piles.sum(pile => if pile.lot == lot { pile.batch.dry_grams * pile.batch.water() } else { 0 })
}

fn Farm.is_ready(self, lot: Int) -> Bool {
  @piles.all(pile => pile.lot != lot or pile.batch.is_ready())
}

fn Farm.has_warning(self, lot: Int) -> Bool {
  @piles.any(pile => pile.lot == lot and pile.batch.was_damp_too_long())
}

// Every layer of the lot is in its range, and has been for the set time.
spec fn has_held(piles: [Pile], lot: Int) -> Bool {
  every pile in piles {
    if pile.lot == lot {
      batch.all_within(pile.batch.state.layers, pile.batch.terms)
        and pile.batch.state.steady_minutes >= pile.batch.terms.hold_minutes
    }
  }
}

// Coffee that has been damp for longer than its lot's terms allow.
pub data Warning {
  lot: Int,
  place: Place,
  damp_minutes: Int,
  // False if it has dried since. It may still have molded or fermented, so the warning stays.
  is_still_damp: Bool,
}

// Lists a warning for each place where a lot's coffee has been damp too long.
export fn Farm.warnings(self) -> List<Warning> {
  claim result.size == @piles.count(pile => is_overdue(pile.batch))
  claim every pile in @piles {
    if is_overdue(pile.batch) {
      any each in result { each.lot == pile.lot and each.place == pile.place }
    }
  }

  // Each warning is about such a pile, and is still damp if any of that pile's layers is.
  claim every each in result {
    any pile in @piles {
      pile.is_at(each.lot, each.place)
        and is_overdue(pile.batch)
        and each.damp_minutes == pile.batch.state.damp_minutes
        and each.is_still_damp == batch.any_damp(pile.batch.state.layers, pile.batch.terms)
    }
  }

  @piles.filter(pile => pile.batch.was_damp_too_long()).map(warn_about)
}

fn warn_about(pile: Pile) -> Warning {
  Warning {
    lot: pile.lot,
    place: pile.place,
    damp_minutes: pile.batch.state.damp_minutes,
    is_still_damp: pile.batch.is_damp(),
  }
}

// The coffee that a lot has in one place.
pub data PileReport {
  place: Place,
  dry_grams: Int,
  // What a scale would show.
  weight_grams: Int,
  // Each layer's moisture, from the top down.
  layers: [Int; layer.layer_count],
  // How long every layer has been in the target range, without a break.
  steady_minutes: Int,
  // How long it has been damp, in all.
  damp_minutes: Int,
  is_ready: Bool,
}

// Lists the places where a lot has coffee, in the order that it came to them.
export fn Farm.piles_of(self, lot: Int) -> List<PileReport> fails Problem {
  spec own = @piles.filter(pile => pile.lot == lot)

  claim succeeds == @has_lot(lot)
  claim if succeeds {
    result.size == own.size and every at, pile in own { describes(result[at], pile) }
  }

  // No place is listed twice.
  claim if succeeds {
    every i in 0..result.size {
      every j in 0..i { result[i].place != result[j].place }
    }
  }

  if not @has_lot(lot) { fail :unknown_lot }
  @piles.filter(pile => pile.lot == lot).map(describe)
}

spec fn describes(report: PileReport, pile: Pile) -> Bool {
  report.place == pile.place
    and report.dry_grams == pile.batch.dry_grams
    and report.weight_grams == pile.batch.weight_grams()
    and report.steady_minutes == pile.batch.state.steady_minutes
    and report.damp_minutes == pile.batch.state.damp_minutes
    and report.is_ready == pile.batch.is_ready()
    and every depth, each in pile.batch.state.layers { report.layers[depth] == each.moisture() }
}

fn describe(pile: Pile) -> PileReport {
  claim describes(result, pile)

  batch = pile.batch
  var layers = [0; layer.layer_count]
  for depth, each in batch.state.layers { layers[depth] = each.moisture() }

  PileReport {
    place: pile.place,
    dry_grams: batch.dry_grams,
    weight_grams: batch.weight_grams(),
    layers,
    steady_minutes: batch.state.steady_minutes,
    damp_minutes: batch.state.damp_minutes,
    is_ready: batch.is_ready(),
  }
}

// A section that could take more coffee.
pub data Space {
  section: Section,
  // The only lot that may use the room, or none if the section is empty.
  lot: Int?,
  // How much more dry matter it holds.
  room_dry_grams: Int,
}

// Lists each section that isn't full, bed by bed in the order that they were added.
export fn Farm.free_space(self) -> List<Space> {
  claim every space in result { is_true_space(self, space) }
  claim every id, each in @beds {
    every number in 0..each.sections {
      is_listed_or_full(self, result, Section { bed: id, number })
    }
  }

  var spaces = List<Space>()
  for id, each in @beds {
    for number in 0..each.sections {
      section = Section { bed: id, number }
      lying = @pile_on(section)
      room_dry_grams = bed.capacity(each) - (lying?.batch.dry_grams else 0)
      if room_dry_grams > 0 {
        spaces.push(Space { section, lot: lying?.lot, room_dry_grams })
      }
    }
  }

  spaces
}

// A move of just that much would be accepted, from that lot alone or from any if it names none.
spec fn is_true_space(farm: Farm, space: Space) -> Bool {
  space.room_dry_grams > 0 and every lot: Int {
    has_room(farm, :section(space.section), lot, space.room_dry_grams)
        == (space.lot is none or space.lot == lot)
      and not has_room(farm, :section(space.section), lot, space.room_dry_grams + 1)
  }
}

spec fn is_listed_or_full(farm: Farm, spaces: [Space], section: Section) -> Bool {
  (any space in spaces { space.section == section })
    or every lot: Int { not has_room(farm, :section(section), lot, 1) }
}
