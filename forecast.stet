// Looking ahead. A forecast makes the planner's own calls on a copy of the farm, so there's no
// second model to disagree with the first.

part of beds

// One step of a plan: some chores, in the order of these fields, and then a spell of weather.
pub data Stage {
  // Whether workers move each of the lot's ready sections to the store, before it dries too far.
  stores_ready: Bool = false,
  // Whether they rake the lot.
  rakes: Bool = false,
  // Whether its beds are under their tarps for this stage.
  is_covered: Bool = false,
  // From 0 to max_minutes.
  minutes: Int,
  weather: Weather,
  // Whether its roofed beds are uncovered for this stage, so that only open ones follow is_covered.
  spares_roofed: Bool = false,
}

// A stretch of time when a lot will be ready, in minutes from now.
pub data Window {
  first_minute: Int,
  // If this is the plan's end, the lot is still ready then. Otherwise it dries too far or gets wet.
  last_minute: Int,
  // What the lot will weigh at the first minute.
  weight_grams: Int,
}

pub data Forecast {
  // When the lot can be promised, earliest first. It's empty if the plan never gets it ready.
  windows: List<Window> = [],
  // The first minute at which it will have a warning, which is 0 if it has one now.
  warning_minute: Int? = none,
}

// Predicts when a lot will be ready if the weather and the work follow a plan. Each minute is
// judged before that minute's chores. Coffee that's in a tank stays there, so to ask what would
// happen if it were spread, do that on a draft.
export fn Farm.forecast(self, lot: Int, plan: [Stage]) -> Forecast fails Problem {
  // Any plan gets an answer, unless one of its numbers is out of range.
  claim succeeds == (@has_lot(lot) and every stage in plan { is_possible(stage) })

  // Windows are in order, with a gap between them, and none goes past the end of the plan.
  claim if succeeds {
    is_in_order(result.windows, plan.sum(stage => stage.minutes))
  }

  // What it says about this minute is true.
  claim if succeeds { tells_the_present(result, self, lot) }

  if not @has_lot(lot) { fail :unknown_lot }

  // Lots don't affect each other, so the others can be left out.
  var future = Farm { beds: @beds, piles: @piles.filter(pile => pile.lot == lot) }
  var forecast = Forecast {}, minute = 0
  forecast.observe(future, lot, minute)
  for at, stage in plan {
    invariant minute == plan[..at].sum(each => each.minutes)
    invariant is_in_order(forecast.windows, minute) and tells_the_present(forecast, self, lot)

    minutes = Minutes.of(stage.minutes) else fail :bad_minutes
    if not stage.weather.is_possible() { fail :bad_weather }
    do_chores(edit future, lot, stage)
    for done in 0..minutes {
      invariant minute == plan[..at].sum(each => each.minutes) + done
      invariant is_in_order(forecast.windows, minute) and tells_the_present(forecast, self, lot)

      future.pass_time(1, stage.weather)
      minute += 1
      forecast.observe(future, lot, minute)
    }
  }

  forecast
}

spec fn is_possible(stage: Stage) -> Bool {
  0 <= stage.minutes <= max_minutes and stage.weather.is_possible()
}

spec fn is_in_order(windows: [Window], end: Int) -> Bool {
  (every window in windows { 0 <= window.first_minute <= window.last_minute <= end })
    and every at in 1..windows.size { windows[at - 1].last_minute + 1 < windows[at].first_minute }
}

spec fn tells_the_present(forecast: Forecast, farm: Farm, lot: Int) -> Bool {
  (forecast.windows.size > 0 and forecast.windows[0].first_minute == 0) == has_held(farm.piles, lot)
    and (forecast.warning_minute == 0) == farm.has_warning(lot)
    and if forecast.windows.size > 0 and forecast.windows[0].first_minute == 0 {
      forecast.windows[0].weight_grams == weight_of(farm.piles, lot)
    }
}

// Returns a separate copy of the farm, on which to try a layout or a blend before doing it.
export fn Farm.draft(self) -> Farm {
  claim identical(result, self)

  self
}

fn do_chores(edit future: Farm, lot: Int, stage: Stage) fails Problem {
  claim if (old future).has_lot(lot) { succeeds and future.has_lot(lot) }

  // All of the lot's coffee that's on a bed then lies under just what the stage asks for.
  claim if succeeds {
    every pile in future.piles {
      if pile.lot == lot { is_sheltered_for(stage, pile.place, future.beds) }
    }
  }

  piles = future.piles_of(lot)
  for at, pile in piles {
    // Storing one section leaves the coffee on the later ones where it was.
    invariant future.has_lot(lot)
    invariant every later in at..piles.size {
      piles[later].place is not :section(_) or any each in future.piles {
        each.is_at(lot, piles[later].place) and each.batch.dry_grams == piles[later].dry_grams
      }
    }

    // Each of the lot's sections has its shelter, or is still to come.
    invariant every each in future.piles {
      each.lot != lot
        or is_sheltered_for(stage, each.place, future.beds)
        or any later in at..piles.size { piles[later].place == each.place }
    }

    :section(section) = pile.place else continue
    is_spared = stage.spares_roofed and future.bed_of(section).has_roof
    future.set_covered(section.bed, stage.is_covered and not is_spared)
    if stage.stores_ready and pile.is_ready {
      future.move(Portion { lot, from: pile.place, dry_grams: pile.dry_grams }, :store)
    }
  }

  if stage.rakes { future.rake_lot(lot) }
}

spec fn is_sheltered_for(stage: Stage, place: Place, beds: Map<Int, SoundBed>) -> Bool {
  :section(section) = place else return true
  under = beds.get(section.bed) else return false
  if under.has_roof and stage.spares_roofed {
    under.shelter() == :clear_roof
  } else {
    (under.shelter() == :tarp) == stage.is_covered
  }
}

fn Forecast.observe(edit self, farm: Farm, lot: Int, minute: Int) fails Problem {
  require minute >= 0
  claim if is_in_order(old @windows, minute - 1) { is_in_order(@windows, minute) }

  if @warning_minute is none and farm.has_warning(lot) { @warning_minute = minute }
  if not farm.is_ready(lot) { return }

  if edit @windows.last() is some(window) and window.last_minute == minute - 1 {
    window.last_minute = minute
  } else {
    weight_grams = farm.report(lot).weight_grams
    @windows.push(Window { first_minute: minute, last_minute: minute, weight_grams })
  }
}
