// Looking ahead. A forecast makes the planner's own calls on a copy of the farm, so there's no
// second model to disagree with the first.

part of beds

// One step of a plan: some chores, in the order of these fields, and then a spell of weather.
pub data Stage {
  // Whether workers move each of the lot's ready sections to the store, before it dries too far.
  stores_ready: Bool = false,
  // Whether they rake the lot.
  rakes: Bool = false,
  // Whether its beds are under their tarps for this stage.
  is_covered: Bool = false,
  minutes: Int,
  weather: Weather,
}

// A stretch of time when a lot will be ready, in minutes from now.
pub data Window {
  first_minute: Int,
  // If this is the plan's end, the lot is still ready then. Otherwise it dries too far or gets wet.
  last_minute: Int,
  // What the lot will weigh at the first minute.
  weight_grams: Int,
}

pub data Forecast {
  // When the lot can be promised, earliest first. It's empty if the plan never gets it ready.
  windows: List<Window> = [],
  // The first minute at which it will have a warning, which is 0 if it has one now.
  warning_minute: Int? = none,
}

// Predicts when a lot will be ready if the weather and the work follow a plan. Each minute is
// judged before that minute's chores. Coffee that's in a tank stays there, so to ask what would
// happen if it were spread, do that on a draft.
export fn Farm.forecast(self, lot: Int, plan: [Stage]) -> Forecast fails Problem {
  if not @has_lot(lot) { fail :unknown_lot }

  // Lots don't affect each other, so the others can be left out.
  var future = Farm { beds: @beds, piles: @piles.filter(pile => pile.lot == lot) }
  var forecast = Forecast {}, minute = 0
  forecast.observe(future, lot, minute)
  for stage in plan {
    minutes = Minutes.of(stage.minutes) else fail :bad_minutes
    if not stage.weather.is_possible() { fail :bad_weather }
    do_chores(edit future, lot, stage)
    for _ in 0..minutes {
      future.pass_time(1, stage.weather)
      minute += 1
      forecast.observe(future, lot, minute)
    }
  }

  forecast
}

// Returns a separate copy of the farm, on which to try a layout or a blend before doing it.
export fn Farm.draft(self) -> Farm {
  claim identical(result, self)

  self
}

fn do_chores(edit future: Farm, lot: Int, stage: Stage) fails Problem {
  for pile in future.piles_of(lot) {
    :section(section) = pile.place else continue
    future.set_covered(section.bed, stage.is_covered)
    if stage.stores_ready and pile.is_ready {
      future.move(Portion { lot, from: pile.place, dry_grams: pile.dry_grams }, :store)
    }
  }

  if stage.rakes { future.rake_lot(lot) }
}

fn Forecast.observe(edit self, farm: Farm, lot: Int, minute: Int) fails Problem {
  require minute >= 0

  if @warning_minute is none and farm.has_warning(lot) { @warning_minute = minute }
  if not farm.is_ready(lot) { return }

  if edit @windows.last() is some(window) and window.last_minute == minute - 1 {
    window.last_minute = minute
  } else {
    weight_grams = farm.report(lot).weight_grams
    @windows.push(Window { first_minute: minute, last_minute: minute, weight_grams })
  }
}
