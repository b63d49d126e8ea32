// Moves water from bean cores to surfaces to the air, a minute at a time.

must only panic explicitly

import ./layer { Layer, Layers, Water, billion, layer_count }

// The weather in the open, beside the beds.
pub data Weather {
  // The air's temperature, from -20 to 60.
  celsius: Int,
  // Relative humidity, from 0 to 100.
  humidity_percent: Int,
  // Sunshine on level ground per square meter, from 0 to 1,500. A clear noon is about 1,000.
  sun_watts: Int = 0,
  // From 0 to 300.
  wind_kmh: Int = 0,
  // Tenths of a millimeter per hour, from 0 to 5,000.
  rain_tenths: Int = 0,
}

// A broken instrument gives readings outside these ranges.
pub fn Weather.is_possible(self) -> Bool {
  -20 <= @celsius <= 60
    and 0 <= @humidity_percent <= 100
    and 0 <= @sun_watts <= 1500
    and 0 <= @wind_kmh <= 300
    and 0 <= @rain_tenths <= 5000
}

pub type PossibleWeather = Weather where it.is_possible()

type Percent = Int where 0 <= it <= 100

// What's over the coffee, and how much of each kind of weather gets past it.
pub table Shelter | sun: Percent | air: Percent | rain: Percent {
  open_sky        | 100          | 100          | 100
  clear_roof      | 70           | 70           | 0
  tarp            | 0            | 10           | 0
}

// How fast a lot's beans give up water, as a percentage of washed parchment's rate.
pub type Pace = Int where 1 <= it <= 400

// How thickly coffee is spread, in grams of dry matter per square meter.
pub type Load = Int where 1 <= it <= 10_000 * layer.max_grams

const million = 1_000_000

// The share of a difference in water that moves in one minute at pace 100, in millionths. Past a
// sixteenth, the exchange between core and surface would overshoot at the highest pace.
type Rate = Int where 0 <= it <= million / 16

// A slow pace rounds each minute's flow differently, so that this many minutes in a row add up
// exactly. It's 100 because a pace is a percentage. See `paced`.
pub const ticks_per_cycle = 100

// Which minute of that cycle some coffee has reached.
pub type Tick = Int where 0 <= it < ticks_per_cycle

// How far the air is from saturation, in tenths of a percent of humidity. Air at 60% or less dries
// coffee at the full rate, and damper air in proportion to its thirst.
const full_thirst = 400

type Thirst = Int where 0 <= it <= full_thirst

// What one spell of weather does to one layer in each minute.
pub type Pull {
  pace: Pace,
  core_rate: Rate,
  air_rate: Rate = 0,
  // The water that the surface would end up with in this air.
  equilibrium: Water = 0,
  thirst: Thirst = 0,
  // The rain that the surface catches.
  rain: Size = 0,
}

pub type Pulls = [Pull; layer_count]

pub spec fn is_airtight(pulls: Pulls) -> Bool {
  every pull in pulls { pull.air_rate == 0 and pull.rain == 0 }
}

pub spec fn takes_no_water(pulls: Pulls) -> Bool {
  every pull in pulls { pull.thirst == 0 }
}

// In a tank or a sack, water only evens out within each bean.
pub fn shut_in(weather: PossibleWeather, pace: Pace) -> Pulls {
  claim is_airtight(result) and takes_no_water(result)

  [Pull { pace, core_rate: core_rate(weather.celsius) }; layer_count]
}

// Of the rain that reaches a layer, this fraction clings to it, and the rest drips through.
const rain_caught_one_in = 4

// On a bed, each layer gets the sun, air and rain that the layers above it let through.
pub fn on_bed(weather: PossibleWeather, shelter: Shelter, load: Load, pace: Pace) -> Pulls {
  claim if weather.humidity_percent == 100 and (weather.sun_watts == 0 or shelter == :tarp) {
    takes_no_water(result)
  }

  sun = weather.sun_watts * shelter.sun / 100
  top_air_rate = (1200 + 150 * weather.wind_kmh + 8 * sun) * shelter.air / 100

  // A tenth of a millimeter is 100 g on a square meter, and it falls on a layer's surface quarter.
  grams_per_hour = weather.rain_tenths * shelter.rain
  var dripping: Size = grams_per_hour * billion * 4 * layer_count / 60 / load

  var pulls = shut_in(weather, pace)
  for depth in 0..layer_count {
    reach = exposure(load * (2 * depth + 1) / (2 * layer_count))
    warming_tenths = sun * reach * 15 / (100 * million)  // A clear noon warms bare beans by 15 °C.
    humidity = warmed_humidity(weather.humidity_percent, warming_tenths)
    rain = dripping / rain_caught_one_in
    dripping -= rain
    pulls[depth] = Pull {
      pace,
      core_rate: core_rate(weather.celsius + warming_tenths / 10),
      air_rate: top_air_rate * reach / million,
      equilibrium: equilibrium(humidity),
      thirst: min(1000 - humidity, full_thirst),
      rain,
    }
  }

  pulls
}

// About 4 cm of coffee, under which a quarter of the sun's heat and the moving air is left.
const shading_load = 14_000

// Returns how much of the sun and air reaches beans that have this load above them, in millionths.
fn exposure(load_above: Size) -> Int {
  claim 0 <= result <= million

  share = million * shading_load / (shading_load + load_above)
  share * share / million
}

// Water leaves the core about twice as fast at 35 °C as at 20.
fn core_rate(celsius: Int) -> Rate {
  require -20 <= celsius <= 85

  1000 * (celsius + 20) * (celsius + 20) / (40 * 40)
}

type Permille = Int where 0 <= it <= 1000

// Returns the relative humidity among beans that are warmer than the air. Saturated air holds
// twice the vapor for each 12 °C.
fn warmed_humidity(percent: Percent, warming_tenths: Int) -> Permille {
  require 0 <= warming_tenths <= 250

  10 * percent * million / (million + 6000 * warming_tenths + 18 * warming_tenths * warming_tenths)
}

// The grams of water that 1,000 g of dry parchment settles at, at each 10% of humidity from 0.
const isotherm: [u16; 11] = [0, 40, 58, 72, 86, 101, 119, 143, 180, 240, 340]

fn equilibrium(humidity: Permille) -> Water {
  step = min(humidity / 100, 9)
  past = humidity - 100 * step
  (Int(isotherm[step]) * (100 - past) + Int(isotherm[step + 1]) * past) * (billion / 100_000)
}

// A surface with this much water keeps only the rain that makes up for what the air takes.
const soaked = 1_200_000_000

pub fn dried_for_a_minute(layers: Layers, pulls: Pulls, tick: Tick) -> Layers {
  claim if is_airtight(pulls) { layer.has_same_water(result, layers) }
  claim if takes_no_water(pulls) { layer.has_lost_no_water(result, layers) }

  var later = copy layers
  for depth in 0..layer_count {
    later[depth] = a_minute_later(layers[depth], pulls[depth], tick)
  }

  later
}

fn a_minute_later(before: Layer, pull: Pull, tick: Tick) -> Layer {
  // With no air and no rain, a layer keeps exactly the water that it has.
  claim if pull.air_rate == 0 and pull.rain == 0 { result.water() == before.water() }
  claim if pull.thirst == 0 { result.water() >= before.water() }

  // What leaves the core goes into a third as much dry matter.
  outflow = paced((before.core - before.surface) * pull.core_rate, pull.pace, tick)
  fed = before.surface + 3 * outflow
  aired = fed - paced(lost_to_air(fed, pull), pull.pace, tick)
  room = max(max(soaked, fed) - aired, 0)
  Layer { core: before.core - outflow, surface: aired + min(pull.rain, room) }
}

// This is in millionths, at pace 100, and is negative if the surface takes up water. Damp air is
// slow to take it, but not to give it.
fn lost_to_air(surface: Water, pull: Pull) -> Int {
  excess = surface - pull.equilibrium
  share = if excess > 0 { pull.thirst } else { full_thirst }
  excess * (pull.air_rate * share) / full_thirst
}

// However wet a layer is, it loses water only once all the rain that it caught has been used up.
pub proof fn rain_makes_up_for_the_air(before: Layer, pull: Pull, tick: Tick) {
  spec later = a_minute_later(before, pull, tick)
  spec rainless = a_minute_later(before, Pull { ..pull, rain: 0 }, tick)

  claim later.water() >= before.water()
    or (later.core == rainless.core and later.surface == rainless.surface + pull.rain)
}

// Scales the water that would move in a minute at pace 100, which is given in millionths.
fn paced(millionths: Int, pace: Pace, tick: Tick) -> Int {
  require millionths.abs() <= billion * million
  claim min(4 * millionths, 0) <= million * result <= max(4 * millionths, 0)

  usual = millionths / million
  if pace == 100 { return usual }

  // Above 100, scaling a rounded amount would let a drier layer overtake a wetter one.
  if pace > 100 { return millionths * pace / (100 * million) }

  // Slow coffee may move less than one part in a billion, so rounding the same way each minute
  // could stop it from drying. Each offset comes once in a hundred minutes, so those add up
  // exactly, and steps of 61 spread out the ones that round up.
  offset = 61 * tick % ticks_per_cycle
  (usual * pace + offset).floor_div(100)
}
