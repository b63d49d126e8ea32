// The water in one layer of beans, and what mixing layers does to it.
//
// Everything is in whole numbers, so that a forecast and the real days that follow it agree to the
// last digit on any machine.

must only panic explicitly

// The most dry matter on a farm. A thousand tonnes keeps the sums of its water within 64 bits.
export const max_grams = 1_000_000_000

// Fresh cherries are about 65% water, so a meter that says more than this is wrong.
export const max_moisture = 8000

// Water is counted per this much dry matter.
pub const billion = 1_000_000_000

pub type Grams = Int where 1 <= it <= max_grams

// Water's share of the whole weight, in hundredths of a percent, as a moisture meter gives it.
pub type Moisture = Int where 0 <= it <= max_moisture

// Parts of water to a billion parts of dry matter. Since it's a ratio, dividing coffee leaves it
// unchanged.
pub type Water = Int where 0 <= it <= 4 * billion

// A bean's core is three quarters of its dry matter, and its surface is the rest.
pub data Layer { core: Water, surface: Water }

export const layer_count = 5

// Layers of equal dry matter, from the top down.
pub type Layers = [Layer; layer_count]

pub fn water_at(moisture: Moisture) -> Water { moisture * billion / (10_000 - moisture) }

// Rounds to the nearest hundredth of a percent.
pub fn moisture_at(water: Water) -> Moisture {
  // It's within half a step of the water's true share of the whole weight.
  claim 2 * (result * (billion + water) - 10_000 * water).abs() <= billion + water

  whole = billion + water
  (10_000 * water + whole / 2) / whole
}

// Returns a layer whose beans are as moist at the surface as in the core.
pub fn Layer.at(moisture: Moisture) -> Layer {
  claim result.moisture() == moisture

  water = water_at(moisture)
  Layer { core: water, surface: water }
}

pub fn Layer.water(self) -> Water { (3 * @core + @surface) / 4 }

pub fn Layer.moisture(self) -> Moisture { moisture_at(@water()) }

// Readiness and warnings rest on a layer's moisture, so it has to be true to all of its water.
pub proof fn moisture_matches_water(layer: Layer) {
  spec whole = billion + layer.water()

  claim 2 * (layer.moisture() * whole - 10_000 * layer.water()).abs() <= whole
}

pub spec fn has_same_water(later: Layers, earlier: Layers) -> Bool {
  every depth in 0..layer_count { later[depth].water() == earlier[depth].water() }
}

pub spec fn has_lost_no_water(later: Layers, earlier: Layers) -> Bool {
  every depth in 0..layer_count { later[depth].water() >= earlier[depth].water() }
}

// Returns what each layer becomes when they're all stirred together.
pub fn stirred(layers: Layers) -> Layer {
  // It keeps the water in the cores and on the surfaces, apart from rounding down.
  claim 0 <= layers.sum(each => each.core) - layer_count * result.core < layer_count
  claim 0 <= layers.sum(each => each.surface) - layer_count * result.surface < layer_count

  var core = 0, surface = 0
  for layer in layers {
    core += layer.core
    surface += layer.surface
  }

  Layer { core: core / layer_count, surface: surface / layer_count }
}

// Returns the even mix of two amounts of coffee, which are given in grams of dry matter.
pub fn mixed(a: Layer, a_grams: Grams, b: Layer, b_grams: Grams) -> Layer {
  // It keeps the water too, apart from rounding down.
  spec grams = a_grams + b_grams

  claim 0 <= a.core * a_grams + b.core * b_grams - result.core * grams < grams
  claim 0 <= a.surface * a_grams + b.surface * b_grams - result.surface * grams < grams

  Layer {
    core: weighted_mean(a.core, a_grams, b.core, b_grams),
    surface: weighted_mean(a.surface, a_grams, b.surface, b_grams),
  }
}

pub fn weighted_mean(a: Water, a_grams: Grams, b: Water, b_grams: Grams) -> Water {
  claim min(a, b) <= result <= max(a, b)

  (a * a_grams + b * b_grams) / (a_grams + b_grams)
}

// Multiplies the water in every core and surface by one factor, so that the layers together have
// this moisture. If they have no water, or any would pass 80%, they all take it evenly.
pub fn rescaled(layers: Layers, moisture: Moisture) -> Layers {
  claim is_rescaled(result, layers, moisture)

  // These are totals, since rounding a mean would spoil the factor for coffee that's bone dry.
  had = layers.sum(each => 3 * each.core + each.surface)
  wanted = 4 * layer_count * water_at(moisture)
  even = [Layer.at(moisture); layer_count]
  if had == 0 { return even }

  var later = copy layers
  for depth in 0..layer_count {
    invariant every done in 0..depth { is_scaled(later[done], layers[done], wanted, had) }

    core = scaled(layers[depth].core, wanted, had) else return even
    surface = scaled(layers[depth].surface, wanted, had) else return even
    later[depth] = Layer { core, surface }
  }

  later
}

// This rounds up, because a pile's water is then rounded down. It's none past 80%.
fn scaled(water: Water, wanted: Size, had: Size) -> Water? {
  require had > 0
  claim (result is none) == (water * wanted > 4 * billion * had)
  claim if result is some(later) { 0 <= later * had - water * wanted < had }

  product = (i128(water) * wanted + had - 1) / had
  if product > 4 * billion { none } else { Int(product) }
}

// Every core and surface has been scaled by one factor, or else they're even because none would do.
pub spec fn is_rescaled(later: Layers, earlier: Layers, moisture: Moisture) -> Bool {
  had = earlier.sum(each => 3 * each.core + each.surface)
  wanted = 4 * layer_count * water_at(moisture)
  would_overflow = any each in earlier {
    max(each.core, each.surface) * wanted > water_at(8000) * had
  }

  every depth in 0..layer_count {
    if had == 0 or would_overflow {
      later[depth] == Layer.at(moisture)
    } else {
      is_scaled(later[depth], earlier[depth], wanted, had)
    }
  }
}

// Its core and surface have been multiplied by wanted / had, and rounded up.
spec fn is_scaled(later: Layer, earlier: Layer, wanted: Int, had: Int) -> Bool {
  0 <= later.core * had - earlier.core * wanted < had
    and 0 <= later.surface * had - earlier.surface * wanted < had
}

// No rounding keeps rescaled layers from having just the moisture that was read.
pub proof fn rescaling_is_exact(later: Layers, earlier: Layers, moisture: Moisture) {
  require is_rescaled(later, earlier, moisture)
  claim stirred(later).moisture() == moisture

  had = earlier.sum(each => 3 * each.core + each.surface)
  has = later.sum(each => 3 * each.core + each.surface)
  wanted = 4 * layer_count * water_at(moisture)
  if every depth in 0..layer_count { is_scaled(later[depth], earlier[depth], wanted, had) } {
    prove 0 <= has * had - had * wanted < 20 * had
    prove 0 <= has - wanted < 20
  } else {
    prove has == wanted
  }
}
