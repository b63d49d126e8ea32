test water_at {
  0    => 0
  2000 => 250_000_000
  5000 => 1_000_000_000
  8000 => 4_000_000_000
}

test "every meter reading comes back as it was given" {
  for moisture in 0..=max_moisture { expect Layer.at(moisture).moisture() == moisture }
}

test "the core counts for three times as much as the surface" {
  expect Layer { core: 400, surface: 0 }.water() == 300
  expect Layer { core: 0, surface: 400 }.water() == 100
}

test "stirring keeps the water, to a part in a billion" (layers: Layers) {
  even = stirred(layers)
  expect 0 <= layers.sum(layer => layer.core) - even.core * layer_count < layer_count
  expect 0 <= layers.sum(layer => layer.surface) - even.surface * layer_count < layer_count
}

test "a mix leans toward the larger amount" {
  wet = Layer { core: 1000, surface: 800 }
  dry = Layer { core: 200, surface: 0 }
  expect mixed(wet, 1, dry, 3) == Layer { core: 400, surface: 200 }
}

test "the heaviest and wettest coffee can be mixed" {
  soaked = Layer.at(max_moisture)
  expect mixed(soaked, max_grams, soaked, max_grams) == soaked
}

test "rescaling gives any layers the reading's water, to a part in a billion" (
  layers: Layers,
  moisture: Moisture,
) {
  expect 0 <= water_at(moisture) - stirred(rescaled(layers, moisture)).water() <= 1
}

test "rescaling is exact even for layers with a mere trace of water" {
  var layers = [Layer { core: 0, surface: 0 }; layer_count]
  layers[4] = Layer { core: 1, surface: 1 }
  expect rescaled(layers, 2000).map(each => each.water()) == [0, 0, 0, 0, 1_250_000_000]
}

test "a surface may be scaled to 80%, but past that the layers take the reading evenly" {
  layers = [Layer { core: 0, surface: 1000 }; layer_count]
  expect rescaled(layers, 5000) == [Layer { core: 0, surface: 4 * billion }; layer_count]
  expect rescaled(layers, 5001) == [Layer.at(5001); layer_count]
}
