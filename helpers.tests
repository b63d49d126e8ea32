// What the tests of several modules share. Helpers that build a farm are at the top of beds.tests.

import random
import ./drying { Weather }

pub const mild = Weather { celsius: 20, humidity_percent: 50, wind_kmh: 6 }
pub const fog = Weather { ..mild, humidity_percent: 100 }
pub const noon = Weather { celsius: 27, humidity_percent: 55, sun_watts: 800, wind_kmh: 6 }
pub const night = Weather { celsius: 16, humidity_percent: 90, wind_kmh: 2 }
pub const shower = Weather { celsius: 19, humidity_percent: 98, rain_tenths: 40 }

pub fn pick<T: Copy>(edit rng: random.Rng, choices: [T]) -> T { choices[rng.below(choices.size)] }
