// What coffee remembers of its last reading, and the pace that the next one suggests.

must only panic explicitly

import ./drying { Pace }
import ./layer { Grams, Water, billion }

// The paces at which any of some coffee has spent a minute on a bed.
pub type BedPaces = unspread | only(Pace) | several

pub fn BedPaces.has_other_than(self, pace: Int) -> Bool {
  match self {
    :unspread => false
    :only(own) => own != pace
    :several => true
  }
}

fn joined(a: BedPaces, b: BedPaces) -> BedPaces {
  // No pace is forgotten, and none is made up.
  claim every pace: Int {
    result.has_other_than(pace) == (a.has_other_than(pace) or b.has_other_than(pace))
  }

  if a is :unspread { b } else if b is :unspread or a == b { a } else { :several }
}

// The water that the reading left the coffee with, and its paces since.
pub data LastReading { water: Water, paces: BedPaces = :unspread }

pub fn LastReading.after_bed_time(self, pace: Pace) -> LastReading {
  claim result.water == @water and every other: Int {
    result.paces.has_other_than(other) == (@paces.has_other_than(other) or pace != other)
  }

  LastReading { ..self, paces: joined(@paces, :only(pace)) }
}

// A mix has its parts' mean water by dry matter, and the paces of both, however small a part.
pub fn mixed(a: LastReading, a_grams: Grams, b: LastReading, b_grams: Grams) -> LastReading {
  spec grams = a_grams + b_grams

  claim 0 <= a.water * a_grams + b.water * b_grams - result.water * grams < grams
  claim result.paces == joined(a.paces, b.paces)

  LastReading {
    water: layer.weighted_mean(a.water, a_grams, b.water, b_grams),
    paces: joined(a.paces, b.paces),
  }
}

// Under 10 g for each 100 g of dry matter, a loss is too small to judge a pace by.
const least_loss = billion / 10

// Scales a pace by how much water the coffee was found to have lost, over how much was expected.
pub fn LastReading.suggested_pace(self, expected: Water, found: Water, pace: Pace) -> Pace? {
  spec before = @water - expected
  spec after = @water - found

  claim (result is none)
    == (100 * before < 10 * billion or after <= 0 or @paces.has_other_than(pace))

  // It's the nearest pace to pace * after / before, and the higher of two that are as near.
  claim if result is some(nearest) {
    (nearest == 1 or (2 * nearest - 1) * before <= 2 * pace * after)
      and (nearest == 400 or 2 * pace * after < (2 * nearest + 1) * before)
  }

  expected_loss = @water - expected
  found_loss = @water - found
  if expected_loss < least_loss or found_loss <= 0 or @paces.has_other_than(pace) { return none }
  ((2 * pace * found_loss + expected_loss) / (2 * expected_loss)).clamp(1, 400)
}
