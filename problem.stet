// Why a call was refused.
//
// The exports take plain numbers and refuse bad ones with a Problem. A ranged type would stop the
// call instead, and in C that costs the caller its farm for one bad reading.

pub type Problem =
  | bad_bed
  | bad_terms
  | bad_grams
  | bad_moisture
  | bad_weather
  | bad_minutes
  | bed_exists
  | lot_exists
  | unknown_lot
  | unknown_bed
  | unknown_section
  | not_there
  | not_enough
  | same_place
  | same_lot
  | section_taken
  | no_room
  | not_ready
  | farm_full
  | easier_terms

// Returns a sentence about the problem, which lasts as long as the program.
export fn Problem.message(self) -> Str {
  match self {
    :bad_bed => "one of the bed's sizes is out of range"
    :bad_terms => "one of the lot's terms is out of range"
    :bad_grams => "that's less than a gram of dry matter, or more than a thousand tonnes"
    :bad_moisture => "moisture has to be from 0% to 80%"
    :bad_weather => "one of the weather's readings is out of range"
    :bad_minutes => "a spell of weather has to last from 0 minutes to a year"
    :bed_exists => "there's already a bed with that id"
    :lot_exists => "there's already a lot with that id"
    :unknown_lot => "there's no such lot on the farm"
    :unknown_bed => "there's no such bed"
    :unknown_section => "that bed has no such section"
    :not_there => "the lot has no coffee in that place"
    :not_enough => "the lot has less coffee than that in that place"
    :same_place => "the coffee is already there"
    :same_lot => "a lot can't be blended with itself"
    :section_taken => "another lot is on that section"
    :no_room => "the section doesn't hold that much"
    :not_ready => "the lot isn't ready"
    :farm_full => "the farm would hold more than a thousand tonnes of dry matter"
    :easier_terms => "that lot's terms would cut this coffee's hold short or put off its warning"
  }
}
