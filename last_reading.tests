// These are in grams of water for each 100 g of dry matter.
const gram = billion / 100
const last = LastReading { water: 100 * gram }

test "a suggestion is rounded to the nearest pace, with halves up" {
  expect last.suggested_pace(80 * gram, 90 * gram, 75) == 38
  expect last.suggested_pace(80 * gram, 90 * gram + 1, 75) == 37
}

test "a suggestion is kept from 1 to 400" {
  expect last.suggested_pace(80 * gram, 100 * gram - 1, 100) == 1
  expect last.suggested_pace(80 * gram, 0, 100) == 400
}

test "a suggestion needs 10 g to have been expected, and some loss to be found" {
  expect last.suggested_pace(90 * gram, 95 * gram, 100) == 50
  expect last.suggested_pace(each(90 * gram + 1, 100 * gram, 120 * gram), 95 * gram, 100) is none
  expect last.suggested_pace(80 * gram, each(100 * gram, 120 * gram), 100) is none
}
