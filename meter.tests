import ./helpers { mild }

// Lot 1 came as 90 kg at 53%, and half of it has lain on each of two sections for 720 minutes.
fn halved_lot() -> Farm {
  var farm = tank_lot(90_000, 5300)
  farm.fill_sections([21_150, 21_150])
  farm.pass_time(720, mild)
  farm
}

// ---- Setting a pace ----

test "a lot that's given a pace dries as one that came with it" {
  var farm = spread_lot(0), slow = spread_lot(0, terms: Terms { ..usual_terms, pace_percent: 70 })
  farm.set_pace(1, 70)
  plan = List.filled(30, Stage { rakes: true, minutes: 1440, weather: mild })
  forecast = farm.forecast(1, plan)
  expect forecast.windows.size == 1 and forecast == slow.forecast(1, plan)

  farm.pass_time(720, mild)
  slow.pass_time(720, mild)
  expect farm == slow
  expect farm.report(1).weight_grams == 42_348 and farm.report(1).moisture == 5006
}

test "a new pace changes no report, and then reaches each of the lot's sections" {
  before = halved_lot()
  var farm = before.draft(), unchanged = before.draft()
  farm.set_pace(1, 75)
  expect farm.report(1) == before.report(1) and farm.piles_of(1) == before.piles_of(1)

  farm.pass_time(60, mild)
  unchanged.pass_time(60, mild)
  place = on(1, each(0, 1))
  expect farm.pile_at(1, place).weight_grams > unchanged.pile_at(1, place).weight_grams
}

test "a lot that was split off earlier keeps its own pace" {
  var farm = tank_lot(90_000, 5300)
  farm.split(part_of(1, :tank, 21_150), 2, on(1, 0))
  farm.set_pace(1, 70)
  farm.split(part_of(1, :tank, 21_150), 3, on(1, 1))
  farm.pass_time(720, mild)
  expect farm.report(2).weight_grams == 41_394 and farm.report(3).weight_grams == 42_348
}

test "a bad pace is refused, and then an unknown lot" {
  var farm = spread_lot(720)
  expect farm.set_pace(each(1, 9), each(Int.min_value(), 0, 401)) fails :bad_terms
  expect farm.set_pace(9, 70) fails :unknown_lot
  expect farm == spread_lot(720)
  expect farm.set_pace(1, each(1, 400)) succeeds
}

// ---- What a reading does to the water ----

test "a reading scales each layer's water, and the weight follows" {
  var farm = spread_lot(720)
  expect farm.pile_at(1, on(1, 0)).layers == [4712, 4824, 4908, 4973, 5024]
  expect farm.measure(1, on(1, 0), 5000).expected == 4891
  report = farm.report(1)
  expect report.weight_grams == 42_300 and report.moisture == 5000 and report.dry_grams == 21_150
  for depth, moisture in [4821, 4933, 5017, 5082, 5133] {
    expect (farm.pile_at(1, on(1, 0)).layers[depth] - moisture).abs() <= 1
  }
}

test "a pile weighs what its reading says" {
  (reading, weight_grams) = each((4700, 39_906), (4891, 41_394), (8000, 105_750), (0, 21_150))
  var farm = spread_lot(720)
  _ = farm.measure(1, on(1, 0), reading)
  expect farm.report(1).weight_grams == weight_grams and farm.report(1).moisture == reading
}

test "a reading that was expected leaves the water exactly as it is" {
  var farm = spread_lot(720)
  _ = farm.measure(1, on(1, 0), 4891)
  expect farm.piles[0].batch.state.layers == spread_lot(720).piles[0].batch.state.layers
}

test "coffee takes a reading evenly if some would pass 80%, or it had no water" {
  var farm = spread_lot(720)
  _ = farm.measure(1, on(1, 0), 8000)
  expect farm.pile_at(1, on(1, 0)).layers == [8000; 5]

  farm = spread_lot(720)
  _ = farm.measure(1, on(1, 0), 0)
  farm.rake_lot(1)
  _ = farm.measure(1, on(1, 0), 1100)
  expect farm.pile_at(1, on(1, 0)).layers == [1100; 5] and farm.report(1).weight_grams == 23_764
}

test "a reading changes no other pile, of its lot or in its place" {
  var farm = halved_lot()
  _ = farm.measure(1, on(1, 0), 5000)
  expect farm.pile_at(1, on(1, 1)).weight_grams == 41_394

  for lot in [2, 3] { _ = farm.receive(lot, 1000, 5000, usual_terms) }
  _ = farm.measure(3, :tank, 2000)
  expect farm.report(2).weight_grams == 1000 and farm.report(3).weight_grams == 625
}

test "a reading is refused for the first thing that's wrong with it" {
  var farm = spread_lot(720)
  bad = each(Int.min_value(), -1, 8001)
  expect farm.measure(each(1, 9), on(each(1, 7), 0), bad) fails :bad_moisture
  expect farm.measure(9, on(7, 3), 5000) fails :unknown_lot
  expect farm.measure(1, on(7, 3), 5000) fails :unknown_bed
  expect farm.measure(1, on(1, 3), 5000) fails :unknown_section
  expect farm.measure(1, :store, 5000) fails :not_there
  expect farm == spread_lot(720)
}

// ---- Readings and the hold ----

test "a reading within half a point keeps the hold" {
  (reading, weight_grams) = each((1150, 100_565), (1050, 99_441))
  var farm = rested_lot(1100, 480)
  _ = farm.measure(1, :tank, reading)
  expect farm.report(1).is_ready and farm.report(1).weight_grams == weight_grams
}

test "a reading that's more than half a point off starts the hold again" {
  (reading, weight_grams) = each((1151, 100_576), (1049, 99_430))
  var farm = rested_lot(1100, 480)
  _ = farm.measure(1, :tank, reading)
  expect farm.report(1).weight_grams == weight_grams
  expect farm.deliver(1) fails :not_ready
  expect farm.forecast(1, [Stage { minutes: 600, weather: mild }]).windows
    == [Window { first_minute: 480, last_minute: 600, weight_grams }]
}

test "a close reading that's out of range starts the hold again" {
  var farm = rested_lot(1180, 480)
  _ = farm.measure(1, :tank, 1201)
  expect farm.pile_at(1, :tank).steady_minutes == 0 and not farm.report(1).is_ready
}

test "a close reading in range starts the hold again if it takes one layer out" {
  var farm = spread_lot(480, weight_grams: 24_000, moisture: 1190)
  expect farm.report(1).is_ready
  expect farm.measure(1, on(1, 0), 1200).expected >= 1150
  pile = farm.pile_at(1, on(1, 0))
  expect pile.layers[0] < 1200 < pile.layers[4] and pile.steady_minutes == 0
}

// ---- Readings and damp time ----

test "coffee that's found damp was damp since it came, and a later reading doesn't undo that" {
  var farm = rested_lot(2900, 9000)
  for reading in [3001, 1100] {
    _ = farm.measure(1, :tank, reading)
    expect farm.warnings()
      == [Warning { lot: 1, place: :tank, damp_minutes: 9000, is_still_damp: reading == 3001 }]
    farm.discard(part_of(1, :tank, 1))  // This makes the reading final.
  }
}

test "a reading of just the damp moisture adds no damp time" {
  var farm = rested_lot(2900, 9000)
  _ = farm.measure(1, :tank, 3000)
  expect farm.pile_at(1, :tank).damp_minutes == 0 and not farm.report(1).has_warning
}

test "damp time reaches back only to the last reading, even one that was expected" {
  var farm = rested_lot(2900, 1000)
  _ = farm.measure(1, :tank, 2900)
  farm.pass_time(8000, mild)
  _ = farm.measure(1, :tank, 3001)
  expect farm.pile_at(1, :tank).damp_minutes == 8000
  expect farm.forecast(1, [Stage { minutes: 700, weather: mild }]).warning_minute == 641
}

test "minutes that were already damp time aren't counted twice" {
  var farm = spread_lot(720, terms: Terms { ..usual_terms, damp_above: 5200 })
  expect farm.pile_at(1, on(1, 0)).damp_minutes == 249
  for reading in [5250, 4000, 5250] {
    _ = farm.measure(1, on(1, 0), reading)
    expect farm.pile_at(1, on(1, 0)).damp_minutes == 720
    farm.rake_lot(1)  // This makes the reading final.
  }
}

test "a reading adds damp time if it only makes a layer damp, but none if one already was" {
  var farm = spread_lot(720, terms: Terms { ..usual_terms, damp_above: 5200 })
  _ = farm.measure(1, on(1, 0), 5200)
  pile = farm.pile_at(1, on(1, 0))
  expect pile.layers[4] > 5200 and pile.damp_minutes == 720

  farm = spread_lot(720, terms: Terms { ..usual_terms, damp_above: 5100 })
  _ = farm.receive(2, 20_000, 7000, Terms { ..usual_terms, damp_above: 5100 })
  farm.blend(part_of(2, :tank, 6000), 1, on(1, 0))
  wetted = farm.pile_at(1, on(1, 0))
  expect wetted.layers[0] > 5100 and wetted.damp_minutes < 720
  _ = farm.measure(1, on(1, 0), 6000)
  expect farm.pile_at(1, on(1, 0)).damp_minutes == wetted.damp_minutes
}

test "a reading that makes any layer damp counts every minute since the last one" {
  (reading, bottom, damp_minutes) =
    each((2320, 3000, 6996), (2321, 3001, 10_080), (2971, 3748, 10_080))
  var farm = spread_lot(10_080)
  expect farm.pile_at(1, on(1, 0)).damp_minutes == 6996
  _ = farm.measure(1, on(1, 0), reading)
  pile = farm.pile_at(1, on(1, 0))
  expect pile.layers[4] == bottom and pile.damp_minutes == damp_minutes
  expect farm.report(1).has_warning == (bottom > 3000)
}

test "a layer that's found damp was so only since the last reading, and the forecast follows" {
  var farm = spread_lot(9000)
  _ = farm.measure(1, on(1, 0), 1928)
  farm.pass_time(1080, mild)
  _ = farm.measure(1, on(1, 0), 2971)
  expect farm.pile_at(1, on(1, 0)).damp_minutes == 8076
  expect farm.forecast(1, [Stage { minutes: 600, weather: mild }]).warning_minute == 565
}

test "one gram that went unread for longer gives a mix its damp time" {
  (dry_grams, damp_minutes) = each((1, 2000), (0, 1000))
  var farm = tank_lot(100_000, 2900)
  farm.move(part_of(1, :tank, 35_500), :store)
  farm.pass_time(1000, mild)
  _ = farm.measure(1, :store, 2900)
  farm.pass_time(1000, mild)
  if dry_grams > 0 { farm.move(part_of(1, :tank, dry_grams), :store) }
  _ = farm.measure(1, :store, 3100)
  expect farm.pile_at(1, :store).damp_minutes == damp_minutes
  expect farm.pile_at(1, :tank).damp_minutes == 0
}

test "a mix doesn't add one part's damp time to another's unread minutes" {
  var farm = rested_lot(3100, 600)
  _ = farm.receive(2, 1000, 2900, usual_terms)
  farm.pass_time(400, mild)
  _ = farm.measure(1, :tank, 2900)
  farm.pass_time(50, mild)
  farm.blend(part_of(2, :tank, 710), 1, :tank)
  _ = farm.measure(1, :tank, 3100)
  expect farm.pile_at(1, :tank).damp_minutes == 1050
}

// ---- Suggested paces ----

test "a reading suggests the pace that would have lost as much water" {
  (reading, suggested_pace) = each((5000, 75), (4700, 141), (4891, 100), (0, 400), (5299, 1))
  var farm = spread_lot(720)
  expect farm.measure(1, on(1, 0), reading) == Measurement { expected: 4891, suggested_pace }
  expect farm.piles[0].batch.terms == usual_terms
}

test "coffee that has lost no water since it was read gets no suggestion" {
  var farm = spread_lot(720 + each(0..20))
  expect farm.measure(1, on(1, 0), each(5300, 8000)).suggested_pace is none
}

test "there's no suggestion too soon after the last reading" {
  var farm = spread_lot(360)
  expect farm.measure(1, on(1, 0), 5100) == Measurement { expected: 5084, suggested_pace: none }

  farm = spread_lot(720)
  _ = farm.measure(1, on(1, 0), each(0, 4891))
  farm.rake_lot(1)
  expect farm.measure(1, on(1, 0), 1100).suggested_pace is none
}

test "a pace that was set before any time on a bed is the one that's scaled" {
  var farm = spread_lot(0)
  farm.set_pace(1, 70)
  farm.pass_time(720, mild)
  expect farm.measure(1, on(1, 0), 5006) == Measurement { expected: 5006, suggested_pace: 70 }
}

test "coffee that dried at another pace gets no suggestion, unless that pace is set again" {
  var farm = halved_lot()
  expect farm.measure(1, on(1, 0), 5000).suggested_pace == 75
  farm.set_pace(1, 75)
  var draft = farm.draft()
  expect farm.measure(1, on(1, 1), 5000).suggested_pace is none

  minutes = each(0, 1)
  draft.set_covered(1, true)
  draft.pass_time(minutes, mild)
  draft.set_pace(1, 100)
  expect draft.measure(1, on(1, 1), 5000).suggested_pace == if minutes == 0 { 75 } else { none }
}

test "a reading wipes out the paces that came before it" {
  var farm = spread_lot(720)
  farm.set_pace(1, 75)
  _ = farm.measure(1, on(1, 0), 5000)
  farm.pass_time(1440, mild)
  expect farm.measure(1, on(1, 0), farm.report(1).moisture).suggested_pace == 75
}

test "another pace in a tank or the store doesn't stop a suggestion" {
  var farm = spread_lot(720)
  place = each(Place.tank, Place.store)
  farm.move(part_of(1, on(1, 0), 21_150), place)
  farm.set_pace(1, 70)
  farm.pass_time(60, mild)
  farm.set_pace(1, 100)
  expect farm.measure(1, place, 5000).suggested_pace == 75
}

test "a mix was last read at its parts' mean, by dry matter" {
  var farm = halved_lot()
  _ = farm.measure(1, on(1, 0), 5000)
  farm.move(part_of(1, on(1, 0), 7050), :store)
  farm.move(part_of(1, on(1, 1), 21_150), :store)
  expect farm.measure(1, :store, 4800) == Measurement { expected: 4918, suggested_pace: 135 }
  expect farm.pile_at(1, :store).weight_grams == 54_231
}

test "the last reading goes with coffee that's raked and split off" {
  var farm = spread_lot(720)
  place = each(on(1, 0), on(1, 1))
  farm.rake_lot(1)
  farm.split(part_of(1, on(1, 0), 21_150), 2, place)
  expect farm.measure(2, place, 5000).suggested_pace == 75
}

test "one blended gram stops a suggestion if it lay on a bed at another pace" {
  var farm = spread_lot(719)
  _ = farm.receive(2, 1000, 5300, Terms { ..usual_terms, pace_percent: 70 })
  farm.move(part_of(2, :tank, 100), on(1, 1))
  farm.pass_time(1, mild)
  from = each(Place.tank, on(1, 1))
  farm.blend(part_of(2, from, 1), 1, on(1, 0))
  expect farm.measure(1, on(1, 0), 5000).suggested_pace == if from == :tank { 75 } else { none }
}

// ---- Replacing a reading, until it becomes final ----

// Lot 1 has lain 9,000 minutes at 29%, and 35% has just been entered as 3.5%.
fn misread_low() -> Farm {
  var farm = rested_lot(2900, 9000)
  _ = farm.measure(1, :tank, 350)
  farm
}

fn Farm.expect_warning_once_replaced(edit self, lot: Int) {
  expect @measure(lot, :tank, 3500).expected == 2900
  expect @report(lot).weight_grams == 109_231 and @report(lot).has_warning
  expect @pile_at(lot, :tank).damp_minutes == 9000
}

// Lot 1 has lain 9,000 minutes at 11%, and 11.1% has just been entered as 71.1%.
fn misread_high() -> Farm {
  var farm = rested_lot(1100, 9000)
  _ = farm.measure(1, :tank, 7110)
  expect farm.report(1).has_warning
  farm
}

// The spread lot dried unevenly to 11.9%, was misread as 0%, and was then split off whole as lot 2.
fn misread_and_split(to: Place) -> Farm {
  var farm = spread_lot(15_941)
  _ = farm.measure(1, on(1, 0), 0)
  farm.split(part_of(1, on(1, 0), 21_150), 2, to)
  farm
}

test "replacing a mistyped reading leaves a wet bottom layer wet" {
  var farm = spread_lot(15_941)
  if each(false, true) { _ = farm.measure(1, on(1, 0), 7494) }
  _ = farm.measure(1, on(1, 0), 0)
  expect farm.measure(1, on(1, 0), 1190) == Measurement { expected: 1190, suggested_pace: 100 }
  pile = farm.pile_at(1, on(1, 0))
  expect pile.weight_grams == 24_008 and pile.layers == [959, 1024, 1137, 1301, 1508]
  expect pile.damp_minutes == 6996 and not farm.report(1).has_warning

  farm.pass_time(480, mild)
  expect not farm.report(1).is_ready and farm.pile_at(1, on(1, 0)).layers[4] == 1467
}

test "replacing a low reading brings the warning that was due" {
  var farm = misread_low()
  if each(false, true) { farm.pass_time(0, mild) }
  if each(false, true) { expect farm.measure(1, :tank, 8001) fails :bad_moisture }
  if each(false, true) {
    _ = farm.receive(2, 1000, 2900, usual_terms)
    _ = farm.measure(2, :tank, 1100)
  }

  farm.expect_warning_once_replaced(1)
}

test "a reading can be replaced on a draft, which leaves the farm's own alone" {
  farm = misread_low()
  var draft = farm.draft()
  draft.expect_warning_once_replaced(1)
  expect farm.report(1).moisture == 350
}

test "a reading can be replaced after its whole pile is split off where it lies" {
  var farm = misread_low()
  farm.split(part_of(1, :tank, 71_000), 2, :tank)
  farm.expect_warning_once_replaced(2)
}

test "after a whole lot is split off where it lies, only the new id can replace its reading" {
  var farm = misread_and_split(to: on(1, 0))
  expect farm.measure(1, on(1, 0), 1190) fails :unknown_lot
  expect farm.measure(2, on(1, 0), 1190) == Measurement { expected: 1190, suggested_pace: 100 }
  expect farm.pile_at(2, on(1, 0)).layers == [959, 1024, 1137, 1301, 1508]
  expect farm.receive(1, 101, 5300, usual_terms) == 47
  expect farm.report(1).weight_grams == 100
}

test "replacing a high reading undoes its warning and its lost hold" {
  var farm = misread_high()
  _ = farm.measure(1, :tank, 1110)
  pile = farm.pile_at(1, :tank)
  expect pile.weight_grams == 100_112 and pile.steady_minutes == 9000 and pile.damp_minutes == 0
  expect farm.report(1).is_ready and not farm.report(1).has_warning
}

test "raking a lot doesn't make a reading final in its tank or the store" {
  place = each(Place.tank, :store)
  var farm = tank_lot(100_000, 1100)
  if place == :store { farm.move(part_of(1, :tank, 89_000), place) }
  farm.pass_time(9000, mild)
  _ = farm.measure(1, place, 7110)
  farm.rake_lot(1)
  expect farm.measure(1, place, 1110).expected == 1100
  pile = farm.pile_at(1, place)
  expect pile.weight_grams == 100_112 and pile.steady_minutes == 9000 and pile.damp_minutes == 0
  expect farm.report(1).is_ready and not farm.report(1).has_warning
}

test "a range that's set between two readings stays set, with its usual effect on the hold" {
  (low, high, steady_minutes) = each((1000, 1250, 9000), (1050, 1150, 0))
  var farm = misread_high()
  farm.set_range(1, low, high)
  _ = farm.measure(1, :tank, 1110)
  pile = farm.pile_at(1, :tank)
  expect pile.steady_minutes == steady_minutes and pile.damp_minutes == 0
  expect not farm.report(1).has_warning
  expect farm.piles[0].batch.terms == Terms { ..usual_terms, low, high }
}

test "replacing a reading doesn't restore a hold that was lost to a range, though it was set back" {
  var farm = misread_high()
  farm.set_range(1, 1050, 1150)
  farm.set_range(1, 1000, 1200)
  _ = farm.measure(1, :tank, 1110)
  expect farm.pile_at(1, :tank).steady_minutes == 0
}

test "a pace that's set between two readings stays set, with its usual effect on the suggestion" {
  (pace, suggested_pace) = each((400, none), (100, some(75)))
  var farm = spread_lot(720)
  expect farm.measure(1, on(1, 0), 500).suggested_pace == 400
  farm.set_pace(1, 400)
  farm.set_pace(1, pace)
  expect farm.measure(1, on(1, 0), 5000) == Measurement { expected: 4891, suggested_pace }
  expect farm.piles[0].batch.terms.pace_percent == pace
}

test "a reading is final once a minute passes" {
  var farm = misread_high()
  farm.pass_time(1, mild)
  expect farm.measure(1, :tank, 1110).expected == 7110
  pile = farm.pile_at(1, :tank)
  expect pile.steady_minutes == 0 and pile.damp_minutes == 9001 and farm.report(1).has_warning
}

test "a reading is final in both places once some of the coffee is moved" {
  var farm = misread_high()
  farm.move(part_of(1, :tank, 1000), :store)
  expect farm.measure(1, each(Place.tank, :store), 1110).expected == 7110
  expect farm.warnings().map(warning => warning.damp_minutes) == [9000, 9000]
}

test "a reading is final once its whole pile is split off to another place" {
  var farm = misread_and_split(to: :store)
  expect farm.measure(2, :store, 1190) == Measurement { expected: 0, suggested_pace: none }
  pile = farm.pile_at(2, :store)
  expect pile.weight_grams == 24_007 and pile.layers == [1190; 5]
}

test "a reading is final once its section is raked" {
  var farm = spread_lot(720)
  _ = farm.measure(1, on(1, 0), 500)
  farm.rake(Section { bed: 1, number: 0 })
  expect farm.measure(1, on(1, 0), 5000).expected == 500
}

test "the moisture that a lot is received with is final at once" {
  var farm = tank_lot(100_000, 2900)
  for reading in [350, 3500] { expect farm.measure(1, :tank, reading).expected == 2900 }
  expect farm.report(1).dry_grams == 71_000
}

// What may happen between two readings of lot 1's first section, and whether the first is then
// final.
table Interlude      | makes_final: Bool {
  no_time            | false
  refused_calls      | false
  new_bed_and_tarp   | false
  work_elsewhere     | false
  readings_elsewhere | false
  another_mistake    | false
  new_pace           | false
  wider_range        | false
  narrower_range     | false
  minute             | true
  rake               | true
  rake_lot           | true
  move_out           | true
  move_in            | true
  split_off          | true
  blend_out          | true
  blend_in           | true
  discard            | true
}

type Interludes = List<Interlude> where it.size <= 12

fn Farm.go_through(edit self, interlude: Interlude) {
  here = on(1, 0)
  gram = part_of(1, here, 1)
  match interlude {
    :no_time => @pass_time(0, mild)
    :refused_calls => {
      expect @move(gram, here) fails :same_place
      expect @move(part_of(2, :tank, 1), here) fails :section_taken
      expect @pass_time(1, Weather { ..mild, celsius: 99 }) fails :bad_weather
    }
    :new_bed_and_tarp => {
      @add_bed(@beds.size + 1, open_bed)
      @set_covered(1, true)
    }
    :work_elsewhere => {
      @rake(Section { bed: 1, number: 1 })
      @rake_lot(2)
      @move(part_of(1, on(1, 1), 1), :store)
    }
    :readings_elsewhere => {
      _ = @measure(1, on(1, 1), 1100)
      _ = @measure(2, :tank, 1100)
    }
    :another_mistake => { _ = @measure(1, here, 7494) }
    :new_pace => @set_pace(1, 70)
    :wider_range => @set_range(1, 0, 8000)
    :narrower_range => @set_range(1, 950, 1550)
    :minute => @pass_time(1, mild)
    :rake => @rake(Section { bed: 1, number: 0 })
    :rake_lot => @rake_lot(1)
    :move_out => @move(gram, :store)
    :move_in => @move(part_of(1, on(1, 1), 1), here)
    :split_off => @split(gram, 3, :store)
    :blend_out => @blend(gram, 2, :tank)
    :blend_in => @blend(part_of(2, :tank, 1), 1, here)
    :discard => @discard(gram)
  }
}

test "a reading that's replaced leaves no trace, and one that's final is never undone" (
  mistake: Moisture,
  reading: Moisture,
  interludes: Interludes,
  last: Interlude,
) {
  // Its layers are uneven. It's either damp or partway through a hold.
  var farm = tank_lot(50_000, each(1190, 3500), Terms { ..usual_terms, damp_limit_minutes: 100 })
  farm.fill_sections([15_000, 15_000])
  farm.pass_time(200, mild)
  _ = farm.receive(2, 1000, 1100, farm.piles[0].batch.terms)

  var careful = farm.draft()
  _ = farm.measure(1, on(1, 0), mistake)
  for interlude in interludes.filter(each => not each.makes_final) + [last] {
    farm.go_through(interlude)
    careful.go_through(interlude)
  }

  was = farm.piles[1].batch
  answer = farm.measure(1, on(1, 0), reading)
  if last.makes_final {
    now = farm.piles[1].batch
    expect answer.expected == was.moisture()
    expect now.state.steady_minutes <= was.state.steady_minutes
      and now.state.damp_minutes >= was.state.damp_minutes
  } else {
    expect answer == careful.measure(1, on(1, 0), reading) and farm == careful
  }
}
