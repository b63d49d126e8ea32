// Calls each export from C, to check that values and refusals cross over as they should.
#include <string.h>

#include "expect.h"

static const beds_Terms terms = {.low = 1000, .high = 1200, .hold_minutes = 60,
                                 .damp_above = 2500, .damp_limit_minutes = 600, .pace_percent = 100};
static const beds_Weather noon = {.celsius = 27, .humidity_percent = 55, .sun_watts = 800, .wind_kmh = 6};
static const beds_Place tank = {.kind = beds_Place_tank};
static const beds_Place first = {.kind = beds_Place_section, .section = {.bed = 1, .number = 0}};

// Bed 1 has three sections that hold 28 kg of dry matter each. Lot 7 has 47 kg of it, in its tank.
static void set_up(beds_Farm *farm) {
  beds_Bed bed = {.sections = 3, .length_cm = 200, .width_cm = 100, .depth_mm = 40};
  beds_Farm_new(farm);
  EXPECT_OK(beds_Farm_add_bed(farm, 1, &bed));
  EXPECT_OK(beds_Farm_receive(farm, 7, 100000, 5300, &terms));
}

static void test_receiving(beds_Farm *farm) {
  beds_PileReportListOrProblem piles = beds_Farm_piles_of(farm, 7);
  EXPECT_OK(piles);
  EXPECT(piles.ok.size == 1 && piles.ok.data[0].place.kind == beds_Place_tank);
  EXPECT(piles.ok.data[0].dry_grams == 47000 && piles.ok.data[0].weight_grams == 100000);
  EXPECT(piles.ok.data[0].layers.data[beds_layer_count - 1] == 5300);
  beds_drop_PileReportList(&piles.ok);
}

static void test_bad_numbers_are_refused(beds_Farm *farm) {
  EXPECT_REFUSED(beds_Farm_add_bed(farm, 2, &(beds_Bed){0}), bad_bed);
  EXPECT_REFUSED(beds_Farm_receive(farm, 8, INT64_MAX, 5300, &terms), bad_grams);
  EXPECT_REFUSED(beds_Farm_receive(farm, 8, 1000, INT64_MIN, &terms), bad_moisture);
  EXPECT_REFUSED(beds_Farm_receive(farm, 8, 1000, 5300, &(beds_Terms){0}), bad_terms);
  EXPECT_REFUSED(beds_Farm_measure(farm, 7, &tank, INT64_MAX), bad_moisture);
  EXPECT_REFUSED(beds_Farm_set_pace(farm, 7, INT64_MIN), bad_terms);
  EXPECT_REFUSED(beds_Farm_set_range(farm, 7, INT64_MIN, INT64_MAX), bad_terms);
  EXPECT_REFUSED(beds_Farm_piles_of(farm, 8), unknown_lot);

  const char *expected = "there's no such lot on the farm";
  beds_Str message = beds_Problem_message(beds_Problem_unknown_lot);
  EXPECT(message.size == strlen(expected) && memcmp(message.data, expected, message.size) == 0);
}

static void test_spreading(beds_Farm *farm) {
  beds_Portion portion = {.lot = 7, .from = tank, .dry_grams = 20000};
  EXPECT_OK(beds_Farm_move(farm, &portion, &first));
  EXPECT_REFUSED(beds_Farm_move(farm, &portion, &first), no_room);

  beds_SpaceList spaces = beds_Farm_free_space(farm);
  EXPECT(spaces.size == 3 && spaces.data[0].room_dry_grams == 8000);
  EXPECT(spaces.data[0].lot.is_some && spaces.data[0].lot.value == 7);
  EXPECT(!spaces.data[2].lot.is_some && spaces.data[2].section.number == 2);
  beds_drop_SpaceList(&spaces);
}

static void test_drying(beds_Farm *farm) {
  EXPECT_OK(beds_Farm_move(farm, &(beds_Portion){.lot = 7, .from = tank, .dry_grams = 20000}, &first));
  EXPECT_OK(beds_Farm_set_covered(farm, 1, false));
  EXPECT_OK(beds_Farm_pass_time(farm, 120, &noon));
  EXPECT_OK(beds_Farm_rake(farm, &first.section));
  EXPECT_OK(beds_Farm_rake_lot(farm, 7));
  EXPECT_OK(beds_Farm_pass_time(farm, 120, &noon));
  EXPECT_REFUSED(beds_Farm_pass_time(farm, 60, &(beds_Weather){.celsius = -273}), bad_weather);

  beds_PileReportListOrProblem piles = beds_Farm_piles_of(farm, 7);
  EXPECT_OK(piles);
  const int64_t *layers = piles.ok.data[1].layers.data;
  EXPECT(layers[0] < layers[beds_layer_count - 1] && layers[beds_layer_count - 1] < 5300);
  beds_drop_PileReportList(&piles.ok);
}

static void test_warnings(beds_Farm *farm) {
  EXPECT_OK(beds_Farm_pass_time(farm, 601, &noon));
  beds_LotReportOrProblem report = beds_Farm_report(farm, 7);
  EXPECT_OK(report);
  EXPECT(report.ok.weight_grams == 100000 && report.ok.has_warning && !report.ok.is_ready);

  beds_WarningList warnings = beds_Farm_warnings(farm);
  EXPECT(warnings.size == 1 && warnings.data[0].lot == 7 && warnings.data[0].damp_minutes == 601);
  beds_drop_WarningList(&warnings);
}

static void test_splitting_and_blending(beds_Farm *farm) {
  beds_Portion portion = {.lot = 7, .from = tank, .dry_grams = 10001};
  EXPECT_OK(beds_Farm_split(farm, &portion, 8, &first));
  EXPECT_REFUSED(beds_Farm_move(farm, &portion, &first), section_taken);
  EXPECT_OK(beds_Farm_blend(farm, &portion, 8, &first));
  EXPECT(beds_Farm_report(farm, 7).ok.dry_grams == 26998);
  EXPECT(beds_Farm_report(farm, 8).ok.dry_grams == 20002);
}

static void test_blending_into_easier_terms(beds_Farm *farm) {
  beds_Terms no_hold = terms;
  no_hold.hold_minutes = 0;
  EXPECT_OK(beds_Farm_receive(farm, 8, 1, 1100, &no_hold));
  beds_Portion portion = {.lot = 7, .from = tank, .dry_grams = 47000};
  EXPECT_REFUSED(beds_Farm_blend(farm, &portion, 8, &tank), easier_terms);

  const char *expected = "that lot's terms would cut this coffee's hold short or put off its warning";
  beds_Str message = beds_Problem_message(beds_Problem_easier_terms);
  EXPECT(message.size == strlen(expected) && memcmp(message.data, expected, message.size) == 0);

  // Planners rely on the problems' numbers, so a new one goes last.
  EXPECT(beds_Problem_bad_bed == 0 && beds_Problem_farm_full == 18 && beds_Problem_easier_terms == 19);
}

static void test_leaving_the_farm(beds_Farm *farm) {
  EXPECT_OK(beds_Farm_receive(farm, 8, 10000, 1100, &terms));
  EXPECT_OK(beds_Farm_pass_time(farm, 60, &noon));
  EXPECT(beds_Farm_deliver(farm, 8).ok.weight_grams == 10000);
  EXPECT_REFUSED(beds_Farm_deliver(farm, 7), not_ready);
  EXPECT_OK(beds_Farm_discard(farm, &(beds_Portion){.lot = 7, .from = tank, .dry_grams = 47000}));
  EXPECT_REFUSED(beds_Farm_report(farm, 7), unknown_lot);
}

static void test_forecasting_on_a_draft(beds_Farm *farm) {
  beds_Farm draft;
  beds_Farm_draft(farm, &draft);
  beds_Portion half = {.lot = 7, .from = tank, .dry_grams = 23500};
  EXPECT_OK(beds_Farm_split(&draft, &half, 8, &first));

  beds_Stage plan[24 * 6];
  size_t stages = sizeof plan / sizeof *plan;
  for (size_t hour = 0; hour < stages; hour++) {
    plan[hour] = (beds_Stage){.stores_ready = true, .rakes = true, .minutes = 60, .weather = noon};
  }

  beds_ForecastOrProblem forecast = beds_Farm_forecast(&draft, 8, (beds_StageSlice){plan, stages});
  EXPECT_OK(forecast);
  EXPECT(forecast.ok.windows.size == 1 && forecast.ok.windows.data[0].last_minute == 6 * 1440);
  EXPECT(forecast.ok.warning_minute.is_some && forecast.ok.warning_minute.value == 601);
  EXPECT_REFUSED(beds_Farm_forecast(farm, 8, ((beds_StageSlice){plan, stages})), unknown_lot);
  beds_drop_Forecast(&forecast.ok);
  beds_drop_Farm(&draft);
}

static void test_covering_only_open_beds(beds_Farm *farm) {
  beds_Bed bed = {.sections = 1, .length_cm = 200, .width_cm = 100, .depth_mm = 40, .has_roof = true};
  beds_Place roofed = {.kind = beds_Place_section, .section = {.bed = 2, .number = 0}};
  beds_Portion half = {.lot = 8, .from = tank, .dry_grams = 21150};
  beds_Terms long_hold = terms;
  long_hold.hold_minutes = 480;
  EXPECT_OK(beds_Farm_add_bed(farm, 2, &bed));
  EXPECT_OK(beds_Farm_receive(farm, 8, 90000, 5300, &long_hold));
  EXPECT_OK(beds_Farm_move(farm, &half, &first));
  EXPECT_OK(beds_Farm_move(farm, &half, &roofed));

  beds_Weather mild = {.celsius = 20, .humidity_percent = 50, .wind_kmh = 6};
  beds_Stage plan[960];
  for (int hour = 0; hour < 960; hour++) {
    plan[hour] = (beds_Stage){.stores_ready = true, .rakes = true, .is_covered = hour % 24 >= 12,
                              .minutes = 60, .weather = mild, .spares_roofed = true};
  }

  beds_ForecastOrProblem forecast = beds_Farm_forecast(farm, 8, (beds_StageSlice){plan, 960});
  EXPECT_OK(forecast);
  EXPECT(forecast.ok.windows.size == 1 && forecast.ok.windows.data[0].first_minute == 24000);
  beds_drop_Forecast(&forecast.ok);
}

static int64_t first_ready_minute(beds_Farm *farm, int64_t lot, beds_Weather weather) {
  beds_Stage month[30];
  for (int day = 0; day < 30; day++) {
    month[day] = (beds_Stage){.rakes = true, .minutes = 1440, .weather = weather};
  }

  beds_ForecastOrProblem forecast = beds_Farm_forecast(farm, lot, (beds_StageSlice){month, 30});
  EXPECT(forecast.kind == beds_ForecastOrProblem_ok && forecast.ok.windows.size > 0);
  int64_t minute = forecast.ok.windows.data[0].first_minute;
  beds_drop_Forecast(&forecast.ok);
  return minute;
}

static void test_a_morning_round(beds_Farm *farm) {
  beds_Weather mild = {.celsius = 20, .humidity_percent = 50, .wind_kmh = 6};
  EXPECT_OK(beds_Farm_split(farm, &(beds_Portion){.lot = 7, .from = tank, .dry_grams = 21150}, 8, &first));
  EXPECT_OK(beds_Farm_pass_time(farm, 720, &mild));
  int64_t guessed = first_ready_minute(farm, 8, mild);

  EXPECT_OK(beds_Farm_measure(farm, 8, &first, 500));  // The next reading replaces this mistake.
  beds_MeasurementOrProblem found = beds_Farm_measure(farm, 8, &first, 5000);
  EXPECT_OK(found);
  EXPECT(found.ok.expected == 4891 && beds_Farm_report(farm, 8).ok.weight_grams == 42300);
  EXPECT(found.ok.suggested_pace.is_some && found.ok.suggested_pace.value == 75);
  int64_t measured = first_ready_minute(farm, 8, mild);

  EXPECT_OK(beds_Farm_set_pace(farm, 8, found.ok.suggested_pace.value));
  EXPECT(guessed < measured && measured < first_ready_minute(farm, 8, mild));

  found = beds_Farm_measure(farm, 7, &tank, 5200);
  EXPECT_OK(found);
  EXPECT(found.ok.expected == 5300 && !found.ok.suggested_pace.is_some);
}

static void test_a_new_buyer(beds_Farm *farm) {
  EXPECT_REFUSED(beds_Farm_set_range(farm, 8, 1000, 1240), unknown_lot);
  EXPECT_OK(beds_Farm_receive(farm, 8, 100000, 1240, &terms));
  EXPECT_OK(beds_Farm_pass_time(farm, 100, &noon));
  EXPECT_OK(beds_Farm_set_range(farm, 8, 1000, 1240));
  EXPECT(first_ready_minute(farm, 8, noon) == 60);

  EXPECT_OK(beds_Farm_pass_time(farm, 60, &noon));
  EXPECT_OK(beds_Farm_set_range(farm, 8, 900, 1250));
  EXPECT(beds_Farm_deliver(farm, 8).ok.weight_grams == 100000);
}

static void run(void (*test)(beds_Farm *)) {
  beds_Farm farm;
  set_up(&farm);
  test(&farm);
  beds_drop_Farm(&farm);
}

int main(void) {
  run(test_receiving);
  run(test_bad_numbers_are_refused);
  run(test_spreading);
  run(test_drying);
  run(test_warnings);
  run(test_splitting_and_blending);
  run(test_blending_into_easier_terms);
  run(test_leaving_the_farm);
  run(test_forecasting_on_a_draft);
  run(test_covering_only_open_beds);
  run(test_a_morning_round);
  run(test_a_new_buyer);
  puts("The C tests passed.");
}
