// Runs a farm that's far larger than a real one, and the largest numbers that the library accepts.
#include <time.h>

#include "expect.h"

static const beds_Terms terms = {.low = 1000, .high = 1200, .hold_minutes = 480,
                                 .damp_above = 3000, .damp_limit_minutes = 8640, .pace_percent = 100};
static const beds_Weather fine = {.celsius = 24, .humidity_percent = 62, .sun_watts = 150, .wind_kmh = 9};

static void lap(const char *what) {
  static clock_t last;
  printf("%7.3f s  %s\n", (double)(clock() - last) / CLOCKS_PER_SEC, what);
  last = clock();
}

static void spread(beds_Farm *farm, int lot, int64_t dry_grams, int section) {
  beds_Portion portion = {.lot = lot, .from = {.kind = beds_Place_tank}, .dry_grams = dry_grams};
  beds_Place to = {.kind = beds_Place_section, .section = {.bed = 1, .number = section}};
  EXPECT_OK(beds_Farm_move(farm, &portion, &to));
}

static void test_many_lots(void) {
  enum { LOTS = 200, SECTIONS = 1000, HOURS = 30 * 24 };
  beds_Farm farm;
  beds_Farm_new(&farm);
  beds_Bed bed = {.sections = SECTIONS, .length_cm = 200, .width_cm = 100, .depth_mm = 30};
  EXPECT_OK(beds_Farm_add_bed(&farm, 1, &bed));
  for (int lot = 0; lot < LOTS; lot++) EXPECT_OK(beds_Farm_receive(&farm, lot, 200000, 5000, &terms));
  for (int section = 0; section < SECTIONS; section++) spread(&farm, section % LOTS, 20000, section);
  beds_SpaceList spaces = beds_Farm_free_space(&farm);
  EXPECT(spaces.size == SECTIONS);
  beds_drop_SpaceList(&spaces);
  lap("spreading 200 lots on 1,000 sections, and listing the room that's left");

  static beds_Stage plan[HOURS];
  for (int hour = 0; hour < HOURS; hour++) {
    plan[hour] = (beds_Stage){.rakes = true, .minutes = 60, .weather = fine};
  }
  beds_ForecastOrProblem forecast = beds_Farm_forecast(&farm, 0, (beds_StageSlice){plan, HOURS});
  EXPECT(forecast.kind == beds_ForecastOrProblem_ok && forecast.ok.windows.size == 1);
  beds_Window window = forecast.ok.windows.data[0];
  beds_drop_Forecast(&forecast.ok);
  lap("forecasting one lot for 30 days");

  for (int hour = 0; hour < HOURS; hour++) {
    bool is_promised = window.first_minute <= 60 * hour && 60 * hour <= window.last_minute;
    for (int lot = 0; lot < LOTS; lot++) {
      beds_LotReport report = beds_Farm_report(&farm, lot).ok;
      EXPECT(report.dry_grams == 100000 && report.is_ready == is_promised);
      EXPECT_OK(beds_Farm_rake_lot(&farm, lot));
    }
    EXPECT_OK(beds_Farm_pass_time(&farm, 60, &fine));
  }
  lap("30 days of them all, with a report and a raking each hour");

  for (int section = 0; section < SECTIONS; section++) {
    beds_Place place = {.kind = beds_Place_section, .section = {.bed = 1, .number = section}};
    EXPECT_OK(beds_Farm_measure(&farm, section % LOTS, &place, 2000));
    EXPECT_OK(beds_Farm_set_pace(&farm, section % LOTS, 70));
  }
  for (int lot = 0; lot < LOTS; lot++) EXPECT(beds_Farm_report(&farm, lot).ok.weight_grams == 125000);
  lap("a reading and a new pace for each section");

  for (int lot = 0; lot < LOTS; lot += 2) EXPECT_OK(beds_Farm_set_range(&farm, lot, 0, beds_max_moisture));
  lap("a new range for every other lot");
  EXPECT_OK(beds_Farm_pass_time(&farm, terms.hold_minutes, &fine));
  for (int lot = 0; lot < LOTS; lot++) EXPECT(beds_Farm_report(&farm, lot).ok.is_ready == (lot % 2 == 0));
  lap("holding them in it");
  beds_drop_Farm(&farm);
}

static void test_largest_numbers(void) {
  beds_Farm farm;
  beds_Farm_new(&farm);
  beds_Bed bed = {.sections = 1000, .length_cm = 10000, .width_cm = 10000, .depth_mm = 1000};
  beds_Terms endless = {.high = beds_max_moisture, .hold_minutes = INT64_MAX,
                        .damp_limit_minutes = INT64_MAX, .pace_percent = 400};
  EXPECT_OK(beds_Farm_add_bed(&farm, 1, &bed));
  EXPECT_OK(beds_Farm_receive(&farm, 0, beds_max_grams, 0, &endless));
  spread(&farm, 0, 1, 0);
  spread(&farm, 0, beds_max_grams - 1, 999);

  beds_Stage year = {.minutes = beds_max_minutes,
                     .weather = {.celsius = 60, .humidity_percent = 100, .sun_watts = 1500,
                                 .wind_kmh = 300, .rain_tenths = 5000}};
  beds_ForecastOrProblem forecast = beds_Farm_forecast(&farm, 0, (beds_StageSlice){&year, 1});
  EXPECT(forecast.kind == beds_ForecastOrProblem_ok && forecast.ok.windows.size == 0);
  beds_drop_Forecast(&forecast.ok);
  EXPECT_OK(beds_Farm_pass_time(&farm, year.minutes, &year.weather));
  beds_LotReport report = beds_Farm_report(&farm, 0).ok;
  EXPECT(report.dry_grams == beds_max_grams && report.moisture > 5000);
  lap("a thousand tonnes through a year's storm, forecast and then lived");

  beds_Place last = {.kind = beds_Place_section, .section = {.bed = 1, .number = 999}};
  EXPECT_OK(beds_Farm_measure(&farm, 0, &last, 1));
  for (int moisture = 2; moisture <= beds_max_moisture; moisture++) {
    EXPECT_OK(beds_Farm_rake(&farm, &last.section));  // This makes the last reading final.
    EXPECT_OK(beds_Farm_measure(&farm, 0, &last, 0));
    beds_MeasurementOrProblem found = beds_Farm_measure(&farm, 0, &last, moisture);
    EXPECT(found.kind == beds_MeasurementOrProblem_ok && found.ok.expected == moisture - 1);
  }
  report = beds_Farm_report(&farm, 0).ok;
  EXPECT(report.dry_grams == beds_max_grams && report.moisture == beds_max_moisture);
  lap("reading them at each moisture, up to the wettest, after a mistake each time");
  beds_drop_Farm(&farm);
}

int main(void) {
  test_many_lots();
  test_largest_numbers();
}
