#include <stdio.h>
#include "beds.h"

static int refused(beds_Problem problem) {
  beds_Str message = beds_Problem_message(problem);
  fprintf(stderr, "Refused: %.*s\n", (int)message.size, message.data);
  return 1;
}

static int promise(beds_Farm *farm) {
  enum { BED = 1, LOT = 7, HOURS = 21 * 24 };

  beds_Bed bed = {.sections = 3, .length_cm = 200, .width_cm = 100, .depth_mm = 30};
  beds_NothingOrProblem added = beds_Farm_add_bed(farm, BED, &bed);
  if (added.kind != beds_NothingOrProblem_ok) return refused(added.failed);

  // Receive 40 kg at 53% moisture. The buyer wants it to stay at 10% to 12% for 8 hours.
  beds_Terms terms = {.low = 1000, .high = 1200, .hold_minutes = 8 * 60, .damp_above = 3000,
                      .damp_limit_minutes = 6 * 24 * 60, .pace_percent = 100};
  beds_IntOrProblem dry_grams = beds_Farm_receive(farm, LOT, 40000, 5300, &terms);
  if (dry_grams.kind != beds_IntOrProblem_ok) return refused(dry_grams.failed);

  // Spread all of it on the bed's first section.
  beds_Portion all = {.lot = LOT, .from = {.kind = beds_Place_tank}, .dry_grams = dry_grams.ok};
  beds_Place section = {.kind = beds_Place_section, .section = {.bed = BED, .number = 0}};
  beds_NothingOrProblem moved = beds_Farm_move(farm, &all, &section);
  if (moved.kind != beds_NothingOrProblem_ok) return refused(moved.failed);

  // Plan three weeks. Each day has 8 hours of sun and raking, and then 16 under a tarp.
  beds_Weather sun = {.celsius = 27, .humidity_percent = 55, .sun_watts = 800, .wind_kmh = 6};
  beds_Weather dark = {.celsius = 16, .humidity_percent = 90, .wind_kmh = 2};
  beds_Stage day = {.stores_ready = true, .rakes = true, .minutes = 60, .weather = sun};
  beds_Stage night = {.is_covered = true, .minutes = 60, .weather = dark};
  beds_Stage plan[HOURS];
  for (int hour = 0; hour < HOURS; hour++) plan[hour] = hour % 24 < 8 ? day : night;

  beds_ForecastOrProblem forecast = beds_Farm_forecast(farm, LOT, (beds_StageSlice){plan, HOURS});
  if (forecast.kind != beds_ForecastOrProblem_ok) return refused(forecast.failed);
  if (forecast.ok.windows.size == 0) {
    puts("It can't be promised on this plan.");
  } else {
    beds_Window window = forecast.ok.windows.data[0];
    int minutes = window.first_minute;
    printf("Promise %.1f kg in %d days, %d hours and %d minutes.\n", window.weight_grams / 1000.0,
           minutes / 1440, minutes / 60 % 24, minutes % 60);
  }
  if (forecast.ok.warning_minute.is_some) puts("It will have been damp too long.");
  beds_drop_Forecast(&forecast.ok);
  return 0;
}

int main(void) {
  beds_Farm farm;
  beds_Farm_new(&farm);
  int status = promise(&farm);
  beds_drop_Farm(&farm);
  return status;
}
