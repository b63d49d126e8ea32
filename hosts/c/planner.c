// A small planner. Four lots compete for six sections, and each is promised to its roaster as soon
// as all of it is on the beds. It exits with 1 if a promise isn't kept.
//
// Usage: planner [HOLD_MINUTES]
#include <stdio.h>
#include <stdlib.h>

#include "beds.h"

enum { HOURS = 28 * 24, OPEN_BED = 1, ROOFED_BED = 2 };

// Gives a call's result, or ends the program with the reason that it was refused.
#define MUST(call)                                                              \
  ({                                                                            \
    __typeof__(call) answer = (call);                                           \
    if (answer.kind == beds_NothingOrProblem_failed) give_up(answer.failed);    \
    answer;                                                                     \
  })

static void give_up(beds_Problem problem) {
  beds_Str message = beds_Problem_message(problem);
  fprintf(stderr, "Refused: %.*s\n", (int)message.size, message.data);
  exit(1);
}

// The planner keeps the orders and the calendar. An order's position is its lot's id.
typedef struct {
  const char *name;
  int picked_hour;
  int64_t weight_grams;
  enum { ON_THE_TREE, WAITING, DRYING, DELIVERED } state;
  int promised_minute;
  int64_t promised_grams;
  bool was_warned;
} Order;

static Order orders[] = {
  {.name = "Caturra", .picked_hour = 7, .weight_grams = 130000},
  {.name = "Geisha", .picked_hour = 24 + 7, .weight_grams = 35000},
  {.name = "Tabi", .picked_hour = 2 * 24 + 7, .weight_grams = 85000},
  {.name = "Castillo", .picked_hour = 3 * 24 + 7, .weight_grams = 120000},
};
enum { LOTS = sizeof orders / sizeof *orders };

// Each lot has to hold 10% to 12%, for 8 hours by default, and may be above 30% for 6 days.
static beds_Terms terms = {.low = 1000, .high = 1200, .hold_minutes = 8 * 60,
                           .damp_above = 3000, .damp_limit_minutes = 6 * 24 * 60,
                           .pace_percent = 100};

// Sunny days with a shower every fourth afternoon. Workers rake hourly by day, and cover the beds
// at night and in the rain.
static beds_Stage stage_at(int hour) {
  int clock = hour % 24;
  bool is_day = 7 <= clock && clock < 17;
  bool is_raining = hour / 24 % 4 == 3 && 13 <= clock && clock < 17;
  int from_noon = abs(clock - 12);

  beds_Weather weather = {.celsius = 16, .humidity_percent = 90, .wind_kmh = 2};
  if (is_raining) {
    weather = (beds_Weather){.celsius = 19, .humidity_percent = 98, .wind_kmh = 12, .rain_tenths = 60};
  } else if (is_day) {
    weather = (beds_Weather){.celsius = 28 - from_noon, .humidity_percent = 50 + 4 * from_noon,
                             .sun_watts = 950 - 25 * from_noon * from_noon, .wind_kmh = 7};
  }

  return (beds_Stage){.stores_ready = is_day, .rakes = is_day, .is_covered = !is_day || is_raining,
                      .minutes = 60, .weather = weather};
}

static void announce(int minute, int lot) {
  printf("Day %2d %02d:%02d  %-8s  ", minute / 1440 + 1, minute / 60 % 24, minute % 60,
         orders[lot].name);
}

// Fills empty sections from the lot's tank, and returns whether the tank is now empty.
static bool spread(beds_Farm *farm, int lot) {
  beds_PileReportList piles = MUST(beds_Farm_piles_of(farm, lot)).ok;
  int64_t waiting = 0;
  for (size_t i = 0; i < piles.size; i++) {
    if (piles.data[i].place.kind == beds_Place_tank) waiting = piles.data[i].dry_grams;
  }
  beds_drop_PileReportList(&piles);

  beds_SpaceList spaces = beds_Farm_free_space(farm);
  for (size_t i = 0; i < spaces.size && waiting > 0; i++) {
    beds_Space space = spaces.data[i];
    if (space.lot.is_some) continue;
    beds_Portion portion = {.lot = lot, .from = {.kind = beds_Place_tank},
                            .dry_grams = waiting < space.room_dry_grams ? waiting : space.room_dry_grams};
    beds_Place to = {.kind = beds_Place_section, .section = space.section};
    MUST(beds_Farm_move(farm, &portion, &to));
    waiting -= portion.dry_grams;
  }
  beds_drop_SpaceList(&spaces);
  return waiting == 0;
}

// Promises the first minute of the lot's first window. Don't round that up: a window may close
// within minutes, and its weight is only for that minute.
static void promise(const beds_Farm *farm, int lot, int hour) {
  static beds_Stage plan[HOURS];
  size_t stages = HOURS - hour;
  for (size_t i = 0; i < stages; i++) plan[i] = stage_at(hour + i);

  beds_Forecast forecast = MUST(beds_Farm_forecast(farm, lot, (beds_StageSlice){plan, stages})).ok;
  announce(60 * hour, lot);
  if (forecast.windows.size == 0) {
    puts("is on the beds, but can't be promised yet");
  } else {
    beds_Window window = forecast.windows.data[0];
    int due = orders[lot].promised_minute = 60 * hour + window.first_minute;
    orders[lot].promised_grams = window.weight_grams;
    printf("is on the beds: promised %.1f kg for day %d %02d:%02d\n", window.weight_grams / 1000.0,
           due / 1440 + 1, due / 60 % 24, due % 60);
  }
  beds_drop_Forecast(&forecast);
}

static void store_ready_sections(beds_Farm *farm, int lot) {
  beds_PileReportList piles = MUST(beds_Farm_piles_of(farm, lot)).ok;
  for (size_t i = 0; i < piles.size; i++) {
    beds_PileReport pile = piles.data[i];
    if (pile.place.kind != beds_Place_section || !pile.is_ready) continue;
    beds_Portion portion = {.lot = lot, .from = pile.place, .dry_grams = pile.dry_grams};
    MUST(beds_Farm_move(farm, &portion, &(beds_Place){.kind = beds_Place_store}));
  }
  beds_drop_PileReportList(&piles);
}

// The chores are done on the hour, but a lot is delivered as soon as it's ready.
static void tend(beds_Farm *farm, int lot, int minute, beds_Stage stage) {
  Order *order = &orders[lot];
  bool is_on_the_hour = minute % 60 == 0;
  if (minute == 60 * order->picked_hour) {
    MUST(beds_Farm_receive(farm, lot, order->weight_grams, 5300, &terms));
    order->state = WAITING;
    announce(minute, lot);
    printf("came in at %.1f kg\n", order->weight_grams / 1000.0);
  }
  if (order->state == ON_THE_TREE || order->state == DELIVERED) return;

  if (order->state == WAITING && is_on_the_hour && stage.rakes && spread(farm, lot)) {
    order->state = DRYING;
    promise(farm, lot, minute / 60);
  }

  beds_LotReport report = MUST(beds_Farm_report(farm, lot)).ok;
  if (report.has_warning && !order->was_warned) {
    order->was_warned = true;
    announce(minute, lot);
    printf("WARNING: damp too long, and now at %.1f%%\n", report.moisture / 100.0);
  }

  if (report.is_ready) {
    MUST(beds_Farm_deliver(farm, lot));
    order->state = DELIVERED;
    announce(minute, lot);
    printf("delivered: %.1f kg at %.1f%%\n", report.weight_grams / 1000.0, report.moisture / 100.0);
    if (minute != order->promised_minute || report.weight_grams != order->promised_grams) exit(1);
    return;
  }

  if (!is_on_the_hour) return;
  if (stage.stores_ready) store_ready_sections(farm, lot);
  if (stage.rakes) MUST(beds_Farm_rake_lot(farm, lot));
}

int main(int argc, char **argv) {
  if (argc > 1) {
    char *end;
    terms.hold_minutes = strtoll(argv[1], &end, 10);
    if (argc > 2 || end == argv[1] || *end != '\0') {
      fputs("Usage: planner [HOLD_MINUTES]\n", stderr);
      return 2;
    }
  }

  beds_Farm farm;
  beds_Farm_new(&farm);
  beds_Bed bed = {.sections = 3, .length_cm = 200, .width_cm = 100, .depth_mm = 30};
  MUST(beds_Farm_add_bed(&farm, OPEN_BED, &bed));
  bed.has_roof = true;
  MUST(beds_Farm_add_bed(&farm, ROOFED_BED, &bed));

  for (int minute = 0; minute <= 60 * HOURS; minute++) {
    beds_Stage stage = stage_at(minute / 60);
    for (int lot = 0; lot < LOTS; lot++) tend(&farm, lot, minute, stage);
    MUST(beds_Farm_set_covered(&farm, OPEN_BED, stage.is_covered));
    MUST(beds_Farm_set_covered(&farm, ROOFED_BED, stage.is_covered));
    MUST(beds_Farm_pass_time(&farm, 1, &stage.weather));
  }
  beds_drop_Farm(&farm);

  for (int lot = 0; lot < LOTS; lot++) {
    if (orders[lot].state != DELIVERED) return 1;
  }
}
