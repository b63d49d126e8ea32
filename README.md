# Coffee on the Drying Beds

A library for a farm's C planner. It dries small coffee lots layer by layer through sun, rain and
raking, and predicts when each can be promised to a buyer. The planner supplies lots, beds, weather
and workers' actions, and keeps the orders and the calendar. It gets back weights, readiness, free
bed space and warnings about coffee that was left damp too long.

## Try it
This builds the library and a small planner, in which four lots compete for six bed sections.

```sh
stet release beds.stet --lib c -o dist/c
cc -O2 -iquote dist/c hosts/c/planner.c dist/c/beds_rt.c dist/c/libbeds.a -pthread -o dist/planner
dist/planner
```
```text
Day  1 07:00  Caturra   came in at 130.0 kg
Day  1 07:00  Caturra   is on the beds: promised 69.1 kg for day 7 22:32
...
Day  7 22:32  Caturra   delivered: 69.1 kg at 11.6%
Day  8 07:00  Castillo  is on the beds: promised 63.3 kg for day 15 18:03
Day 10 07:01  Castillo  WARNING: damp too long, and now at 35.5%
```

## Call it
Weights are in grams, time is in minutes, and moisture is in hundredths of a percent of the whole
weight. Amounts to move are in grams of *dry matter*, which doesn't change as the coffee dries.

```c
#include <stdio.h>
#include "beds.h"

int main(void) {
  beds_Farm farm;
  beds_Farm_new(&farm);

  beds_Bed bed = {.sections = 3, .length_cm = 200, .width_cm = 100, .depth_mm = 30};
  beds_Terms terms = {.low = 1000, .high = 1200, .hold_minutes = 8 * 60, .damp_above = 3000,
                      .damp_limit_minutes = 6 * 24 * 60, .pace_percent = 100};
  if (beds_Farm_add_bed(&farm, 1, &bed).kind != beds_NothingOrProblem_ok) return 1;
  beds_IntOrProblem dry = beds_Farm_receive(&farm, 7, 40000, 5300, &terms);  // 40 kg at 53%
  if (dry.kind != beds_IntOrProblem_ok) return 1;

  beds_Portion all = {.lot = 7, .from = {.kind = beds_Place_tank}, .dry_grams = dry.ok};
  beds_Place section = {.kind = beds_Place_section, .section = {.bed = 1, .number = 0}};
  if (beds_Farm_move(&farm, &all, &section).kind != beds_NothingOrProblem_ok) return 1;

  beds_Weather sun = {.celsius = 27, .humidity_percent = 55, .sun_watts = 800, .wind_kmh = 6};
  if (beds_Farm_pass_time(&farm, 6 * 60, &sun).kind != beds_NothingOrProblem_ok) return 1;

  beds_LotReportOrProblem lot = beds_Farm_report(&farm, 7);
  if (lot.kind != beds_LotReportOrProblem_ok) return 1;
  printf("%.1f kg at %.1f%%\n", lot.ok.weight_grams / 1000.0, lot.ok.moisture / 100.0);
  beds_drop_Farm(&farm);
}
```

| To | Call `beds_Farm_` |
|-|-|
| Set up, and take in a lot | `new`, `add_bed`, `receive` |
| Record work | `move`, `split`, `blend`, `rake`, `rake_lot`, `set_covered` |
| Record weather | `pass_time` |
| Correct a lot from the meter | `measure`, `set_pace` |
| Change a lot's target range | `set_range` |
| See how things stand | `report`, `piles_of`, `free_space`, `warnings` |
| Look ahead, or try a layout first | `forecast`, `draft` |
| Take coffee off the farm | `deliver`, `discard` |

The header, dist/c/beds.h, documents each call and each number's range. A bad number or an
impossible action is refused with a `beds_Problem`, which `beds_Problem_message` puts in words. A
`kind` that isn't one of the header's constants aborts the program, as running out of memory does.
Free each list, forecast and farm with its `beds_drop_` function. While a call changes a farm, no
other thread may use it.

A forecast follows a plan of stages. A stage's `is_covered` puts tarps on all of the lot's beds, or
takes them off. If you cover only the open beds, set its `spares_roofed` too. The roofed beds are
then uncovered for that stage, and the open ones follow `is_covered`.

A forecast's window may be only minutes long, and its weight is for its first minute. So if you
round a promise to the hour, check that it's still inside the window, and expect another weight.

## How coffee dries
A lot's coffee lies in its tank, on bed sections or in the store. In each place it's five layers of
equal dry matter. Every minute, water moves between each layer's bean cores and surfaces, and
between the surfaces and the air. Sun, wind and rain reach the top layer most, so a deep spread
dries slowly and unevenly. Raking or moving mixes the layers. Tanks and the store keep out the air.

Above 60% humidity, drying falls off steadily, until at 100% only the sun dries coffee. Dry coffee
takes up water from damp air. The rain that a layer catches makes up for what the air takes from it,
as far as there's enough, however wet the layer is.

A lot's pace scales all of that but the rain. So without rain, a slower pace only stretches the time:
pace 1 takes a hundred times as long as pace 100, in any weather and under any shelter.

**The drying rates are estimates, and haven't been compared with real coffee.** Check each lot
against a moisture meter, as below, before you promise a date. NOTES.md has the finer rules.

A 30-day forecast for a lot on five sections takes about 25 ms. Running 200 lots on 1,000 sections
for 30 days takes about 2 s at pace 100, and 3 s at any other.

## A morning's round
Give `measure` the moisture of a sample from a pile's whole depth, in a tank, on a section or in the
store. It scales that pile's water to match, and may suggest a pace for `set_pace`. **If you take
several samples, enter their mean,** since only the last reading counts.

```c
// Returns the minutes until the lot is ready, or -1 if a call is refused or it won't be.
int64_t morning_round(beds_Farm *farm, int64_t lot, const beds_Place *place, int64_t reading,
                      beds_StageSlice plan) {
  beds_MeasurementOrProblem found = beds_Farm_measure(farm, lot, place, reading);
  if (found.kind != beds_MeasurementOrProblem_ok) return -1;
  printf("expected %.2f%%, read %.2f%%\n", found.ok.expected / 100.0, reading / 100.0);

  if (found.ok.suggested_pace.is_some) {
    int64_t pace = found.ok.suggested_pace.value;
    if (beds_Farm_set_pace(farm, lot, pace).kind != beds_NothingOrProblem_ok) return -1;
  }

  beds_ForecastOrProblem forecast = beds_Farm_forecast(farm, lot, plan);
  if (forecast.kind != beds_ForecastOrProblem_ok) return -1;
  int64_t minutes = forecast.ok.windows.size > 0 ? forecast.ok.windows.data[0].first_minute : -1;
  beds_drop_Forecast(&forecast.ok);
  return minutes;
}
```

**The suggestion is a rough guide.** It compares the water that the coffee has lost since its last
reading with what was expected, and puts the whole difference down to the pace. There's none if the
expected loss is under 10 g for each 100 g of dry matter, if the coffee has lost nothing, or if any
of it has since been on a bed at a pace other than its lot's present one. So measure all of a lot's
sections before you set its pace.

**A reading can cost a hold, or bring a warning.**
- The hold starts again, unless the reading is within 0.50 points of `expected` and every layer is
  still in range.
- If no layer was damp before the reading and any is after it, every minute since that coffee's last
  reading becomes damp time. That can bring a warning at once.

**To correct a mistyped reading, enter the right one at once.** It replaces the one before, as often
as you need. Its answer and the farm are just as if the mistake had never been entered, so that
undoes its warning or lost hold. A pace or a range that was set in between stays set, with its usual
effects. A reading becomes *final*, and can't be undone, once a minute passes, that pile is raked, or
coffee leaves or joins it. The moisture that's given to `receive` is final at once.

**One damp layer keeps a reading from adding damp time,** since the meter can't tell a shower from
days of damp. So if coffee has been damp unawares, and a shower makes its top damp just before it's
read, those days are never counted.

## A new buyer
`beds_Farm_set_range(&farm, 7, 1050, 1150)` gives lot 7 a target range of 10.5% to 11.5% from that
minute, in its tank, on sections and in the store. Both ends are included, and they may be equal.
Reports, deliveries, readings, blends, forecasts and later drafts go by it. So does a lot that's
split from it later, while one that was split earlier keeps its own. The coffee isn't stirred, dries
as before, and keeps its damp time, warnings, last reading and other terms.

- A range that includes the old one keeps the time that the coffee has held. Time outside the old
  range earns nothing.
- **A range that's narrower at either end starts the hold again,** even if every layer is inside it,
  since the library knows only that the coffee stayed in the old one. Setting the old range back
  doesn't undo that, so try a buyer's range on a `draft` first.

It's refused with `bad_terms` if either end is outside 0% to 80% or the low is above the high, and
then with `unknown_lot`.

## Blending
Blended coffee takes the terms of the lot that it joins. So a blend that's otherwise sound is
refused with `easier_terms` if the coffee, by its own lot's terms in the place it's taken from:
- isn't ready, and the other lot's hold is shorter, or
- is damp with no warning yet, and the other lot has a longer damp limit or a higher damp moisture.

A different range or pace is no reason to refuse, so you can downgrade a lot. **The coffee is judged
only as it is at the blend.** After that its new lot's terms apply, even if it's wetted again.

## Limits
- After hours of rain on the coffee, a suggested pace can go the wrong way.
- A reading within 0.50 points keeps a hold that the real coffee may not have served.
- Stirring evens out water at once, so a little wet coffee that's mixed into dry can be ready after
  one hold.
- Coffee that's nearly dry, or read every few hours, may never get a suggestion.

## What's proved
A *pile* is the coffee that one lot has in one place. It has two *clocks*: its hold's *count* of
unbroken minutes in the target range, and its *damp time*. The proofs are about the moisture that the
library works out for each layer, which may not be the real coffee's.

- **Dry matter.** Moving, raking, covering and weather keep each lot's exactly. A move, a split, a
  blend or a discard takes exactly the stated grams from the named pile, and the first three put
  them in the named lot and place.
- **Other coffee.** Taking coffee from a pile leaves the rest of it with its layers, clocks and
  warning, and changes no other pile but the one that it joins. Adding a bed, covering one, and
  receiving or delivering a lot disturb no other coffee. A tarp changes nothing else about its bed,
  and no other call changes a bed.
- **Stirring.** Raking evens out the layers of just the sections that it's asked to. Coffee that's
  moved is mixed with what it joins, in proportion to their dry matter. Each mix keeps the water in
  the cores and on the surfaces, rounded down to a billionth of the dry matter.
- **Weather.** Every minute of a spell is applied to every pile, with its own lot's pace and its own
  bed. In a tank or the store, each layer keeps its water, and ready coffee stays ready.
- **Fog and rain.** At 100% humidity, with no sun or under a tarp, no layer loses any water. A layer
  that's given rain in a minute loses water only if the air takes more than that. Whether the
  weather's rain reaches a layer at all, and how much of it, is only tested.
- **Readiness.** A lot is reported ready, and can be delivered, exactly when each of its piles has
  every layer in range and a count of at least the set time. A minute counts only if it begins and
  ends with all of that pile's layers in range, and any other minute starts the count again. A lot
  is received with a count of 0. Raking, moving, splitting and blending never raise a count.
- **Terms.** A lot's range changes only by `set_range`, its pace only by `set_pace`, and its other
  terms never. `set_pace` changes the pace of all that lot's coffee, and nothing else. Blended coffee
  takes the terms of the lot that it joins.
- **New ranges.** `set_range` reaches all of a lot's coffee. It changes no other lot, and no weight,
  moisture, damp time, warning or last reading. If the new range includes the old one, each hold
  keeps its count and ready coffee stays ready. Otherwise each count starts again.
- **Readings.** After a reading, that pile has just that moisture and the same dry matter, and no
  other pile has changed. `expected` is the moisture that it had. Its water is scaled by one factor,
  made even or left alone, as NOTES.md says. Its clocks follow the two rules in "A morning's round".
  No reading or change of pace adds to a hold's count, takes back damp time or clears a warning.
  All of that is judged from the pile as it was before any reading that this one replaces.
  **A wrong reading that becomes final can still make a lot ready too soon.** One of 0% erases the
  differences between its layers.
- **Corrections.** Two readings of a pile in a row give just the answer and the farm that the second
  would alone. A minute, a raking, and coffee that leaves or joins the pile each make a reading
  final. A new pace or range doesn't, and applies to the pile as it was before the reading too. That
  a correction leaves no trace after a whole run of other calls is only tested.
- **Suggestions.** A suggested pace is the nearest to the formula in NOTES.md. There's none in the
  three cases in "A morning's round". That every other reading gets one is only tested. Coffee
  remembers its last reading, and its paces on a bed since, through weather, raking, moves, splits
  and blends. A mix remembers all its parts' paces, and their mean water at their last readings.
- **No easier terms.** No raking, move, split or blend leaves coffee that isn't ready with fewer
  minutes to hold. Until damp coffee has its warning, none gives it more minutes to its damp limit,
  or raises the moisture that counts as damp. Stirring it into drier coffee can still stop its clock.
- **Mixed clocks.** Moved coffee and the pile that it joins get exactly the lower count and the longer
  damp time of the two. The whole pile's count starts again if its range doesn't include the one
  that the coffee came from, or if rounding takes stirred coffee out of range. The pile has a warning
  only if either part had one, or its damp time is past its lot's limit. If a reading later adds
  damp time, the pile ends with the longest that either part would have had.
- **Sections.** A section never has two lots on it, or more dry matter than its size allows. The
  free space has every section with room, and gives just the room that a move there would find.
- **Warnings.** Each minute that begins or ends with a layer damp adds to that pile's damp time. A
  pile is in the warnings exactly when that time is past its limit, or some of it came with a
  warning. Weather, raking, moving, splitting and blending never take back damp time or clear a
  warning. A warning says "still damp" exactly when some layer is.
- **Reports.** A lot's report and its list of piles give the dry matter, weight, moisture and clocks
  of the coffee that's there. A pile's water is its layers' mean. Weight is rounded to the nearest
  gram for each pile, and moisture to the nearest hundredth of a percent.
- **Forecasts.** Any plan for a lot on the farm gets an answer, unless one of its numbers is out of
  range. The windows are in order, apart, and within the plan. What a forecast says about the present
  minute is true: whether the lot is ready, its weight if so, and whether it has a warning. A stage's
  chores leave each of the lot's sections under a tarp or not, just as it asks.
  **Every later date, weight and warning is only tested.**
- **Refusals.** Each call that changes a farm is accepted exactly when its numbers are in range and
  the rules allow it. A call that's refused changes nothing.
- No index is out of range and no arithmetic overflows, apart from counts of minutes, which are
  checked at run time.

The header that `stet release` writes gives each call's proved claims. Above `beds_Farm`, it lists
two claims as "not proved": that only `set_pace` and `set_range` change terms, and that a refused
call changes nothing. **Both are proved.** Stet's header says that of any claim that's made about
all of a type's methods at once, though a release fails if one is false. So each call that changes a
farm repeats those that apply to it, and the header lists them as proved there.

## What's only tested
The proofs take the first three of these as they are, so a slip in one would leave every claim true.
- The rest of what a minute on a bed does to a layer: that top layers dry faster, that drying falls
  off steadily as the air gets damper, that sun dries coffee even in saturated air, how much rain a
  layer catches, that a slower pace only stretches the time (to within 2%), what a roof or a tarp
  lets through, and how thickly a pile is spread. Some tests record a few days' figures, so that a
  change to the drying is noticed. None compares them with real coffee.
- That a layer's water is three parts core to one part surface.
- The ends of the ranges for beds, terms, weather and spells.
- That forecasts come true after the present minute. Generated plans are carried out on open, roofed
  and covered beds while other lots are worked on, and compared minute by minute. So is one long
  spell with many short ones.
- Whole days of work. Random ones are compared with a plain ledger, which reads every layer each
  minute and keeps its own clocks and last readings.
- Which problem a refusal names, and that the free space lists each section once, in order.
- The C interface and the planner, which test/hosts.sh builds and runs. The planner has to keep each
  promise to the minute and the gram, with about 40 different holds.
