# Coffee on the Drying Beds

This library tells a coffee farm when each lot can be promised to a buyer, and what it will weigh.
The farm's planner, a program in C, gives it the lots, the beds, the weather and the workers'
actions. The library dries the coffee layer by layer through sun, rain and raking. It reports
weights, readiness and free bed space, and warns about coffee that was left damp too long. The
planner keeps the orders and the calendar.

## How it sees a farm
A lot arrives in its own tank, dries on sections of the beds, and waits for its buyer in the store.
The coffee that one lot has in one of those places is a **pile**. Each pile has five layers. On a
bed, sun, wind and rain reach the top layer most, so a deep pile dries slowly and unevenly. Raking or
moving it mixes the layers. Tanks and the store keep out the air.

Each lot comes with its **terms**, which say three things.
- The lot is **ready** once every layer has stayed in a target range of moisture for a set time,
  which is called the **hold**. Each pile keeps a **count** of its unbroken minutes in that range.
- A pile is **damp** while any layer is above a set moisture. It gets a **warning** once its total
  **damp time** passes a limit.
- The lot's **pace** is how fast its beans dry. Washed parchment is 100. Without rain, pace 50 takes
  twice as long.

Weights are in grams, and time is in minutes. Moisture is in hundredths of a percent of the whole
weight, so 1150 is 11.5%. Amounts to move are in grams of **dry matter**, which is the coffee without
its water, and so doesn't change as it dries.

## Promise a date
This program, hosts/c/promise.c, receives a lot, spreads it and asks for a forecast. A forecast
follows a plan of **stages**, each of which is some chores and then a spell of weather. It returns
the **windows** of time in which the lot will be ready.

```c
#include <stdio.h>
#include "beds.h"

static int refused(beds_Problem problem) {
  beds_Str message = beds_Problem_message(problem);
  fprintf(stderr, "Refused: %.*s\n", (int)message.size, message.data);
  return 1;
}

static int promise(beds_Farm *farm) {
  enum { BED = 1, LOT = 7, HOURS = 21 * 24 };

  beds_Bed bed = {.sections = 3, .length_cm = 200, .width_cm = 100, .depth_mm = 30};
  beds_NothingOrProblem added = beds_Farm_add_bed(farm, BED, &bed);
  if (added.kind != beds_NothingOrProblem_ok) return refused(added.failed);

  // Receive 40 kg at 53% moisture. The buyer wants it to stay at 10% to 12% for 8 hours.
  beds_Terms terms = {.low = 1000, .high = 1200, .hold_minutes = 8 * 60, .damp_above = 3000,
                      .damp_limit_minutes = 6 * 24 * 60, .pace_percent = 100};
  beds_IntOrProblem dry_grams = beds_Farm_receive(farm, LOT, 40000, 5300, &terms);
  if (dry_grams.kind != beds_IntOrProblem_ok) return refused(dry_grams.failed);

  // Spread all of it on the bed's first section.
  beds_Portion all = {.lot = LOT, .from = {.kind = beds_Place_tank}, .dry_grams = dry_grams.ok};
  beds_Place section = {.kind = beds_Place_section, .section = {.bed = BED, .number = 0}};
  beds_NothingOrProblem moved = beds_Farm_move(farm, &all, &section);
  if (moved.kind != beds_NothingOrProblem_ok) return refused(moved.failed);

  // Plan three weeks. Each day has 8 hours of sun and raking, and then 16 under a tarp.
  beds_Weather sun = {.celsius = 27, .humidity_percent = 55, .sun_watts = 800, .wind_kmh = 6};
  beds_Weather dark = {.celsius = 16, .humidity_percent = 90, .wind_kmh = 2};
  beds_Stage day = {.stores_ready = true, .rakes = true, .minutes = 60, .weather = sun};
  beds_Stage night = {.is_covered = true, .minutes = 60, .weather = dark};
  beds_Stage plan[HOURS];
  for (int hour = 0; hour < HOURS; hour++) plan[hour] = hour % 24 < 8 ? day : night;

  beds_ForecastOrProblem forecast = beds_Farm_forecast(farm, LOT, (beds_StageSlice){plan, HOURS});
  if (forecast.kind != beds_ForecastOrProblem_ok) return refused(forecast.failed);
  if (forecast.ok.windows.size == 0) {
    puts("It can't be promised on this plan.");
  } else {
    beds_Window window = forecast.ok.windows.data[0];
    int minutes = window.first_minute;
    printf("Promise %.1f kg in %d days, %d hours and %d minutes.\n", window.weight_grams / 1000.0,
           minutes / 1440, minutes / 60 % 24, minutes % 60);
  }
  if (forecast.ok.warning_minute.is_some) puts("It will have been damp too long.");
  beds_drop_Forecast(&forecast.ok);
  return 0;
}

int main(void) {
  beds_Farm farm;
  beds_Farm_new(&farm);
  int status = promise(&farm);
  beds_drop_Farm(&farm);
  return status;
}
```

To build and run it, you need `stet` and a C compiler. Run these commands in this folder.

```sh
stet build --lib c beds.stet -o dist/c
cc -O2 -iquote dist/c hosts/c/promise.c dist/c/beds_rt.c dist/c/libbeds.a -pthread -o dist/promise
dist/promise
```

The last one prints this line.

```text
Promise 21.0 kg in 7 days, 8 hours and 14 minutes.
```

**Read [Limits](#limits) before you promise real coffee.** To ship the library, build it with
`stet release` in place of `stet build`, which also runs the proofs and tests. For a larger example,
build hosts/c/planner.c in the same way. It has four lots competing for six sections.

## The other calls
| To | Call `beds_Farm_` |
|-|-|
| Set up, and take in a lot | `new`, `add_bed`, `receive` |
| Record work | `move`, `split`, `blend`, `rake`, `rake_lot`, `set_covered` |
| Record weather | `pass_time` |
| Adjust a lot to the moisture meter | `measure`, `set_pace` |
| Change a lot's target range for a new buyer | `set_range` |
| See how things stand | `report`, `piles_of`, `free_space`, `warnings` |
| Look ahead, or try something on a copy of the farm | `forecast`, `draft` |
| Take coffee off the farm | `deliver`, `discard` |

The header, dist/c/beds.h, documents each call, and NOTES.md has the finer rules. A bad number or an
impossible action is refused with a `beds_Problem`. Free each list, forecast and farm with its
`beds_drop_` function.

To keep the forecasts close to the real coffee, take a sample from each pile's whole depth every
morning, and give the meter's **reading** to `measure`. That scales the pile's water to match. It
returns the moisture that it `expected`, and may suggest a pace. Measure all of a lot's sections,
then call `set_pace`, and then forecast again. A surprising reading can start a hold again, or bring
a warning at once.

If you mistype a reading, enter the right one at once. It replaces the one before, as if that had
never been entered. So if you take several samples, enter their mean. A reading becomes **final**,
and can't be replaced, once a minute passes, that pile is raked, or coffee leaves or joins it.

## Limits
**Forecasts**
- **The drying rates are estimates, and haven't been compared with real coffee.** Check each lot
  against a meter before you promise a date.
- A window may be only minutes long, and its weight is for its first minute. If you round a promise
  to the hour, check that it's still inside the window, and expect another weight.
- A forecast leaves coffee in its tank, so spread it first, on a `draft` if you like.
- A stage can cover all of a lot's beds, none, or with `spares_roofed` just the open ones.

**Readings**
- A wrong reading that becomes final can make a lot ready too soon, or keep a warning from coming.
  One of 0% erases the differences between the layers.
- A reading within 0.50 points of `expected` keeps a hold that the real coffee may not have served.
- One damp layer keeps a reading from adding damp time, since the meter can't tell a shower from
  days of damp. So if coffee has been damp unawares, and a shower wets its top just before it's
  read, those days are never counted.
- A suggested pace is a rough guide, which puts the whole surprise down to the pace. After hours of
  rain on the coffee, it can go the wrong way.
- Coffee that's nearly dry, or is read every few hours, may never get a suggestion.

**Mixing and new ranges**
- Stirring evens out water at once. So a little wet coffee that's mixed into dry stops gaining damp
  time, may never get its warning, and can be ready after one hold.
- A blend judges coffee only as it is at that minute. After that its new lot's terms apply, even if
  it's wetted again or found to have been damp. No record is kept of what went into a blend.
- One gram can start a whole pile's hold again, if it hasn't held or comes from a wider range.
- A range that's narrower at either end starts the hold again, even if every layer is inside it, and
  coffee on a bed may dry too far meanwhile. Setting the old range back doesn't undo that, so try a
  buyer's range on a `draft` first.

**The farm and the program**
- A farm holds up to 1,000 tonnes of dry matter, moisture goes up to 80%, and a spell lasts up to
  366 days. The header gives every other number's range.
- A tarp covers a whole bed. Beds can't be removed or resized.
- Nothing is saved between runs. The same calls always give the same answers, so a planner can
  replay its own records.
- While a call changes a farm, no other thread may use it.
- A `kind` that isn't one of the header's constants aborts the program, as running out of memory
  does.
- A 30-day forecast for a lot on five sections takes about 25 ms. Running 200 lots on 1,000 sections
  for 30 days takes about 2 s at pace 100, and 3 s at any other. A slow machine can take three times
  as long.

## What's proved
`stet prove --thorough` proves these rules for every farm and every input. They're about the moisture
that the library works out, which may not be the real coffee's.

- **No coffee appears or vanishes.** A move, a split, a blend or a discard takes exactly the stated
  dry matter from the named pile, and the first three put it in the named lot and place. The coffee
  that's left behind and all other piles lie as they did. Raking, covering, readings and weather
  keep each pile's dry matter.
- **A section never holds two lots, or more than its size allows.** The free space gives just the
  room that a move would find. Nothing about a bed ever changes but its tarp.
- **A lot is ready, and can be delivered, exactly when every pile is in range and has served its
  hold.** A count starts at 0. A minute adds to it only if it begins and ends with every layer in
  range, and any other minute starts it again.
- **A pile has a warning exactly when its damp time is past its limit, or some of it came with
  one.** Each minute that begins or ends with a layer damp adds to that time.
- **Handling can't hurry a hold or hide a warning.** No raking, move, split or blend raises a count,
  takes back damp time or clears a warning. None shortens the hold of coffee that isn't ready, or
  gives easier damp terms to damp coffee that has no warning yet.
- **Stirring keeps the water,** apart from rounding in the billionths, and evens out just the piles
  that were raked or moved into. A mix gets the count, the damp time and the last reading that
  NOTES.md gives.
- **Every minute of weather reaches every pile,** at its own pace and on its own bed. In a tank or
  the store, each layer keeps its water, and ready coffee stays ready. At 100% humidity, with no sun
  or under a tarp, no layer loses water. A layer that's given rain loses water only if the air takes
  more than that.
- **A reading gives its pile just that moisture, and changes no other.** Its effects on the water,
  the hold and the damp time are those in NOTES.md. Beyond undoing a reading that it replaces, it
  never raises a count, takes back damp time or clears a warning. Two readings in a row give just
  what the second would alone, and a minute, a raking or a move makes one final. A pace is suggested
  only when NOTES.md allows it, and follows the formula there.
- **A lot's terms change only by `set_pace` and `set_range`.** Each reaches all of that lot's coffee
  and changes nothing else, except that a range which doesn't include the old one starts its counts
  again.
- **Reports describe the coffee that's there,** to the nearest gram for each pile and the nearest
  hundredth of a percent.
- **A forecast is right about the present minute,** and its windows are in order, apart and within
  the plan. Any plan whose numbers are in range gets an answer.
- **A call that changes a farm is accepted exactly when its numbers are in range and the rules allow
  it.** One that's refused changes nothing.
- **No index is out of range, and no arithmetic overflows,** apart from counts of minutes, which are
  checked at run time.

A released header lists each call's proved claims. It marks the two about all of a farm's methods as
"not proved", as Stet does with any claim of that kind. Both are proved, and each call repeats those
that apply to it.

## What's only tested
`stet test --thorough --scripts` runs the tests.

- **Every date, weight and warning that a forecast gives after the present minute is only tested.**
  Random plans are carried out on open, roofed and covered beds while other lots are worked on, and
  are compared minute by minute. So is one long spell with many short ones.
- The rest of what a minute on a bed does is tested. That includes how depth, sun, humidity, pace
  and shelter change the drying, and whether and how much rain reaches a layer. A slower pace is
  tested to only stretch the time, to within 2%. A slip in any of those would leave every proof
  true.
- The proofs also take for granted that a layer's water is three parts bean core to one part
  surface, and where the ranges for beds, terms, weather and spells end. Tests check those.
- Tests check that a replaced reading leaves no trace when other calls come in between, and that
  each reading which should get a suggested pace does.
- Random days of work are compared with a plain ledger, which keeps its own grams, counts, damp
  times and last readings.
- Tests check which problem a refusal names, and the order of the piles and the free space.
- test/hosts.sh tests the C interface, and runs the example above as it's shown. The larger planner
  has to keep each promise to the minute and the gram, with about 40 different holds.
