# Notes

README.md explains the words that are used here.

## Rules that must always hold
1. **No coffee appears or vanishes.** Splitting, raking, moving, blending and drying keep dry
   matter exactly, in grams, and touch no other lot's.
2. **Different lots never share a bed section** unless they were deliberately blended into one, and
   no section is given more than it holds.
3. **A lot is ready only when every layer has stayed within the target range for the set time.** No
   raking, move, split, blend, reading or new pace adds to a count, or shortens the hold that coffee
   still owes. After `set_range`, no minute counts that was spent outside either the old range or the
   new one. But widening a range, or setting the same one, costs no time.
4. **A lot that was left damp too long is warned about.** No handling, reading or new pace clears a
   warning or takes back damp time, and no handling hides or puts off the warning of coffee that's
   damp. If a reading finds a damp layer in coffee that had none, every minute since its last reading
   counts as damp.
5. **After a reading, that pile has just that moisture** and the same dry matter, and no other pile
   has changed. Nothing undoes a reading that's final. One that's replaced leaves no trace, so rules
   3 and 4 are judged as if it had never been entered.
6. **A lot's range changes only by `set_range`,** its pace only by `set_pace`, and its other terms
   never. Setting a range changes no other lot, and no weight, moisture, damp time or warning.
7. **Without sun, coffee never loses water to saturated air,** and damper air never dries it faster.
8. **A forecast comes true** if the weather and the work go as it was told, also when only the open
   beds are covered, so long as the lot gets no reading, new pace or new range meanwhile.
9. **A call that's refused changes nothing.**

## Other rules
### Lots and beds
- A new lot's dry matter is rounded to the nearest gram, so its reported weight can differ from the
  scale's by a gram or two.
- A lot's id is free again once all its coffee has been delivered, discarded, split or blended away.
- A section holds 350 g of dry matter for each square meter and millimeter of depth, wet or dry.
  Coffee is spread evenly over its whole section, in layers of equal dry matter.
- `piles_of` lists a lot's piles oldest first, so a place that's emptied and filled again goes last.
- Each problem keeps its number in C, and a new one goes last.

### Drying
- Above 60% humidity, drying falls off steadily, until at 100% only the sun dries coffee. Dry coffee
  takes up water from damp air.
- The humidity that counts is that among a layer's beans, which is lower where the sun warms them.
  Sun that warms a layer by less than 0.1 °C counts as none: under 7 W/m² on bare beans.
- A layer catches a quarter of the rain that comes down to it, and the rest drips through. What it
  catches makes up for what the air takes, however wet it is. Past about 55% moisture, a surface
  keeps no more rain than that.
- A roof passes 70% of the sun and air, and a tarp no sun and 10% of the air. Neither passes rain.
- A pace scales every flow of water but the rain, in any weather and under any shelter.

### Holds and damp time
- A layer is judged by its moisture as it's reported, rounded to a hundredth of a percent.
- Each pile has its own count and damp time, in tanks and the store too. A lot is ready when all its
  piles are, and stops being ready if any leaves the range.
- A warning stays after the coffee has dried, since drying doesn't undo mold, and ends when the
  coffee leaves the farm. It doesn't stop a lot from being ready or delivered.

### Mixing
- A mix has the lowest count and the longest damp time of its parts, and any part's warning, however
  small a part. Its water, now and at its last reading, is its parts' mean by dry matter. Its count
  starts again if rounding takes the stirred coffee out of range.
- Blended coffee takes the terms of the lot that it joins. It keeps its count only if the new range
  includes the old one.
- A blend that's otherwise sound is refused with `easier_terms` in two cases, which go by the pile
  that it takes from. That pile isn't ready, and the other lot's hold is shorter. Or it's damp with
  no warning yet, and the other lot has a longer damp limit or a higher damp moisture. A different
  range or pace is no reason to refuse.

### Readings
- A reading multiplies the water in each of a pile's cores and surfaces by one factor. The pile
  takes it evenly if it had no water at all, or if any of them would pass 80% by however little. A
  reading that equals `expected` leaves the water alone, but is still a reading.
- A reading keeps the count only if it's within 0.50 points of `expected`, and leaves every layer in
  range.
- When a reading adds damp time, no minute is counted twice. A mix gets the longest that any of its
  parts would have.
- The last reading goes with the coffee. `receive` gives the first, which is final at once. Its
  water is what the pile was left with, so after a reading that equals `expected`, it's the pile's
  own unrounded water.
- Taking even a gram from a pile makes its reading final, for what stays and for what goes. A spell
  of 0 minutes doesn't, nor does `rake_lot` in a tank or the store, nor splitting off a whole pile
  where it lies. Nor does a new pace or range, which stays set, with its usual effects, if the
  reading is then replaced.
- The suggested pace is the lot's, times the water that's found to be lost since the last reading,
  over the loss that was expected. It's rounded with halves up, and kept from 1 to 400.
- There's no suggestion if the expected loss is under 10 g for each 100 g of dry matter, if the
  coffee has lost nothing, or if any of it has since spent a minute on a section, even under a tarp,
  at a pace other than its lot's present one.

### Ranges
- A range includes both its ends, which may be equal. `set_range` is refused with `bad_terms` if
  either is outside 0% to 80% or the low is above the high, and then with `unknown_lot`.
- A new range applies to all of the lot's piles from that minute, and to later drafts and splits, but
  not to earlier ones. It keeps every count if it includes the old range, and otherwise starts them
  all again. It doesn't stir the coffee, or change its last reading.

### Forecasts
- A forecast judges each minute before that minute's chores, and stores ready sections in the order
  that `piles_of` lists them.
- Each stage puts the tarps on the lot's beds or takes them off, whatever is covered now. With
  `spares_roofed`, the roofed beds are uncovered, and only the open ones follow `is_covered`.
