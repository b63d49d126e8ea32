# Notes

## Rules that must always hold
1. **No coffee appears or vanishes.** Splitting, raking, moving, blending and drying keep dry
   matter exactly, in grams, and touch no other lot's.
2. **A lot is ready only when every layer has stayed within the target range for the set time.**
   No raking, moving, splitting or blending shortens the hold that coffee still owes. So no blend
   gives coffee that isn't ready a shorter hold. After `set_range`, no minute counts that was spent
   outside either the old range or the new one.
3. **Different lots never share a bed section** unless they were deliberately blended into one.
4. **No section is given more than it holds.**
5. **A lot that was left damp too long is warned about,** and no handling clears a warning, takes
   back damp time, or hides or puts off the warning of coffee that's damp. So no blend gives damp
   coffee easier damp terms before it has been warned about.
6. **A forecast comes true** if the weather and the work go as it was told, also when only the open
   beds are covered, so long as the lot gets no reading, new pace or new range meanwhile.
7. **A call that's refused changes nothing.**
8. **Without sun, coffee never loses water to saturated air,** and damper air never dries it faster.
9. **After a reading, that pile has just that moisture** and the same dry matter, and no other pile
   has changed.
10. **No reading or change of pace adds to a hold's count,** takes back damp time or clears a
    warning. That's judged as if replaced readings had never been entered.
11. **A lot's range changes only by `set_range`,** its pace only by `set_pace`, and its other terms
    never.
12. **Setting a range changes no other lot,** and no weight, moisture, damp time or warning.
13. **Widening a range, or setting the one that it already has, costs a lot no time.**
14. **A reading that's replaced leaves no trace, and nothing undoes one that's final.**
15. **If a reading finds a damp layer in coffee that had none, every minute since its last reading
    counts as damp.**

## Other rules
- A new lot's dry matter is rounded to the nearest gram, so its reported weight can differ from the
  scale's by a gram or two.
- A layer is judged by its moisture as it's reported, rounded to a hundredth of a percent.
- The hold and the damp time are counted for each place where a lot has coffee, in tanks and the
  store too. A lot is ready when all its places are, and stops being ready if any leaves the range.
- Mixed coffee has the shortest hold and the longest damp time of its parts, however small a part.
- Damp time is the total of the minutes above the lot's damp moisture, over the coffee's whole stay.
  A warning stays after the coffee has dried, since drying doesn't undo mold.
- Stirring evens out the water at once, so it can stop the damp clock, as a low reading can.
- A reading multiplies the water in each of a pile's cores and surfaces by one factor. The pile
  takes it evenly if it had no water at all, or if any of them would pass 80% by however little. A
  reading that equals `expected` leaves the water alone, but is still a reading.
- Taking even a gram from a pile makes its reading final, for what stays and for what goes. A spell
  of 0 minutes doesn't, and `rake_lot` doesn't in a tank or the store. Nor does splitting off a
  whole pile where it lies, so the reading can still be replaced under the new lot's id.
- A reading keeps the hold's count only if it's within 0.50 points of `expected`, and leaves every
  layer in range.
- When a reading adds damp time, no minute is counted twice. A mix gets the longest that any of its
  parts would have. A layer that's already damp keeps a reading from adding any, since the meter
  can't tell a shower from days of damp.
- The suggested pace is the lot's, times the water lost since the last reading after the correction,
  over that loss before it. It's rounded with halves up, and kept from 1 to 400.
- The last reading goes with the coffee, and `receive` gives the first. Its water is what the pile
  was left with, so after a reading that equals `expected`, it's the pile's own unrounded water. A
  mix has its parts' mean, by dry matter.
- Every minute on a section counts as one on a bed at that pace, even under a tarp. A pace that
  coffee had only in a tank or the store, or for no time, doesn't stop a suggestion.
- Blended coffee takes the terms and the pace of the lot that it joins. It keeps its hold only if
  the new range includes the old one. The library keeps no record of what went into a blend.
- A new range keeps each of the lot's holds if it includes the old range, and otherwise starts them
  all again. Setting the old range back doesn't restore them.
- A warning doesn't stop a lot from being ready or delivered. It ends when the coffee leaves.
- A lot's id is free again once all its coffee has been delivered, discarded, split or blended away.
- A section holds 350 g of dry matter for each square meter and millimeter of depth, wet or dry.
  Coffee is spread evenly over its whole section.
- A roof passes 70% of the sun and air, and a tarp no sun and 10% of the air. Neither passes rain.
- The humidity that slows drying is that among a layer's beans, which is lower where the sun warms
  them. Sun that warms a layer by less than 0.1 °C counts as none: under 7 W/m² on bare beans.
- A layer catches a quarter of the rain that comes down to it, and the rest drips through. Only what
  it catches makes up for the air. Past about 55% moisture, a surface keeps no more rain than that.
- A tarp covers a whole bed. Beds can't be removed or resized.
- A forecast stores ready sections in the order that `piles_of` lists them.
- Nothing is saved between runs. The same calls always give the same answers, so a planner can
  replay its own records.
- Each problem keeps its number in C, and a new one goes last.
