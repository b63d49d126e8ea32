# Notes

## Open questions
- **How fast does this farm's coffee really dry?** SPEC.md gives no measurements. The constants are
  estimates that dry 3 cm of washed parchment in one to two weeks. Each lot has a `pace_percent`
  to set against a moisture meter before anyone promises a date.
- **What is "damp too long"?** Here the planner gives each lot a moisture and a number of minutes.
  Damp time adds up over the coffee's whole stay, and the warning stays after it has dried, since
  drying doesn't undo mold.
- **Should a blend into a lot with easier terms be allowed?** Here it is, and the coffee is judged
  by its new lot's terms, even if that lot was one gram. So 100 kg that still needs its 8 hours is
  ready at once in a lot with no hold, and coffee that's a minute from a warning gets its new lot's
  longer limit. Its damp time isn't counted again against the new lot's damp moisture either. The
  alternatives are to refuse such a blend, which rules out downgrading a lot, or to have the coffee
  carry its stricter terms along.
- **Should the state outlive the planner's process?** SPEC.md doesn't say so, and nothing is saved.
  The same calls always give the same answers, so the planner can replay its own records.

## Rules that must always hold
1. **No coffee appears or vanishes.** Splitting, raking, moving, blending and drying keep dry
   matter exactly, in grams, and touch no other lot's.
2. **A lot is ready only when every layer has stayed within the target range for the set time.**
   No raking, moving, splitting or blending adds to the time that it has stayed there. Only a blend
   changes the range or the time that's asked of it.
3. **Different lots never share a bed section** unless they were deliberately blended into one.
4. **No section is given more than it holds.**
5. **A lot that was left damp too long is warned about,** by that lot's terms, and no handling
   clears a warning or takes back damp time.
6. **A forecast comes true** if the weather and the work go as it was told.
7. **A call that's refused changes nothing.**
8. **Without sun, coffee never loses water to saturated air,** and damper air never dries it faster.

## Other rules
- A new lot's dry matter is rounded to the nearest gram, so its reported weight can differ from the
  scale's by a gram or two.
- A layer is judged by its moisture as it's reported, rounded to a hundredth of a percent.
- The hold and the damp time are counted for each place where a lot has coffee, in tanks and the
  store too. A lot is ready when all its places are, and stops being ready if any leaves the range.
- Mixed coffee has the shortest hold and the longest damp time of its parts, however small a part.
- Mixing evens out the water at once. So a little wet coffee that's stirred into dry coffee reads as
  their mean, and gains no more damp time unless that mean is damp.
- Blended coffee takes the terms and the pace of the lot that it joins. It keeps its hold only if
  the new range includes the old one. The library keeps no record of what went into a blend.
- A warning doesn't stop a lot from being ready or delivered. It ends when the coffee leaves.
- A lot's id is free again once all its coffee has been delivered, discarded, split or blended away.
- A section holds 350 g of dry matter for each square meter and millimeter of depth, wet or dry.
  Coffee is spread evenly over its whole section.
- A roof passes 70% of the sun and air, and a tarp no sun and 10% of the air. Neither passes rain.
- The humidity that slows drying is that among a layer's beans, which is lower where the sun warms
  them. Sun that warms a layer by less than 0.1 °C counts as none: under 7 W/m² on bare beans.
- A layer catches a quarter of the rain that comes down to it, and the rest drips through. Only what
  it catches makes up for the air. Past about 55% moisture, a surface keeps no more rain than that.
- A tarp covers a whole bed. Beds can't be removed or resized.
- A forecast stores ready sections in the order that `piles_of` lists them.
