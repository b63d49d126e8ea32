# Notes

## Open questions
- **How fast does this farm's coffee really dry?** SPEC.md gives no measurements. The constants are
  estimates that dry 3 cm of washed parchment in one to two weeks. Each lot has a `pace_percent`
  to set against a moisture meter before anyone promises a date.
- **What is "damp too long"?** Here the planner gives each lot a moisture and a number of minutes.
  Damp time adds up over the coffee's whole stay, and the warning stays after it has dried, since
  drying doesn't undo mold.
- **Should the state outlive the planner's process?** SPEC.md doesn't say so, and nothing is saved.
  The same calls always give the same answers, so the planner can replay its own records.

## Rules that must always hold
1. **No coffee appears or vanishes.** Splitting, raking, moving, blending and drying keep dry
   matter exactly, in grams, and touch no other lot's.
2. **A lot is ready only when every layer has stayed within the target range for the set time.**
   No raking, moving, splitting or blending shortens that wait.
3. **Different lots never share a bed section** unless they were deliberately blended into one.
4. **No section is given more than it holds.**
5. **A lot that was left damp too long is warned about,** and no handling hides it.
6. **A forecast comes true** if the weather and the work go as it was told.
7. **A call that's refused changes nothing.**
