# Reviews

## 2027-01-08, at 1df1385
**No bug found.** Five gaps are listed below for the owner.

### What I tried
All through C callers of the released library, which aren't committed.
- 40,000 random farms of 300 steps each, with extreme ids, beds, weights, terms and weather. After
  each step I checked dry matter, readiness, warnings and free space against my own records. All
  815,008 forecasts among them came true to the minute and the gram. Valgrind passed 80 such farms.
- The ticket's first case, and a range of one point at every moisture from 0% to 80%, held through
  moving, raking and mixing.
- 2,000 random spreads at every humidity. Damper air never left a layer drier.
- Lots with a known pace from 20 to 300, entered as 100, read each morning and given each suggested
  pace. Each was ready within three hours of its true time.
- Four threads forecasting and drafting from one farm, README.md's first example, and the planner
  with 107 holds from 1,500 to 20,000 minutes. It kept every promise that it made.
- Size. A 30-day forecast for one lot on 1,000 sections takes 5 s, a year's for one section 0.07 s,
  and listing the free space of 32,000 sections 0.5 s.

### Gaps, for the owner to decide
Each follows a ticket or NOTES.md, so none is a bug, but each could hurt. The worst is first. Terms,
weather and sections are the usual ones: 10% to 12% for 480 minutes, damp above 30% for at most
8,640, pace 100; 20 °C, 50% humidity and 6 km/h of wind; open, 200 by 100 cm and 40 mm deep.

1. **A mistyped reading of 0% can make wet coffee ready.** Leave 45,000 g at 53% unraked on a section
   for 15,941 minutes. It's at 11.90%, with its bottom layer at 15.08%. Enter 0%, as a blank field
   might, and at once the right 11.90%. Every layer is now 11.90%, and 480 minutes later the lot is
   ready. Without the 0% it isn't, and its bottom layer is at 14.67%. README.md warns only that a
   mistake can cost a hold or bring a warning. Should a reading of 0% be refused?
2. **A reading can miss days of damp.**
   - When it makes a layer damp, but isn't damp itself. Leave that lot for 10,080 minutes, with
     beans that really dry at pace 50. They read 29.71%, their bottom layer has been damp all week,
     and a lot entered at pace 50 has its warning. This one's bottom layer goes from 23.05% to
     37.48%, but its damp time stays 6,996, and the warning is 1,645 minutes away. A reading of
     30.01% brings it at once. Should a layer that's found damp be enough?
   - After a shower, as the owner has accepted. Keep 30,000 g at 29% under a tarp for 9,000 minutes
     at 95% humidity, and uncover it for 10. A reading of 35% gives 9,010 damp minutes and a warning.
     With 5 mm of rain an hour in those 10, it gives 8 damp minutes and no warning.
3. **A narrower range can lose a sale** (NOTES.md's open question). 100,000 g that has lain a week
   at 11.00% stops being ready when its range becomes 10.5% to 11.5%. On a bed it's worse. Leave
   45,000 g at 53% for 720 minutes, and rake it hourly for 270 hours. It's ready at 10.59%. With that
   range its forecast has no window, even with `stores_ready`, since it dries too far during the new
   hold. Moving it to the store at once saves it.
4. **Widening one lot's range can cost another its hold.** Two lots of 100,000 g at 11.00% are ready
   in their tanks. Widen the first to 10% to 12.5%, and blend 1 g of it into the second. All of the
   second has its 480 minutes to wait again. Without the widening it stays ready. NOTES.md's
   alternative for gap 3 bears on this too.
5. **A blend can still keep a warning from coming,** in two ways that the owner has accepted.
   - 100,000 g at 29% lies 9,000 minutes in its tank, and a reading of 35% warns. If it's first
     blended into 1,000 g at 29% with a damp limit of 43,200, that reading doesn't.
   - 10,000 g at 53%, a minute from its warning, is blended into 100,000 g at 20%. The mix isn't
     damp, so no warning comes.

### What's called proved
I planted seven slips in a scratch copy. The prover refused four: in a pile's moisture, in what counts
as damp, in `set_range`'s hold, and in noticing another pace. These three passed every proof:
- No rain reaches any layer. Nine tests fail. README.md called the rule about rain proved, but that
  proof is about one layer's step, and not about the rain that the step is given.
- No reading ever suggests a pace, because coffee starts with other paces on its record. Fifteen
  tests fail. README.md called it proved that a reading gets a suggestion in all but three cases.
- A forecast never foresees a warning. README.md already said that this is only tested.
