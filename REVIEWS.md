# Reviews

## 2027-01-08, at 1df1385
**No bug found.** Five gaps are listed below for the owner.

### What I tried
All through C callers of the released library, which aren't committed.
- 40,000 random farms of 300 steps each, with extreme ids, beds, weights, terms and weather. After
  each step I checked dry matter, readiness, warnings and free space against my own records. All
  815,008 forecasts among them came true to the minute and the gram. Valgrind passed 80 such farms.
- The ticket's first case, and a range of one point at every moisture from 0% to 80%, held through
  moving, raking and mixing.
- 2,000 random spreads at every humidity. Damper air never left a layer drier.
- Lots with a known pace from 20 to 300, entered as 100, read each morning and given each suggested
  pace. Each was ready within three hours of its true time.
- Four threads forecasting and drafting from one farm, README.md's first example, and the planner
  with 107 holds from 1,500 to 20,000 minutes. It kept every promise that it made.
- Size. A 30-day forecast for one lot on 1,000 sections takes 5 s, a year's for one section 0.07 s,
  and listing the free space of 32,000 sections 0.5 s.

### Gaps, for the owner to decide
Each follows a ticket or NOTES.md, so none is a bug, but each could hurt. The worst is first. Terms,
weather and sections are the usual ones: 10% to 12% for 480 minutes, damp above 30% for at most
8,640, pace 100; 20 °C, 50% humidity and 6 km/h of wind; open, 200 by 100 cm and 40 mm deep.

1. **A mistyped reading of 0% can make wet coffee ready.** Leave 45,000 g at 53% unraked on a section
   for 15,941 minutes. It's at 11.90%, with its bottom layer at 15.08%. Enter 0%, as a blank field
   might, and at once the right 11.90%. Every layer is now 11.90%, and 480 minutes later the lot is
   ready. Without the 0% it isn't, and its bottom layer is at 14.67%. README.md warns only that a
   mistake can cost a hold or bring a warning. Should a reading of 0% be refused?
2. **A reading can miss days of damp.**
   - When it makes a layer damp, but isn't damp itself. Leave that lot for 10,080 minutes, with
     beans that really dry at pace 50. They read 29.71%, their bottom layer has been damp all week,
     and a lot entered at pace 50 has its warning. This one's bottom layer goes from 23.05% to
     37.48%, but its damp time stays 6,996, and the warning is 1,645 minutes away. A reading of
     30.01% brings it at once. Should a layer that's found damp be enough?
   - After a shower, as the owner has accepted. Keep 30,000 g at 29% under a tarp for 9,000 minutes
     at 95% humidity, and uncover it for 10. A reading of 35% gives 9,010 damp minutes and a warning.
     With 5 mm of rain an hour in those 10, it gives 8 damp minutes and no warning.
3. **A narrower range can lose a sale** (NOTES.md's open question). 100,000 g that has lain a week
   at 11.00% stops being ready when its range becomes 10.5% to 11.5%. On a bed it's worse. Leave
   45,000 g at 53% for 720 minutes, and rake it hourly for 270 hours. It's ready at 10.59%. With that
   range its forecast has no window, even with `stores_ready`, since it dries too far during the new
   hold. Moving it to the store at once saves it.
4. **Widening one lot's range can cost another its hold.** Two lots of 100,000 g at 11.00% are ready
   in their tanks. Widen the first to 10% to 12.5%, and blend 1 g of it into the second. All of the
   second has its 480 minutes to wait again. Without the widening it stays ready. NOTES.md's
   alternative for gap 3 bears on this too.
5. **A blend can still keep a warning from coming,** in two ways that the owner has accepted.
   - 100,000 g at 29% lies 9,000 minutes in its tank, and a reading of 35% warns. If it's first
     blended into 1,000 g at 29% with a damp limit of 43,200, that reading doesn't.
   - 10,000 g at 53%, a minute from its warning, is blended into 100,000 g at 20%. The mix isn't
     damp, so no warning comes.

### What's called proved
I planted seven slips in a scratch copy. The prover refused four: in a pile's moisture, in what counts
as damp, in `set_range`'s hold, and in noticing another pace. These three passed every proof:
- No rain reaches any layer. Nine tests fail. README.md called the rule about rain proved, but that
  proof is about one layer's step, and not about the rain that the step is given.
- No reading ever suggests a pace, because coffee starts with other paces on its record. Fifteen
  tests fail. README.md called it proved that a reading gets a suggestion in all but three cases.
- A forecast never foresees a warning. README.md already said that this is only tested.

## 2027-01-08, a second review, at 5295086
**No bug found.** Six more gaps are listed below for the owner.

### What I tried
I looked where the first review didn't, through C callers that aren't committed.
- Three tickets' promises that answers wouldn't change. I built the library as it was before each,
  and gave both versions 5,000 random farms of 300 steps. Every answer matched: without `set_range`,
  without readings or new paces, and at 60% humidity or less with no rain and no easier terms.
- 5,000 such farms from an untidy caller: junk in padding and unused union members, a portion's own
  place as its destination, a null empty plan, and a farm moved by `memcpy` or replaced by its draft.
  The answers were a tidy caller's, from `stet build`, from `stet release`, and with the caller and
  runtime under the address and undefined-behavior sanitizers. The header also works from C++.
- The planner with every hold from 0 to 1,500 minutes, which kept all its promises, and README.md's
  `morning_round`.
- Lots with a known pace, read every 2 to 48 hours, after rain, and near the end of their drying.
- A 30-day forecast with 43,200 stages, among 100,000 beds or among 10,000 lots. Each took under
  0.1 s. Delivering those lots one by one took 1 s.

### Gaps, for the owner to decide
Each follows a ticket, NOTES.md or the header, so none is a bug. The worst is first. Terms, weather
and sections are the usual ones above. "True" figures come from a second lot at the beans' real pace.

1. **A mistyped low reading can lose a warning for good.** 100,000 g at 29% lies 9,000 minutes in its
   tank. A reading of 35% gives 9,000 damp minutes and a warning. Enter 3.5% by mistake, and at once
   the right 35%, and it has no damp time and no warning. README.md says that a mistake can bring a
   warning, but not that it can hide one. Should a second reading in the same minute replace the
   first? That would also close the first review's gap 1, which refusing 0% wouldn't: a mistyped
   74.94% makes that lot ready too.
2. **A forecast can't be told to cover just some of a lot's beds.** Put 90,000 g at 53% half on an
   open section and half on a roofed one. Rake and store ready sections hourly, and put a tarp on the
   open bed alone for the last 12 hours of every 24. It's ready at minute 24,000. A stage covers all
   of the lot's beds or none, so the two nearest plans say 19,260 and 31,440, which is over three
   days early or five days late. Passing the time on a `draft` is a way around it.
3. **After long rain, the suggested pace can go the wrong way.** 45,000 g at 53% is entered at pace
   100, and really dries at 70. It lies unraked and unread for 8 days, and then for a day at 100%
   humidity in 2 mm of rain an hour. It reads 48.35%, and the suggestion is 158. Raked hourly at that
   pace with no more readings, it's called ready when it's truly at 22.25%, against 15.53% if the
   suggestion is ignored. With daily readings and up to 12 hours of rain, none was above 75. Should
   rain since the last reading stop a suggestion?
4. **A reading can keep a hold that it has just shown wasn't served.** The same lot, really at pace
   96, is raked hourly for 14,560 minutes. `expected` is 11.64% and it reads 11.99%, which is within
   0.50 points. So it keeps a count of 580 and is ready, though it has truly been in range for one
   minute of its 480.
5. **Very wet coffee can be blended into a lot and sold 8 hours later.** Blend 3,000 g at 53% into
   100,000 g at 10.50%. Every layer is at once 11.74%, and 480 minutes later the lot is ready with
   no warning. The owner has accepted that stirring stops the damp clock, but this is readiness.
6. **Slow or often-read coffee never gets a suggestion,** since each reading starts the 10 g again.
   25,000 g at 15% is entered at pace 100, really dries at 50, and is raked hourly and read daily. It
   gets none, and is called ready at 11.70% when it's truly at 12.16%. Nor does 45,000 g at 53% get
   any if it's read every 4 hours, so all its forecasts use the wrong pace.
