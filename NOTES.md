# Notes
README.md explains the words that are used here.

## Rules that must always hold
1. An accepted plan never floods the catcher: its slug and its backlog, in whole liters, are no more
   than the free volume plus what drains while the slug arrives. That holds at every drain rate that
   its slug may meet.
2. A reused holdup is the same as a fresh calculation for that segment, rate step and inlet pressure
   step.
3. No gas rate is tried that takes the pig outside the line's speed bounds.
4. A slug's oil, water and condensate add up to its total.
5. Every launch time and gas rate in the window is ranked, or rejected with a reason. A plan is left
   untried only if the last pig isn't cleared, its own pig would break a speed bound or run out of
   pressure, or the pressure gives out in one of its states. Without a history, its earlier pressures
   at its own rate take the place of the states.
6. No plan is ranked above one that leaves more room in the catcher.
7. What the line holds leaves out no segment's liquid. Without a history, a slug is never less than
   the line holds, at the plan's rate, at any pressure in force from the settling time before its
   launch until its pig is in. With one, it's exactly the lesser of its refill, if it has one, and the
   most that the line holds in its states.
8. More caution never gives a plan more spare room. That means a longer settling time, a lower drain
   rate (the usual one or a change's), a larger `left_l`, an earlier `launched` or no last pig. A longer
   settling time never gets a rejected plan accepted, either.

## Other rules that a user would notice
### Reading a study
- A name that the study doesn't have is refused, and so is a number outside its generous physical
  range, which the message gives. Lengths, elevations, pressures and liquid loadings take up to three
  decimal places, and speed bounds two.
- Each segment has to start at the elevation where the one before it ends, and can't rise or fall by
  more than its length.
- No two of the forecast's pressures, or of a history's rates, may begin at the same moment. The
  forecast has to be in time order, and to start no later than the first launch. A last pig's `cleared`
  has to be after its `launched`.
- The window's last launch and highest rate are tried only if a step lands on them.

### Judging a plan
- A speed exactly on a bound is allowed. Speeds are rounded outward to 0.01 m/s.
- The pressure *gives out* where it would fall below one atmosphere. A state that gives out stops a
  plan even if the refill would have been its slug.
- A last pig's `left_l` is shared among the liquids by their loadings. With no loadings there's no slug,
  whatever `left_l` is.
- A slug's total is the sum of three liquids that are each rounded up, so it can be up to 3 liters high.
  The arrival rate is rounded up to a whole liter a minute, and what drains is rounded down.
- What drains is never counted as more than the slug, so the spare room is at most the free volume less
  the backlog.
- A slug may be arriving from the time that its pig takes to displace the rest of the line. That's the
  line's volume less the slug, over the plan's arrival rate, in whole minutes rounded down. That moment
  counts, and so does the one when the pig is in.
- The backlog begins with the first drain change, even one that leaves the rate as it was. Before that
  it's 0, even if the usual rate can't keep up. It's rounded up once, and not for each liquid.

### The report
- Times are printed in the offset of the window's first launch, even across a clock change.
- The last line counts one holdup for each segment at each pressure of a tried plan, the earlier ones
  included. With a history, it counts one for each segment in each state of a tried plan instead. A
  state ends when its rate or its pressure does, even if the next entry has the same value.
- That line's split into computed and reused tells the work that was done. A segment's holdup is
  computed at most once for each gas rate and different pressure, or with a history, once for each
  different state. Those on the same step share it while it's in the cache, which keeps the latest
  100,000. Without a history, it has room for all those of the forecast entries that one pig meets, if
  that's more.

### Time and memory
- The largest window takes up to about 1.5 GB. The numbers of segments, forecast pressures and running
  rates have no limit.
- Time grows with the number of different pressures. 27,552 plans on 1,000 segments take under a second
  with a forecast entry for each minute, if a few pressures repeat. They take about 5 seconds with 800
  different pressures, and a minute if none repeats.
- Each gas rate looks up each of a history's states, so 10,000 gas rates on 17,000 states take about 12
  seconds.
- With a drain change every second, 2,000,000 plans on the example's line take about 3 seconds, against
  1 with none. Without a history, each gas rate also goes once through the changes before its last
  launch, which adds about a second for 1,000 rates and 120,000 changes.
