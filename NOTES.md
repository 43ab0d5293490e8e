# Notes

## Open questions about the spec
- **Should a backlog go on growing after the launch?** The ticket takes it at the launch. If the pumps
  are out then, and back before the slug arrives, what comes in between is counted only as part of the
  slug, and is credited with draining. One of the ticket's cases accepts a launch with the catcher just
  full and the pumps out for 30 more minutes, in which another 2,340 L would come. The program follows
  the ticket, and README.md gives the limit.
- **Should the report warn of a backlog that overflows the catcher before a launch?** A backlog has no
  upper limit. Once the pumps have cleared it, later plans are accepted and nothing mentions it.
- **Is the count of computed holdups one of the answers that must stay as before?** It's taken to report
  the work that was done. So if one gas rate needs more holdups than the cache keeps, the last line can
  split the same total differently between computed and reused than it used to.

## Rules that must always hold
1. An accepted plan never floods the catcher: its slug and its backlog, in whole liters, are no more
   than the free volume plus what drains while the slug arrives. That holds at every drain rate that
   its slug may meet.
2. A reused holdup is the same as a fresh calculation for that segment, rate step and inlet pressure
   step.
3. No gas rate is tried that takes the pig outside the line's speed bounds.
4. A slug's oil, water and condensate add up to its total.
5. Every launch time and gas rate in the window is accounted for: it's ranked, or rejected with a
   reason.
6. No plan is ranked above one that leaves more room in the catcher.
7. What the line holds leaves out no segment's liquid. Without a history, a slug is never less than
   the line holds, at the plan's rate, at any pressure in force from the settling time before its
   launch until its pig is in.
8. A plan is left untried only if the last pig isn't cleared, its own pig would break a speed bound or
   run out of pressure, or the pressure gives out in one of its states. Without a history, its earlier
   pressures at its own rate take the place of the states.
9. A longer settling time never gives a plan more spare room, or gets a rejected plan accepted.
10. With a settling time of 0, no pressure that ended by the launch plays any part in a plan.
11. With a history, a slug is exactly the lesser of its refill, if it has one, and the most that the
    line holds in its states.
12. A larger `left_l`, an earlier `launched` or no last pig never gives a plan more spare room.
13. Lowering the usual drain rate, or that of any change, never gives a plan more spare room.
14. Without `drain_changes`, there's no backlog, and every plan has the usual drain rate.

## Other rules that a user would notice
- A forecast pressure ends when the next entry begins. Without a history, it's an *earlier pressure*
  of a plan if it ended at the launch, or less than `settle_min` before it. Exactly `settle_min`
  before doesn't count.
- An earlier pressure counts only toward the slug. The speed bounds don't apply to it, and speeds,
  trip time and arrival rate come from the pressures that the pig meets.
- If earlier pressures can't carry a plan's rate, the reason names the earliest of them. A reason from
  the pig's own trip comes first.
- A *state* is a running rate and a forecast pressure in force together, and ends when either does,
  even if the next entry has the same value. Each list's first entry has always been in force. A
  plan's states are the one in force at its launch, which may begin just then, and those that ended
  less than `settle_min` before. The speed bounds don't apply to them.
- A plan's *refill* is the last pig's `left_l`, shared among the liquids by their loadings, plus what
  came with the gas at the running rates from `launched` to the launch. Each liquid is exact until
  it's rounded up to a liter. With no loadings there's no slug, whatever `left_l` is.
- With a history, the first reason to leave a plan untried is a launch before `cleared`, then its
  pig's own trip, and then the earliest state that gives out, even if the refill would be the slug.
- With a last pig, a line after the ranking gives the best plan of the latest accepted launch.
- A history's rates have to be in strict time order, and to start no later than the first launch and
  the last pig's. `cleared` has to be after `launched`. Several rates need a `settle_min`.
- The report's last line counts one holdup, computed or reused, for each segment at each pressure of
  a tried plan, the earlier ones included. With a history, it's for each segment in each state of a
  tried plan instead.
- A segment is judged at its own inlet pressure, rounded up to a step, by Beggs and Brill. The tool
  doesn't cut up a long one.
- Only the gas pushes the pig.
- Without a history, the line is taken to be full and to have been running at the plan's rate.
- The backlog begins with the first drain change, even one that leaves the rate as it was. Before that
  it's 0, even if the usual rate can't keep up. It's rounded up once, and not for each liquid.
- The catcher's usual drain rate holds until the first of its `drain_changes`, and each of those until
  the next. They have to be in strict time order, and their number has no limit.
- A plan takes the lowest drain rate in force while its slug may be arriving.
- A slug *may be arriving* from when its pig could first have pushed it to the catcher until the pig
  is in, both included. The first is the line's volume less the slug, over the plan's arrival rate, in
  whole minutes rounded down. A rate that holds for any part of that time is taken for all of it.
- A flood's reason ends with the plan's drain rate, unless that's equal to the usual one.
- A rate that breaks a speed bound is listed untried for that launch, with the reason.
- A window may have 2,000,000 plans, which take up to about 1.5 GB. More is refused.
- Plans rank by spare room, then by the smaller slug, the earlier launch and the lower rate.
  Rejected plans are listed by rate and then by launch.
- Each liquid is rounded up to a whole liter and the total is their sum, so it can be up to 3 liters
  high. The arrival rate is rounded up to a whole liter a minute, and what drains is rounded down.
- What drains is never counted as more than the slug, so the spare room is at most the free volume less
  the backlog. A backlog above the free volume floods at any drain rate.
- A speed exactly on a bound is allowed. Speeds are rounded outward to 0.01 m/s, and a rejection
  names the first segment that breaks a bound, which may not be the worst.
- A plan is also rejected, untried, if the pressure would fall below one atmosphere.
- A forecast pressure that begins at the very second that the pig is in counts toward its plan.
- The window's last launch and highest rate are tried only if a step lands on them.
- Times are printed in the offset of the window's first launch, even across a clock change.
- The forecast has to be in time order, and to start no later than the first launch.
- Each segment has to start at the elevation where the one before it ends, and can't rise or fall by
  more than its length.
- A name that the study doesn't have is refused, and so is a number outside its generous physical
  range, which the message gives. Lengths, elevations, pressures and liquid loadings take up to three
  decimal places, and speed bounds two.
- The numbers of segments and forecast pressures have no limit. Each gas rate works out each different
  pressure once, on every segment, and each plan then only looks up those that its pig meets. So 27,552
  plans on 1,000 segments take under a second with an entry for each minute, if a few pressures repeat.
  They take about 5 with 800 different pressures, and a minute if none repeats. A long settling time
  adds little.
- The number of running rates has no limit either. That week takes no longer with hourly rates than
  without a history. Each gas rate still looks up each state, so 10,000 gas rates on 17,000 states
  take about 12 seconds.
- Each plan looks at the drain changes that come while its slug may be arriving. With one every second,
  2,000,000 plans on the example's line take about 3 seconds, against 1 with none. Without a
  history, each gas rate also goes once through the changes before its last launch, for its backlogs.
  That adds about a second for 1,000 rates and 120,000 changes.
- A segment's holdup is computed at most once for each gas rate and different pressure, or with a
  history, once for each different state. Those on the same step share it while it's in the cache, which
  keeps the latest 100,000. Without a history, it has room for all those of the forecast entries that one
  pig meets if that's more.
