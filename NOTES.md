# Notes

## Open questions about the spec
The first four can each let through a plan that a finer model would reject.
- **How soon after a fall in pressure may a pig be launched?** Here it's at once: the line is taken
  to shed its extra liquid in no time. In the example, at 130,000 Sm³/h, a launch at 09:59 floods
  the catcher by 9,307 L, and one at 10:00, as the pressure falls, is ranked first with 7,377 L
  spare. Ties go to the earlier launch, so that's the one that comes top. The alternative is a
  settling time in the study, for which an earlier pressure's liquid still counts. The example's
  line holds some 37 hours of its liquid, and any settling time over 2 hours leaves it no plan.
- **May a long segment be judged by its inlet alone?** Here it is, but pressure rises on the way
  down a fall. The example's fluids at 78 bar and 110,000 Sm³/h, on 30 km of 400 mm pipe that fall
  1,500 m, give 161,091 L as one segment and 166,613 L as a hundred. The alternative is for the tool
  to cut long segments up.
- **Which way is a pressure rounded to its step?** Here it's up, which usually gives more holdup. It
  doesn't on a steep fall: at 10.01 bar and 16,000 Sm³/h, 10 km that fall 1,630 m give 593 L with a
  step of 0.5 bar and 804 L with 0.001. The alternative is the larger holdup of a step's two ends,
  at twice the work.
- **Does the liquid behind the pig push it too?** Here only the gas does. Counting the liquid would
  raise the pig's speed and the slug's arrival rate by 0.3% in the example, and by about 5% at
  500 m³ per million Sm³.
- **What does the launch time change?** The spec doesn't say. Here the engineer forecasts the line's
  inlet pressure, and the launch time decides which pressures the pig meets. The catcher's free
  volume is the same for every launch, and the time since the last pig plays no part.
- **Which holdup model?** The spec names none. This uses Beggs and Brill (1973), and takes the line
  to have settled at the plan's gas rate before the launch. A line that has just been turned up from
  a lower rate holds more liquid than that.
- **Whose inlet pressure is in the cache's key?** Here it's the segment's own, since pressure falls
  along the line.
- **What of a rate in the window that breaks the pig's speed bounds?** Here it isn't tried for that
  launch: no slug is worked out, and it's listed among the rejected plans with the reason.
- **What makes one plan better than another?** Here it's the room left in the catcher.
- **How large may a window be?** Here it's 2,000,000 plans, which take up to about 1.5 GB. More is
  refused, so that a slip in a date or a step can't use up the machine's memory.

## Rules that must always hold
1. An accepted plan never floods the catcher: its slug, in whole liters, is no more than the free
   volume plus what drains while the slug arrives.
2. A reused holdup is the same as a fresh calculation for that segment, rate step and inlet pressure
   step.
3. No gas rate is tried that takes the pig outside the line's speed bounds.
4. A slug's oil, water and condensate add up to its total.
5. Every launch time and gas rate in the window is accounted for: it's ranked, or rejected with a
   reason.
6. No plan is ranked above one that leaves more room in the catcher.
7. A slug leaves out no segment's liquid, and a plan leaves out no pressure that's forecast before
   its pig is in.
8. A plan is left untried only if its pig would break a speed bound or run out of pressure.

## Other rules that a user would notice
- Plans with the same spare room are ranked by the smaller slug, then the earlier launch, then the
  lower rate. Rejected plans are listed by rate and then by launch.
- Each liquid is rounded up to a whole liter and the total is their sum, so it can be up to 3 liters
  high. The arrival rate is rounded up to a whole liter a minute, and what drains is rounded down.
- What drains is never counted as more than the slug, so the spare room is at most the free volume.
  That doesn't change which plans are accepted.
- A speed exactly on a bound is allowed. Speeds are rounded outward to 0.01 m/s, and a rejection
  names the first segment that breaks a bound, which may not be the worst.
- A plan is also rejected, untried, if the pressure would fall below one atmosphere.
- A forecast pressure that begins at the very second that the pig is in counts toward its plan.
- The window's last launch and highest rate are tried only if a step lands on them.
- Launch times are printed in the offset of the window's first launch, even across a clock change.
- The forecast has to be in time order, and to start no later than the first launch.
- Each segment has to start at the elevation where the one before it ends, and can't rise or fall by
  more than its length.
- A name that the study doesn't have is refused, and so is a number outside its generous physical
  range, which the message gives. Lengths, elevations, pressures and liquid loadings take up to three
  decimal places, and speed bounds two.
- The numbers of segments and forecast pressures have no limit. Time grows with the plans, times the
  segments, times the pressures that one trip meets. So 27,552 plans on 1,000 segments take about 4
  seconds if the forecast changes every 6 hours, and about 90 if it changes every 5 minutes.
- A segment's holdup is computed at most once for each rate and forecast period. The cache keeps the
  latest 100,000, or all of one plan's if that's more.
