# Notes

## Open questions about the spec
- **What does the launch time change?** The spec doesn't say. Here the engineer forecasts the line's
  inlet pressure, and the launch time decides which pressures the pig meets. The catcher's free
  volume is the same for every launch, and the time since the last pig plays no part.
- **Which holdup model?** The spec names none. This uses Beggs and Brill (1973), and takes the line
  to have settled at the plan's gas rate before the launch. A line that has just been turned up from
  a lower rate holds more liquid than that.
- **Whose inlet pressure is in the cache's key?** Here it's the segment's own, since pressure falls
  along the line.
- **Which way is a pressure rounded to its step?** Here it's up, which usually gives more holdup. It
  doesn't always: on a steep fall at 30 bar, one more bar gave a segment 13% less. So keep the step
  small.
- **What of a rate in the window that breaks the pig's speed bounds?** Here it isn't tried for that
  launch: no slug is worked out, and it's listed among the rejected plans with the reason.
- **What makes one plan better than another?** Here it's the room left in the catcher.

## Rules that must always hold
1. An accepted plan never floods the catcher: its slug, in whole liters, is no more than the free
   volume plus what drains while the slug arrives.
2. A reused holdup is the same as a fresh calculation for that segment, rate step and inlet pressure
   step.
3. No gas rate is tried that takes the pig outside the line's speed bounds.
4. A slug's oil, water and condensate add up to its total.
5. Every launch time and gas rate in the window is accounted for: it's ranked, or rejected with a
   reason.
6. No plan is ranked above one that leaves more room in the catcher.
7. A slug leaves out no segment's liquid, and a plan leaves out no pressure that's forecast before
   its pig is in.
8. A plan is left untried only if its pig would break a speed bound or run out of pressure.

## Other rules that a user would notice
- Plans with the same spare room are ranked by the smaller slug, then the earlier launch, then the
  lower rate. Rejected plans are listed by rate and then by launch.
- Each liquid is rounded up to a whole liter and the total is their sum, so it can be up to 3 liters
  high. The arrival rate is rounded up to a whole liter a minute, and what drains is rounded down.
- What drains is never counted as more than the slug, so the spare room is at most the free volume.
  That doesn't change which plans are accepted.
- A speed exactly on a bound is allowed. Speeds are rounded outward to 0.01 m/s, and a rejection
  names the first segment that breaks a bound, which may not be the worst.
- A plan is also rejected, untried, if the pressure would fall below one atmosphere.
- A forecast pressure that begins at the very second that the pig is in counts toward its plan.
- The window's last launch and highest rate are tried only if a step lands on them.
- Launch times are printed in the offset of the window's first launch, even across a clock change.
- The forecast has to be in time order, and to start no later than the first launch.
- Each segment has to start at the elevation where the one before it ends, and can't rise or fall by
  more than its length.
- A name that the study doesn't have is refused, and so is a number outside its generous physical
  range, which the message gives. Lengths, elevations, pressures and liquid loadings take up to three
  decimal places, and speed bounds two.
- The numbers of segments and plans have no limit. Time grows with their product, and memory with
  the number of plans.
