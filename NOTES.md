# Notes

## Open questions about the spec
- **What does the launch time change?** The spec doesn't say. Here the engineer forecasts the line's
  inlet pressure, and the launch time decides which pressures the pig meets. The catcher's free
  volume is the same for every launch, and the time since the last pig plays no part.
- **Which holdup model?** The spec names none. This uses Beggs and Brill (1973), and takes the line
  to have settled at the plan's gas rate before the launch. A line that has just been turned up from
  a lower rate holds more liquid than that.
- **Whose inlet pressure is in the cache's key?** Here it's the segment's own, since pressure falls
  along the line.
- **What of a rate in the window that breaks the pig's speed bounds?** Here it isn't tried for that
  launch: no slug is worked out, and it's listed among the rejected plans with the reason.
- **What makes one plan better than another?** Here it's the room left in the catcher.

## Rules that must always hold
1. An accepted plan never floods the catcher: its slug, in whole liters, is no more than the free
   volume plus what drains while the slug arrives.
2. A reused holdup is the same as a fresh calculation for that segment, rate step and inlet pressure
   step.
3. No gas rate is tried that takes the pig outside the line's speed bounds.
4. A slug's oil, water and condensate add up to its total.
5. Every launch time and gas rate in the window is accounted for: it's ranked, or rejected with a
   reason.
6. No plan is ranked above one that leaves more room in the catcher.
