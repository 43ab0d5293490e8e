# pigplan

Plans a pig run in a wet gas line. It goes through each launch time and gas rate in a window, adds up
the liquid that the pig would sweep into the slug catcher, ranks the plans whose slug fits, and says
why each of the others fails.

    stet release -o out/pigplan
    out/pigplan examples/offshore.json

With no file, it reads standard input. The example prints [examples/offshore.out](examples/offshore.out),
which begins:

    Accepted 3 of 12 plans, best first. Volumes are in liters.
    Rank  Launch                       Sm3/h    Pig m/s   Trip     Oil   Water  Condensate     Slug  Drained  Spare
       1  2027-01-13T06:00:00+01:00  130,000  3.81-4.31  1h45m  12,994  34,651     108,282  155,927   13,304  7,377

Spare is the catcher's free volume, plus what drains while the slug arrives, less the slug. A plan is
accepted if that's 0 or more, and the plan with the most comes first.

The exit code is 0 if a plan was accepted, 1 if none was, 2 for input that can't be used, and 3 if
the output couldn't be written. A closed pipe, as with `| head`, ends it quietly with 141.

## The study
Start from a copy of [examples/offshore.json](examples/offshore.json). Each name ends in its unit.
Pressures are absolute, a standard cubic meter (Sm³) is at 1.01325 bar and 15 °C, and times are RFC
3339 with an offset.

| Part | What it gives |
|-|-|
| `line` | The pig's lowest and highest allowed speed, and the segments from launcher to catcher. Each has a name, a length along the pipe, an inside diameter, and its elevation at each end. |
| `gas` | Its specific gravity (air is 1), temperature, compressibility factor Z and Darcy friction factor. |
| `liquids` | For `oil`, `water` and `condensate`, how much comes with the gas and its density. Leave out any that isn't there. Also the surface tension of the mix. |
| `catcher` | The free volume and the drain rate, in whole liters. |
| `inlet_pressure` | A forecast of the pressure at the launcher, each entry of which holds until the next. `step_bar` is the size of the pressure steps at which holdup is worked out. `settle_min` is the settling time, in whole minutes from 0 to 1,000,000. It may be left out only if the forecast has one entry. |
| `window` | The first and last launch and the minutes between launches, and the lowest and highest gas rate and the step between rates. It can have up to 2,000,000 plans. |

### Choosing the settling time
A line doesn't shed its liquid the moment that its pressure changes. So a pressure that ended less
than `settle_min` before a launch, an *earlier pressure*, still counts toward that plan's slug. With
0, only the pressures that the pig meets count.

The line's liquid divided by the rate at which liquid enters is a fair start. At 78 bar and 130,000
Sm³/h, the example's line holds 174,167 L and takes in 4,680 L an hour. That's about 37 hours, and the
example allows 36. A lower gas rate takes longer, and one time serves for the whole window.

- The time is your estimate. The tool doesn't check it, and one that's too short can accept a plan
  that floods. An earlier pressure counts in full until the time is up, and then not at all.
- The line is taken as settled at the forecast's first pressure. So start the forecast at least the
  settling time before the first launch, unless the pressure was steady until then.

## The model
- The pig seals the pipe and moves with the gas behind it, whose pressure changes with friction and
  height. If its speed would leave the bounds anywhere, the plan is rejected without being tried.
- Each segment's holdup comes from the Beggs and Brill correlation, at the plan's rate and the
  segment's inlet pressure, rounded up to a step. It's cached under those three.
- The slug is all the liquid that the line holds in steady flow at that rate, and it arrives as fast
  as the pig displaces it.
- If the forecast changes before the pig is in, the speed has to be within bounds at each pressure,
  and the largest slug is paired with the fastest arrival.
- If the line held more at an earlier pressure, at the plan's rate, that's the slug. The speed bounds
  don't apply there, but a plan isn't tried if an earlier pressure can't carry its rate.

This is a steady-state estimate with no safety margin added, and it hasn't been compared with field
data. It's known to come out low in these cases:
- A line that has just been turned up from a lower rate holds more liquid than it says. The settling
  time allows for earlier pressures, and not for earlier rates.
- So can a long or steep fall. Give it as several segments, and keep `step_bar` small.
- With a great deal of liquid, the pig runs and the slug arrives faster than it says: by 0.3% in the
  example, and by about 5% at 500 m³ per million Sm³.

## What's proved, and what's only tested
These are proved of the search's outcome for every input, in any run that finishes. They take the
physics as given, so a pressure, speed, holdup, trip time or arrival rate is the one that the model
computes.
- **The window.** Each launch time at each gas rate is either ranked or rejected, exactly once, and
  no other plan is.
- **The pressures.** A pig meets the forecast pressure at its launch, and each later one that begins
  by the time that the longest of its trips so far would end. A plan is judged at those and at its
  earlier pressures, and at no others. With a settling time of 0, it has no earlier pressures.
- **The speeds.** No slug is worked out for a plan unless, at each pressure that its pig meets, the
  pig's speed is within the bounds at both ends of every segment.
- **Untried plans.** A plan is left untried only if a pressure that its pig meets breaks a bound or
  gives out, or failing that, if an earlier pressure gives out. The reason names the first segment
  where it does, and of earlier pressures, the earliest.
- **The slug.** It's the sum of every segment's holdup, each at the lowest pressure step that's at or
  above its inlet pressure, taken to 0.001 bar and as at most 10¹⁵ bar. Its oil, water and condensate
  are each that sum's, rounded up to a liter, and they add up to its total.
- **The caches.** A reused holdup is identical to a fresh calculation for the same segment, rate and
  pressure step. A reused trip or earlier slug is the same as a fresh one too.
- **The worst case.** A plan's slug is the largest among its earlier pressures and those that its pig
  meets. So it's never less than the line holds, at the plan's rate, at any pressure in force from the
  settling time before its launch until its pig is in. Its arrival rate and trip time are each the
  largest among the pressures that its pig meets, and its range of speeds covers them all. Drained and
  Spare follow from that slug and arrival rate.
- **The settling time.** A longer one never gives a plan more spare room, or gets a rejected plan
  accepted.
- **The catcher.** A plan is ranked only if its slug is no more than the free volume plus what drains
  while it arrives, and is said to flood only if it's more. Take any pressure in force during a ranked
  plan's trip or the settling time before it. Its slug, arriving at the steady rate of any pressure in
  force during the trip, doesn't overflow the catcher at any point.
- **The order.** Plans are ranked by spare room, then the smaller slug, the earlier launch and the
  lower rate. Rejected plans are in order of rate and then of launch.

Only tested:
- The gas physics. Pressures, speeds, trip times and arrival rates are compared with a separate
  model that goes down generated lines in short pieces. That model also checks that a pig which
  runs through changing pressures stays within its plan's speeds, time and arrival rate.
- The holdup in one segment, against worked values and the limits between flow patterns.
- Reading the study, printing the report and the exit codes.
- The count of holdups on the report's last line, and that they do get reused from one launch to the
  next.
- That the program doesn't panic, and that a long settling time doesn't make it much slower.

Checked as it runs: the input's ranges and order and the window's size, as they're read, and that no
slug or trip time comes out negative or infinite.
