# pigplan

Plans a pig run in a wet gas line. It goes through each launch time and gas rate in a window, adds up
the liquid that the pig would sweep into the slug catcher, ranks the plans whose slug fits, and says
why each of the others fails.

    stet release -o out/pigplan
    out/pigplan examples/offshore.json

With no file, it reads standard input. The example prints [examples/offshore.out](examples/offshore.out),
which begins:

    Accepted 3 of 12 plans, best first. Volumes are in liters.
    Rank  Launch                       Sm3/h    Pig m/s   Trip     Oil   Water  Condensate     Slug  Drained  Spare
       1  2027-01-11T12:00:00+01:00  130,000  3.81-4.31  1h45m  12,994  34,651     108,282  155,927   13,304  7,377

Spare is the catcher's free volume, plus what drains while the slug arrives, less the slug. A plan is
accepted if that's 0 or more, and the plan with the most comes first.

The exit code is 0 if a plan was accepted, 1 if none was, 2 for input that can't be used, and 3 if
the output couldn't be written.

## The study
Start from a copy of [examples/offshore.json](examples/offshore.json). Each name ends in its unit.
Pressures are absolute, a standard cubic meter (Sm³) is at 1.01325 bar and 15 °C, and times are RFC
3339 with an offset.

| Part | What it gives |
|-|-|
| `line` | The pig's lowest and highest allowed speed, and the segments from launcher to catcher. Each has a name, a length along the pipe, an inside diameter, and its elevation at each end. |
| `gas` | Its specific gravity (air is 1), temperature, compressibility factor Z and Darcy friction factor. |
| `liquids` | For `oil`, `water` and `condensate`, how much comes with the gas and its density. Leave out any that isn't there. Also the surface tension of the mix. |
| `catcher` | The free volume and the drain rate, in whole liters. |
| `inlet_pressure` | A forecast of the pressure at the launcher, each entry of which holds until the next. `step_bar` is the size of the pressure steps at which holdup is worked out. |
| `window` | The first and last launch and the minutes between launches, and the lowest and highest gas rate and the step between rates. |

## The model
- The pig seals the pipe and moves with the gas behind it, whose pressure changes with friction and
  height. If its speed would leave the bounds anywhere, the plan is rejected without being tried.
- Each segment's holdup comes from the Beggs and Brill correlation, at the plan's rate and the
  segment's inlet pressure, rounded up to a step. It's cached under those three.
- The slug is all the liquid that the line holds in steady flow at that rate, and it arrives as fast
  as the pig displaces it.
- If the forecast changes before the pig is in, the speed has to be within bounds at each pressure,
  and the largest slug is paired with the fastest arrival.

This is a steady-state estimate with no safety margin added, and it hasn't been compared with field
data. A line that has just been turned up from a lower rate holds more liquid than it says.

## What's proved, and what's only tested
Proved for every input, in any run that finishes:
- A plan is ranked only if its slug is no more than the free volume plus what drains while it
  arrives, and is said to flood only if it's more. A slug that fits and arrives at a steady rate
  doesn't overflow the catcher partway through, either.
- A holdup from the cache is identical to a fresh calculation for the same segment, rate and
  pressure.
- A slug is worked out only for a trip whose computed speeds are within the bounds in every segment.
- A slug's oil, water and condensate add up to its total.
- Each plan listed for the window is either ranked or rejected, exactly once, and no plan is ranked
  above one with more spare room.

Only tested: the physics that gives the pressures, speeds, holdups and arrival rate; adding the
holdups up into a slug; picking the pressure step and the forecast pressures that a pig meets;
listing the window's plans; breaking ties; reading the study; and printing the report. The input's
ranges are checked as it's read.
