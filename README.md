# pigplan

Plans a pig run in a wet gas line. It goes through each launch time and gas rate in a window, adds up
the liquid that the pig would sweep into the slug catcher, ranks the plans whose slug fits, and says
why each of the others fails.

    stet release -o out/pigplan
    out/pigplan examples/offshore.json

With no file, it reads standard input. The example prints [examples/offshore.out](examples/offshore.out),
which begins:

    Accepted 3 of 12 plans, best first. Volumes are in liters.
    Rank  Launch                       Sm3/h    Pig m/s   Trip     Oil   Water  Condensate     Slug  Drained  Spare
       1  2027-01-13T06:00:00+01:00  130,000  3.81-4.31  1h45m  12,994  34,651     108,282  155,927   13,304  7,377

Spare is the catcher's free volume, plus what drains while the slug arrives, less the slug and any
[backlog](#the-backlog). A plan is accepted if that's 0 or more, and the plan with the most comes first.

The exit code is 0 if a plan was accepted, 1 if none was, 2 for input that can't be used, and 3 if
the output couldn't be written. A closed pipe, as with `| head`, ends it quietly with 141.

## The study
Start from a copy of [examples/offshore.json](examples/offshore.json). Each name ends in its unit.
Pressures are absolute, a standard cubic meter (Sm³) is at 1.01325 bar and 15 °C, and times are RFC
3339 with an offset.

| Part | What it gives |
|-|-|
| `line` | The pig's lowest and highest allowed speed, and the segments from launcher to catcher. Each has a name, a length along the pipe, an inside diameter, and its elevation at each end. |
| `gas` | Its specific gravity (air is 1), temperature, compressibility factor Z and Darcy friction factor. |
| `liquids` | For `oil`, `water` and `condensate`, how much comes with the gas and its density. Leave out any that isn't there. Also the surface tension of the mix. |
| `catcher` | The free volume and the usual drain rate, in whole liters, and perhaps `drain_changes`. See [below](#giving-an-outage-of-the-drain-pumps). |
| `inlet_pressure` | A forecast of the pressure at the launcher, each entry of which holds until the next. `step_bar` is the size of the pressure steps at which holdup is worked out. `settle_min` is the settling time, in whole minutes from 0 to 1,000,000. It may be left out only if the forecast has one entry, and any history has one rate. |
| `window` | The first and last launch and the minutes between launches, and the lowest and highest gas rate and the step between rates. It can have up to 2,000,000 plans. |
| `history` | Optional. The gas rates that the line runs at until a launch, and perhaps the last pig. See [below](#planning-from-the-lines-history). |

### Choosing the settling time
A line doesn't shed its liquid the moment that its pressure changes. So a pressure that ended less
than `settle_min` before a launch, an *earlier pressure*, still counts toward that plan's slug. With
0, only the pressures that the pig meets count.

The line's liquid divided by the rate at which liquid enters is a fair start. At 78 bar and 130,000
Sm³/h, the example's line holds 174,167 L and takes in 4,680 L an hour. That's about 37 hours, and the
example allows 36. A lower gas rate takes longer, and one time serves for the whole window.

- The time is your estimate. The tool doesn't check it, and one that's too short can accept a plan
  that floods. An earlier pressure counts in full until the time is up, and then not at all.
- A line doesn't settle while it's shut in, since no gas flows to carry its liquid out. The tool counts
  those minutes like any others, so add them to `settle_min`, with or without a history. After a shut-in
  of 47 hours, the example's 2,160 becomes 4,980. Without that, a plan that floods can be accepted.
- The line is taken as settled at the forecast's first pressure. So start the forecast at least the
  settling time before the first launch, unless the pressure was steady until then.

### Planning from the line's history
Without a `history`, the line is taken to be full, and to be running at the plan's rate already.
[examples/history.json](examples/history.json) gives one:

    "history": {
      "rates": [
        { "from": "2027-01-10T00:00:00+01:00", "sm3_h": 130000 },
        { "from": "2027-01-11T18:00:00+01:00", "sm3_h": 100000 }
      ],
      "last_pig": { "launched": "2027-01-11T01:00:00+01:00", "cleared": "2027-01-11T04:30:00+01:00", "left_l": 5000 }
    }

`rates` is the line's gas rate until a launch, when it changes to the plan's. Each holds until the
next. They have to be in time order, and to start no later than the first launch and the last pig's.

A *state* is a running rate and a forecast pressure in force together. A plan's states are the one at
its launch, and those that ended less than `settle_min` before it. Its slug is the most that the line
holds in any of them, at that state's own rate and pressure, since what enters after the launch is
behind the pig. The line is taken as settled at each list's first entry.

`last_pig` is optional. `cleared` is when it was in and its slug had drained, and no earlier launch is
tried. `left_l` is what it left behind, in whole liters from 0 to 1,000,000,000. A plan's *refill* is
that, plus the liquid that has come with the gas since `launched`. If the refill is less than the
states give, it's the slug. A line after the ranking then says how long the next pig may wait, as in
[examples/history.out](examples/history.out):

    Latest accepted launch: 2027-01-12T15:00:00+01:00 at 70,000 Sm3/h, with 1,309 L spare.

That's the latest in the window, with its best plan. Some earlier launches may still be rejected.

- `left_l` is your estimate. The tool doesn't check it, and one that's too low can accept a plan that
  floods.
- The liquid loadings are constant, so the refill misses a spell in which the gas was wetter.
- A rate can't be 0, so give a shut-in as the rate before it, and add its length to `settle_min`, since
  [a line doesn't settle while it's shut in](#choosing-the-settling-time). The refill and the backlog
  then count gas that didn't flow, which errs toward less room.

### Giving an outage of the drain pumps
Give the catcher a change for when the pumps go out, and another for when they're back:

    "catcher": {
      "free_volume_l": 135000,
      "drain_l_per_min": 2500,
      "drain_changes": [
        { "from": "2027-01-12T12:00:00+01:00", "drain_l_per_min": 0 },
        { "from": "2027-01-13T00:00:00+01:00", "drain_l_per_min": 2500 }
      ]
    }

The usual rate holds until the first change, and each change until the next. There may be any number,
in strict time order. A rate is from 0 to 1,000,000,000, and may be above the usual one, as with a
hired pump.

A plan takes the lowest drain rate in force while its slug may be arriving, which is at the end of the
trip. So pumps that go out after its launch count against it, and those that are back in time count
toward it. A flood's reason names any rate but the usual one. With this outage, the history example's
launch at 15:00 on the 12th gets:

    floods the catcher by 35,962 L: slug 160,162 L + 10,800 L backlog > 135,000 L free + 0 L drained, draining at 0 L/min

A slug may be arriving from when the pig could first have pushed it to the catcher until the pig is in.
Those times have no margin, so give an outage one at each end.

### The backlog
Until a launch, liquid reaches the catcher as fast as it comes with the gas: at the running rates, or
without a history at the plan's rate. The *backlog* is 0 until the first drain change. From then it
grows by what comes in and shrinks by the drain rate in force. It never goes below 0, and has no upper
limit. So give `free_volume_l` as it is before that first change.

A plan takes the backlog at its launch, rounded up to a liter, and its Spare is less by that. A flood's
reason names a backlog if there is one. If any ranked plan has one, the ranking has a Backlog column.

- It errs toward less room just after a pig, when the line is refilling and passes on less liquid. A
  last pig makes no difference to it.
- It also errs toward less room where the pumps clear the backlog during the trip.
- It errs toward more room if the pumps are out after the launch, and back before the slug arrives.
  What comes in between isn't added to it. If the catcher is nearly full, give the outage as lasting
  until the pig is in.

## The model
- The pig seals the pipe and moves with the gas behind it, whose pressure changes with friction and
  height. If its speed would leave the bounds anywhere, the plan is rejected without being tried.
- Each segment's holdup comes from the Beggs and Brill correlation, at the plan's rate and the
  segment's inlet pressure, rounded up to a step. It's cached under those three.
- The slug is all the liquid that the line holds in steady flow at that rate, and it arrives as fast
  as the pig displaces it.
- If the forecast changes before the pig is in, the speed has to be within bounds at each pressure,
  and the largest slug is paired with the fastest arrival.
- If the line held more at an earlier pressure, at the plan's rate, that's the slug. The speed bounds
  don't apply there, but a plan isn't tried if an earlier pressure can't carry its rate.
- With a history, the slug comes from the plan's states and refill instead. Speeds, trip time and
  arrival rate are still those of the plan's rate. The speed bounds don't apply to a state, but a plan
  isn't tried if a state's pressure can't carry its running rate.

This is a steady-state estimate with no safety margin added, and it hasn't been compared with field
data. It's known to come out low in these cases:
- Without a history, a line that has just been turned up from a lower rate holds more liquid than it
  says. The settling time then allows for earlier pressures, and not for earlier rates.
- So can a long or steep fall. Give it as several segments, and keep `step_bar` small.
- With a great deal of liquid, the pig runs and the slug arrives faster than it says: by 0.3% in the
  example, and by about 5% at 500 m³ per million Sm³.

## What's proved, and what's only tested
These are proved of the search's outcome for every input, in any run that finishes. They take your
estimates and the physics as given. A pressure, speed, holdup, trip time or arrival rate is the one that
the model computes, and a slug finds the catcher as it was at the launch.

The rules:
- **The window.** Each launch time at each gas rate is either ranked or rejected, exactly once, and
  no other plan is.
- **The pressures.** A pig meets the forecast pressure at its launch, and each later one that begins
  by the time that it's in. That time is the latest that any pressure met so far would give. Without a
  history, a plan is judged at those pressures and at its earlier ones, and at no others. With a
  settling time of 0, it has no earlier pressures.
- **The states.** With a history, a plan's states are those in force at any moment from the settling
  time before its launch until the launch, and no others.
- **The speeds.** No slug is worked out for a plan unless, at each pressure that its pig meets, the
  pig's speed is within the bounds at both ends of every segment.
- **The last pig.** No plan is tried that launches before the last pig is cleared.
- **Untried plans.** A plan is left untried only for one of these reasons, and gets the first that
  applies. A reason about speed or pressure names the first segment where it happens.
  1. The last pig isn't cleared.
  2. At a pressure that its pig meets, the pig breaks a speed bound or the pressure gives out.
  3. An earlier pressure gives out, or with a history, one of its states does. The earliest is named.
- **What the line holds.** It's the sum of every segment's holdup, with the oil, water and condensate
  each rounded up to a liter. A segment is judged at its inlet pressure, taken to the nearest 0.001 bar
  (and as at most 10¹⁵ bar) and then rounded up to a step.
- **The refill.** Each liquid is exactly its share of `left_l` plus what came with the gas at the
  running rates since the last pig's launch, rounded up to a liter.
- **The caches.** A reused holdup is identical to a fresh calculation for the same segment, rate and
  pressure step. A reused trip, earlier slug or state is the same as a fresh one too.
- **The slug.** With a history, it's exactly the lesser of the refill, if there is one, and the most
  that the line holds in the plan's states. Without one, it's the most that the line holds, at the
  plan's rate, at its earlier pressures and those that its pig meets. So it's then never less than at
  any pressure in force from the settling time before its launch until its pig is in. Either way, its
  oil, water and condensate add up to its total.
- **The worst case.** A plan's arrival rate and trip time are each the largest among the pressures
  that its pig meets, and its range of speeds covers them all. Drained and Spare follow from its slug,
  its backlog, its drain rate and that arrival rate.
- **The drain rate.** The rate in force is that of the last change to have begun, or else the usual
  one. A plan has the lowest that's in force while its slug may be arriving, so a ranked plan's Spare is
  the least room that any of them leaves. With no changes, it has the usual rate.
- **The backlog.** It's exactly what the rule above gives, taken a microsecond at a time from the first
  drain change to the launch, and rounded up to a liter. With no changes, it's 0.
- **Caution.** None of these ever gives a plan more spare room: a longer settling time, a lower drain
  rate (the usual one or a change's), a larger `left_l`, an earlier `launched`, or leaving out the last
  pig. The first two never get a rejected plan accepted, either.
- **The catcher.** A plan is ranked only if its backlog is no more than the free volume, and its slug is
  no more than the rest plus what drains while it arrives, at the plan's drain rate. It's said to flood
  only if one of them is more.
- **No overflow.** A ranked plan's slug, or any smaller one, doesn't overflow the catcher at any point
  as it comes in on top of the backlog. That's proved for a steady arrival, at any one pressure in force
  during the trip, and a steady drain, at any one rate in force while the slug may be arriving. A
  pressure or drain rate that changes as the slug comes in is only tested.
- **The order.** Plans are ranked by spare room, then the smaller slug, the earlier launch and the
  lower rate. Rejected plans are in order of rate and then of launch. The plan that's picked for the
  latest accepted launch is the best ranked of that launch, and no ranked plan launches later.

Only tested:
- The gas physics. Pressures, speeds, trip times and arrival rates are compared with a separate
  model that goes down generated lines in short pieces. That model also checks that a pig which
  runs through changing pressures stays within its plan's speeds, time and arrival rate.
- The line's volume, and that a slug really comes in during the time when it's taken to be arriving.
  The same model follows accepted plans' slugs into the catcher as the pressure and the drain rate
  change, and checks that each leaves the room that it shows.
- That a shut-in which is given as advised never leaves a later plan more room, with no drain changes.
- The holdup in one segment, against worked values and the limits between flow patterns.
- Reading the study, printing the report and the exit codes.
- The count of holdups on the report's last line, and that they do get reused from one launch to the
  next.
- That the program doesn't panic, that a long settling time doesn't make it much slower, that hourly
  rates don't make a week's plans slower, and that a by-the-minute forecast whose pressures repeat takes
  seconds.

Checked as it runs: the input's ranges and order and the window's size, as they're read, and that no
slug or trip time comes out negative or infinite.
