# pigplan

pigplan helps an engineer choose when to clean a wet gas pipeline, and at what gas rate, without
flooding the vessel at its far end.

Wet gas carries oil, water and condensate, and some of that liquid lies in the pipe. The amount that lies
in one segment of the pipe is its *holdup*. To clean the line, operators launch a *pig*, which is a plug
that the gas pushes along. The pig sweeps the liquid ahead of it into one mass, the *slug*. The slug
arrives in the *catcher*, a vessel that pumps drain, and floods it if there isn't enough room.

You give pigplan a *study*, which is a JSON file that describes the line, its fluids, the catcher and a
window of launch times and gas rates. Each launch time at each gas rate is a *plan*. pigplan works out
each plan's slug, ranks the plans whose slug fits, and says why each of the others fails.

Its answer is an estimate with no safety margin. Before you act on one, read the
[limits that can get a flood accepted](#limits-that-can-get-a-flood-accepted).

## Running it
With the Stet toolchain installed, run these two commands in this folder. The first builds the program,
and takes a minute or two, since it also proves and tests it. The second plans a run in a 25 km offshore
line, with three launch times and four gas rates.

    stet release -o out/pigplan
    out/pigplan examples/offshore.json

The second command prints this report:

    Accepted 3 of 12 plans, best first. Volumes are in liters.
    Rank  Launch                       Sm3/h    Pig m/s   Trip     Oil   Water  Condensate     Slug  Drained  Spare
       1  2027-01-13T06:00:00+01:00  130,000  3.81-4.31  1h45m  12,994  34,651     108,282  155,927   13,304  7,377
       2  2027-01-13T06:00:00+01:00  100,000  2.93-3.24  2h17m  13,650  36,398     113,744  163,792   18,622  4,830
       3  2027-01-13T06:00:00+01:00   70,000  2.05-2.23  3h18m  14,537  38,765     121,138  174,440   28,831  4,391

    Rejected 9:
    2027-01-11T06:00:00+01:00 at 70,000 Sm3/h not tried: pig too slow (1.73 < 2.00 m/s) in segment 1 (riser), with 78 bar at the launcher
    2027-01-12T06:00:00+01:00 at 70,000 Sm3/h floods the catcher by 12,167 L: slug 194,276 L > 150,000 L free + 32,109 L drained
    2027-01-11T06:00:00+01:00 at 100,000 Sm3/h floods the catcher by 7,752 L: slug 182,516 L > 150,000 L free + 24,764 L drained
    2027-01-12T06:00:00+01:00 at 100,000 Sm3/h floods the catcher by 11,766 L: slug 182,516 L > 150,000 L free + 20,750 L drained
    2027-01-11T06:00:00+01:00 at 130,000 Sm3/h floods the catcher by 6,298 L: slug 174,167 L > 150,000 L free + 17,869 L drained
    2027-01-12T06:00:00+01:00 at 130,000 Sm3/h floods the catcher by 9,307 L: slug 174,167 L > 150,000 L free + 14,860 L drained
    2027-01-11T06:00:00+01:00 at 160,000 Sm3/h floods the catcher by 3,819 L: slug 167,467 L > 150,000 L free + 13,648 L drained
    2027-01-12T06:00:00+01:00 at 160,000 Sm3/h not tried: pig too fast (5.15 > 5.00 m/s) in segment 3 (shelf), with 66 bar at the launcher
    2027-01-13T06:00:00+01:00 at 160,000 Sm3/h not tried: pig too fast (5.15 > 5.00 m/s) in segment 3 (shelf), with 66 bar at the launcher

    Segment holdups: 28 computed, 20 reused.

The best plan launches at 06:00 on the 13th, at 130,000 standard cubic meters of gas an hour. Its pig
runs at 3.81 to 4.31 m/s, and is in after 1 hour and 45 minutes, behind a slug of 155,927 L. The catcher
has 150,000 L free and drains 13,304 L while that slug arrives, which leaves 7,377 L to spare.

Spare is always the catcher's free volume, plus what drains while the slug arrives, less the slug and any
[backlog](#the-backlog) of liquid that's already waiting there. A plan is accepted if that's 0 or more,
and the plan with the most comes first. A plan that would take the pig outside its speed bounds is
rejected without being tried. The last line says how many holdups were computed, and how many were reused.

If you name no file, pigplan reads the study from standard input. Its exit code is 0 if a plan was
accepted, 1 if none was, 2 for input that can't be used, and 3 if the output couldn't be written. A closed
pipe, as with `| head`, ends it quietly with 141.

## Limits
The report warns of none of these. [The study](#the-study) explains the fields that they name.

### Limits that can get a flood accepted
The model can make a slug too small or too slow:
- **There's no safety margin.** This is a steady-state estimate, and it hasn't been compared with field
  data.
- **The holdup jumps where the correlation changes flow pattern.** In one small, lean line, the slug is
  236 L at 5,836 Sm³/h and 96 L at 5,837. So the ranking can favor a plan that's just past such an edge.
  Try the rates on either side of the one that you choose.
- **A long or steep fall can hold more than the tool says.** The tool doesn't cut up a segment, so give
  such a fall as several, and keep `step_bar` small.
- **A very wet line's slug arrives faster than the tool says,** and its pig runs faster too, since only
  the gas is taken to push the pig. The difference is 0.3% in the example, and about 5% at 500 m³ of
  liquid per million Sm³.
- **Without a history, earlier gas rates don't count.** A line that has just been turned up from a lower
  rate holds more liquid than the tool says. The settling time then allows only for earlier pressures.
- **The liquid that comes with the gas is taken as constant.** So the refill since the last pig misses a
  spell in which the gas was wetter.

The tool trusts what you give it:
- **The settling time is your estimate.** The tool doesn't check it, and one that's too short can accept
  a plan that floods. An earlier pressure counts in full until the time is up, and then not at all. One
  time serves for the whole window, though a lower gas rate takes longer to settle.
- **A line doesn't settle while it's shut in,** since no gas flows to carry its liquid out. The tool counts
  those minutes like any others, so add them to `settle_min`, with or without a history. After a shut-in
  of 47 hours, the example's 2,160 becomes 4,980.
- **The line is taken as settled at the forecast's first pressure,** and at a history's first rate. So
  start them at least the settling time before the first launch, unless they were steady until then.
- **What the last pig left behind is your estimate.** The tool doesn't check `left_l`, and one that's too
  low can accept a plan that floods.

An outage of the drain pumps can cost more room than the tool says:
- **The backlog stops at the launch.** If the pumps are out after the launch, and back before the slug
  arrives, what comes in between isn't added to it. If the catcher is nearly full, give the outage as
  lasting until the pig is in.
- **The times when a slug may be arriving have no margin.** So give an outage one at each end.

### Other dangers that it doesn't see
- **The pig may stall.** The slug's weight isn't in the model, so a pig may stall under a tall riser,
  which is an upright stretch of pipe, though its plan is accepted.
- **The catcher may overflow before a launch.** Nothing warns of a backlog that overflows the catcher and
  is cleared before a launch.

### Limits that err toward less room
- A shut-in is given as the rate before it, so the refill and the backlog count gas that didn't flow.
- The backlog is too large just after a pig, when the line is refilling and passes on less liquid. A last
  pig makes no difference to it.
- The backlog is also too large where the pumps clear it during the trip.

## The study
To write your own study, start from a copy of [examples/offshore.json](examples/offshore.json). Each name
ends in its unit. Pressures are absolute, a standard cubic meter (Sm³) is at 1.01325 bar and 15 °C, and
times are RFC 3339 with an offset.

| Part | What it gives |
|-|-|
| `line` | It has the pig's lowest and highest allowed speed, and the segments from the launcher, where the pig starts, to the catcher. Each has a name, a length along the pipe, an inside diameter, and its elevation at each end. |
| `gas` | It has the gas's specific gravity (air is 1), temperature, compressibility factor Z and Darcy friction factor. |
| `liquids` | For `oil`, `water` and `condensate`, it has the density and the *loading*, which is how much comes with the gas. Leave out any that isn't there. It also has the surface tension of the mix. |
| `catcher` | It has the free volume and the usual drain rate, in whole liters, and may have [`drain_changes`](#giving-an-outage-of-the-drain-pumps). |
| `inlet_pressure` | It has a forecast of the pressure at the launcher, each entry of which holds until the next. `step_bar` is the size of the pressure steps at which holdup is worked out. `settle_min` is the [settling time](#choosing-the-settling-time), in whole minutes from 0 to 1,000,000. It may be left out only if the forecast has one entry, and any history has one rate. |
| `window` | It has the first and last launch and the minutes between launches, and the lowest and highest gas rate and the step between rates. It can have up to 2,000,000 plans. |
| `history` | This part is optional. It has the [gas rates that the line runs at](#planning-from-the-lines-history) until a launch, and may have the last pig. |

### Choosing the settling time
A line doesn't shed its liquid the moment that its pressure changes. So a pressure that ended at a
launch, or less than `settle_min` before it, still counts toward that plan's slug. It's called an *earlier
pressure*. With a settling time of 0, only the pressures that the pig meets count.

The line's liquid divided by the rate at which liquid enters is a fair start. At 78 bar and 130,000
Sm³/h, the example's line holds 174,167 L and takes in 4,680 L an hour. That's about 37 hours, and the
example allows 36. Add the length of any shut-in, when no gas flows.

### Planning from the line's history
Without a `history`, the line is taken to be full, and to be running at the plan's rate already.
[examples/history.json](examples/history.json) gives one:

    "history": {
      "rates": [
        { "from": "2027-01-10T00:00:00+01:00", "sm3_h": 130000 },
        { "from": "2027-01-11T18:00:00+01:00", "sm3_h": 100000 }
      ],
      "last_pig": { "launched": "2027-01-11T01:00:00+01:00", "cleared": "2027-01-11T04:30:00+01:00", "left_l": 5000 }
    }

`rates` is the line's gas rate until a launch, when it changes to the plan's. Each holds until the
next. They have to be in time order, and to start no later than the first launch and the last pig's. A
rate can't be 0, so give a shut-in as the rate before it, and add its length to `settle_min`.

A *state* is a running rate and a forecast pressure in force together. A plan's states are the one at
its launch, and those that ended less than `settle_min` before it. Its slug is the most that the line
holds in any of them, at that state's own rate and pressure, since what enters after the launch is
behind the pig.

`last_pig` is optional. `cleared` is when it was in and its slug had drained, and no earlier launch is
tried. `left_l` is what it left behind, in whole liters from 0 to 1,000,000,000. A plan's *refill* is
that, plus the liquid that has come with the gas since `launched`. If the refill is less than the
states give, it's the slug. A line after the ranking then says how long the next pig may wait, as in
[examples/history.out](examples/history.out):

    Latest accepted launch: 2027-01-12T15:00:00+01:00 at 70,000 Sm3/h, with 1,309 L spare.

That's the latest in the window, with its best plan. Some earlier launches may still be rejected.

### Giving an outage of the drain pumps
Give the catcher a change for when the pumps go out, and another for when they're back:

    "catcher": {
      "free_volume_l": 135000,
      "drain_l_per_min": 2500,
      "drain_changes": [
        { "from": "2027-01-12T12:00:00+01:00", "drain_l_per_min": 0 },
        { "from": "2027-01-13T00:00:00+01:00", "drain_l_per_min": 2500 }
      ]
    }

The usual rate holds until the first change, and each change until the next. There may be any number,
in strict time order. A rate is from 0 to 1,000,000,000, and may be above the usual one, as with a
hired pump.

A plan takes the lowest drain rate in force while its slug may be arriving, which is at the end of the
trip. So pumps that go out after its launch count against it, and those that are back in time count
toward it. A flood's reason names any rate but the usual one. With this outage, the history example's
launch at 15:00 on the 12th gets:

    floods the catcher by 35,962 L: slug 160,162 L + 10,800 L backlog > 135,000 L free + 0 L drained, draining at 0 L/min

A slug may be arriving from when the pig could first have pushed it to the catcher until the pig is in.

### The backlog
Until a launch, liquid reaches the catcher as fast as it comes with the gas: at the running rates, or
without a history at the plan's rate. The *backlog* is 0 until the first drain change. From then it
grows by what comes in and shrinks by the drain rate in force. It never goes below 0, and has no upper
limit. So give `free_volume_l` as it is before that first change.

A plan takes the backlog at its launch, rounded up to a liter, and its Spare is less by that. A flood's
reason names a backlog if there is one. If any ranked plan has one, the ranking has a Backlog column.

## The model
- The pig seals the pipe and moves with the gas behind it, whose pressure changes with friction and
  height. If its speed would leave the bounds anywhere, the plan is rejected without being tried.
- Each segment's holdup comes from the Beggs and Brill correlation, at the plan's rate and the
  segment's inlet pressure, rounded up to a step. It's cached under those three.
- The slug is all the liquid that the line holds in steady flow at that rate, and it arrives as fast
  as the pig displaces it.
- If the forecast changes before the pig is in, the speed has to be within bounds at each pressure,
  and the largest slug is paired with the fastest arrival.
- If the line held more at an earlier pressure, at the plan's rate, that's the slug. The speed bounds
  don't apply there, but a plan isn't tried if an earlier pressure can't carry its rate.
- With a history, the slug comes from the plan's states and refill instead. Speeds, trip time and
  arrival rate are still those of the plan's rate. The speed bounds don't apply to a state, but a plan
  isn't tried if a state's pressure can't carry its running rate.

## What's proved, and what's only tested
The rules for choosing and ranking plans are proved, and so is that an accepted plan's slug fits. The
physics, the reading of the study and the printing of the report are only tested.

### Proved
The compiler proves these rules of the ranked and rejected plans, for every input, in any run that
finishes. They take your estimates and the physics as given. A pressure, speed, holdup, trip time or
arrival rate is the one that the model computes, and a slug finds the catcher as it was at the launch.

- **The window.** Each launch time at each gas rate is either ranked or rejected, exactly once, and
  no other plan is.
- **The pressures.** A pig meets the forecast pressure at its launch, and each later one that begins
  by the time that it's in. That time is the latest that any pressure met so far would give. Without a
  history, a plan is judged at those pressures and at its earlier ones, and at no others. With a
  settling time of 0, it has no earlier pressures.
- **The states.** With a history, a plan's states are those in force at any moment from the settling
  time before its launch until the launch, and no others.
- **The speeds.** No slug is worked out for a plan unless, at each pressure that its pig meets, the
  pig's speed is within the bounds at both ends of every segment.
- **The last pig.** No plan is tried that launches before the last pig is cleared.
- **Untried plans.** A plan is left untried only for one of these reasons, and gets the first that
  applies. A reason about speed or pressure names the first segment where it happens.
  1. The last pig isn't cleared.
  2. At a pressure that its pig meets, the pig breaks a speed bound or the pressure gives out.
  3. An earlier pressure gives out, or with a history, one of its states does. The earliest is named.
- **What the line holds.** It's the sum of every segment's holdup, with the oil, water and condensate
  each rounded up to a liter. A segment is judged at its inlet pressure, taken to the nearest 0.001 bar
  (and as at most 10¹⁵ bar) and then rounded up to a step.
- **The refill.** Each liquid is exactly its share of `left_l` plus what came with the gas at the
  running rates since the last pig's launch, rounded up to a liter.
- **The caches.** A reused holdup is identical to a fresh calculation for the same segment, rate and
  pressure step. A reused trip, earlier slug or state is the same as a fresh one too.
- **The slug.** With a history, it's exactly the lesser of the refill, if there is one, and the most
  that the line holds in the plan's states. Without one, it's the most that the line holds, at the
  plan's rate, at its earlier pressures and those that its pig meets. So it's then never less than at
  any pressure in force from the settling time before its launch until its pig is in. Either way, its
  oil, water and condensate add up to its total.
- **The worst case.** A plan's arrival rate and trip time are each the largest among the pressures
  that its pig meets, and its range of speeds covers them all. Drained and Spare follow from its slug,
  its backlog, its drain rate and that arrival rate.
- **The drain rate.** The rate in force is that of the last change to have begun, or else the usual
  one. A plan has the lowest that's in force while its slug may be arriving, so a ranked plan's Spare is
  the least room that any of them leaves. With no changes, it has the usual rate.
- **The backlog.** It's exactly what the rule above gives, taken a microsecond at a time from the first
  drain change to the launch, and rounded up to a liter. With no changes, it's 0.
- **Caution.** None of these ever gives a plan more spare room: a longer settling time, a lower drain
  rate (the usual one or a change's), a larger `left_l`, an earlier `launched`, or leaving out the last
  pig. The first two never get a rejected plan accepted, either.
- **The catcher.** A plan is ranked only if its backlog is no more than the free volume, and its slug is
  no more than the rest plus what drains while it arrives, at the plan's drain rate. It's said to flood
  only if one of them is more.
- **No overflow.** A ranked plan's slug, or any smaller one, doesn't overflow the catcher at any point
  as it comes in on top of the backlog. That's proved for a steady arrival, at any one pressure in force
  during the trip, and a steady drain, at any one rate in force while the slug may be arriving. A
  pressure or drain rate that changes as the slug comes in is only tested.
- **The order.** Plans are ranked by spare room, then the smaller slug, the earlier launch and the
  lower rate. Rejected plans are in order of rate and then of launch. The plan that's picked for the
  latest accepted launch is the best ranked of that launch, and no ranked plan launches later.

### Only tested
- Pressures, speeds, trip times and arrival rates are compared with a separate model of the gas, which
  goes down generated lines in short pieces. That model also checks that a pig which runs through
  changing pressures stays within its plan's speeds, time and arrival rate.
- The same model follows accepted plans' slugs into the catcher as the pressure and the drain rate
  change, and checks that each leaves the room that it shows. That tests the line's volume, and that a
  slug really comes in during the time when it's taken to be arriving.
- Generated studies with no drain changes check that a shut-in which is given as advised never leaves a
  later plan more room.
- The holdup in one segment is compared with worked values and the limits between flow patterns.
- Examples check the reading of the study, the printed report and the exit codes.
- Tests check the count of holdups on the report's last line, and that holdups do get reused from one
  launch to the next.
- Tests check that the program doesn't panic, that a long settling time doesn't make it much slower, that
  hourly rates don't make a week's plans slower, and that a by-the-minute forecast whose pressures repeat
  takes seconds.

### Checked as it runs
The input's ranges and order and the window's size are checked as the study is read. The program also
checks that no slug or trip time comes out negative or infinite.
