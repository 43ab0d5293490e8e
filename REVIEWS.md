# Reviews

## 2027-01-07, of 5858451
One bug, which is slowness. No answer broke the rules as the ticket and the notes give them.

### What was tried
- 3,000 drawn studies (143,608 plans), with and without histories, last pigs and drain changes, against
  a separate model written for this review. Every verdict, slug, Spare, speed, trip time and latest
  launch agreed, and so did the ranking's order.
- 12,000 studies at the ends of the input's ranges. None panicked.
- Odd input: names given twice or misspelled, nulls, numbers out of range, one moment in two offsets,
  the years 1 and 9999, control characters, a study cut short or given twice, a link, a pipe and a full
  disk. Each was read rightly or refused with a message.
- Windows of 2,000,000 plans, which took at most 5 s and 1.5 GB, and a running rate for each minute of
  five weeks, which took 9 s.

### Bug: a forecast with an entry for each minute takes minutes, even if the pressure never changes
**Input.** The tests' own week of 27,552 plans on 1,000 segments, at a steady 66 bar:

    . test/helpers.sh
    large_study 10080 2160 > once.json
    large_study 1 2160 | sed -E 's/"bar": [0-9]+/"bar": 66/' > each_minute.json

**Right answer.** Both in seconds. They describe the same week, and need the same 26,000 holdups. A
forecast that's exported from a simulator may well have a row for each minute, and SPEC.md has the tool
reuse its results for conditions that it has already seen.

**What it did.** `once.json` took 0.5 s, and `each_minute.json` took 171 s. The reports are the same but
for the count of holdups reused. A like study that went round five pressures took 228 s, on a busy
machine. NOTES.md admits that time grows with the pressures that a trip meets, but here it meets one.

### For the owner to decide
These follow the ticket or the notes, but could hurt a user. The report warns of none of them. Times are
in January 2027, at +01:00.

1. **Spare and the ranking can count on pumps that will be out.** In examples/offshore.json, set the
   free volume to 175,000 L and stop the pumps from 07:00 on the 13th. Ranks 1 to 3 launch at 06:00 that
   day and show 32,377, 29,830 and 29,391 L spare. Nothing drains when their slugs arrive, so they really
   leave 19,073, 11,208 and **560 L**. Rank 4 leaves 21,181 L, more than any of them. The ticket asks for
   this, but it goes against rule 6 in NOTES.md. Should an accepted plan take the lowest rate too?
2. **The free volume stays the same through an outage.** In that study, stop the pumps from 06:00 on the
   12th instead. The launch a day later at 130,000 Sm³/h is accepted with 19,073 L spare. But the line is
   taken to be full, so it has passed 4,680 L an hour into the catcher, some 112,000 L, with no pump
   running. The ticket leaves the free volume unchanged. Should it, where the pumps are out for long?
3. **With no history, the line is taken to be at the plan's rate already.** The best plan of
   examples/offshore.json shows 7,377 L spare at 130,000 Sm³/h. Given a history of 70,000 Sm³/h, it floods
   by 9,557 L. Should a window with several rates need a history?
4. **A slug can be less than `left_l`.** In examples/history.json, set `left_l` to 400,000 and the free
   volume to 150,000 L. Five plans are accepted, with slugs of 174,167 L at most, though the engineer has
   said that more than twice that is in the line. Should that be refused, or count in full?
5. **Nothing has a margin.** In examples/offshore.json, a launch at 21:59 on the 12th at 130,000 Sm³/h
   floods by 9,307 L, and one a minute later has 7,377 L spare, as the settling time runs out. In
   examples/history.json, pumps that are out from 15:01 to 17:59 on the 12th leave the 15:00 launch
   accepted, with its slug due from 18:03. And a steep fall given as one segment held up to 5% less than
   the same fall in 100 pieces.
6. **The program departs from the ticket, on the safe side.** With the pumps out from 17:00 on the 12th,
   the 15:00 launch of examples/history.json is rejected, where the rate at its launch would accept it.
   That looks right, and NOTES.md asks about it. But an outage of one second, at 18:10, also rejects it,
   as flooding by 25,162 L. That second costs 42 L, and the plan had 1,309 L spare.

## 2027-01-07, of 066d972
A second look at the same code, where the first didn't go. One more bug, which is slowness too. No answer
broke the rules as the ticket and the notes give them.

### What was tried
- Some 75 ways to write a number, a time or the file: exponents, quoted numbers, commas, odd offsets,
  fractions of a second, escaped names, a byte order mark, UTF-16, deep nesting, and the report as input.
  Each was read rightly or refused with a message.
- The 24 given cases, which all gave the right output and exit code, in the released program too.
- Other large shapes: 200,000 segments, a million drain changes, a million running rates, and a week in
  which every plan is stopped at the last segment. Each took about a second or less. The tests' week on
  20,000 segments took 13 s.
- The holdup correlation's constants, by reading. The slug as the gas rate and the loading rise in small
  steps, and 1,500 drawn lines as one segment, as 100, and at a finer pressure step.
- README.md's advice and the limits that it names, which gave the list below.

### Bug: a long settling time takes minutes, for a single launch at a steady pressure
**Input.** The tests' 1,000 segments at 66 bar, with an entry for each minute of a week, and one launch
at its end, at 201 rates:

    . test/helpers.sh
    edit='s/"bar": [0-9]+/"bar": 66/; s/"first": "[^"]*"/"first": "2027-01-17T23:45:00Z"/'
    edit="$edit"'; s/"step": 5000/"step": 1000/'
    large_study 1 0 | sed -E "$edit" > unsettled.json
    large_study 1 10080 | sed -E "$edit" > a_week.json

**Right answer.** Both in seconds, since they need the same 133,000 holdups. NOTES.md says that "a long
settling time adds little", and the ticket that added it said that it "mustn't cost a long wait". A week
is a fair time here: README.md's rule gives this line nearly five days at 150,000 Sm³/h.

**What it did.** `unsettled.json` took 0.1 s, and `a_week.json` took 118 s. The reports are the same but
for the count of holdups reused. At the usual 41 rates, 30 days of such entries took 104 s, and 0.02 s
once the study had a history. This isn't the first review's case, since these pigs meet few entries. The
time goes with those before the launch.

### For the owner to decide
These follow the tickets or the notes, but could hurt a user, and the report warns of none of them. Each
starts from examples/offshore.json with a steady 66 bar. Times are in January 2027, at +01:00.

1. **A shut-in counts as settling time, so README.md's advice can get a flood accepted.** The line runs at
   70,000 Sm³/h on the 11th, at 130,000 from 00:00 on the 12th, and is shut in an hour later. A launch
   then, at 130,000, floods by 9,557 L. Give the shut-in as the rate before it, as README.md says, and a
   launch at 00:00 on the 14th is accepted with 7,377 L spare. But no gas has flowed to carry the other
   18,513 L out. README.md speaks only of erring toward a larger slug. Should a history be able to give a
   shut-in, which would stop the settling time?
2. **A plan is accepted though the gas can't lift its slug.** Give the line 24,000 m of seabed at −1,200 m
   and a 1,220 m riser, both of 390 mm, and the catcher 175,000 L. At 100,000 Sm³/h the plan is ranked,
   with the pig at 2.96 to 3.46 m/s. Its 174,909 L fill 1,464 m of pipe, and a riser full of that liquid
   takes 95 bar to lift, with 66 at the launcher. So the pig would stall, whatever the speed bounds say.
   The slug's weight isn't in the model, nor among README.md's limits. Should such a plan be rejected?
3. **A forecast may start too late for its settling time.** The example's launch at 06:00 on the 12th at
   130,000 Sm³/h floods by 9,307 L. Drop the 78 bar entry, as a forecast made that morning would, and it
   has 7,377 L spare. README.md warns of this, but the tool can see that the 36 hours reach back past the
   first entry. Should the report say so?
4. **In a very wet line, a fast drain can seem to take the whole slug.** With only water, at 500 m³ per
   million Sm³, 10,000 L free and a drain of 29,500 L/min, the plan at 130,000 Sm³/h is accepted with all
   525,122 L drained. At the 5% faster arrival that README.md admits for that loading, some 20,000 L
   wouldn't drain, which is twice the free volume. Should the arrival rate count the liquid too?
5. **In a small, lean line, the slug can halve between two gas rates.** Take one segment of 3,000 m and
   100 mm that climbs 60 m, at 40 bar, with only water, at 2 m³ per million Sm³, 1,000 kg/m³ and 50 mN/m.
   The slug is 236 L at 5,836 Sm³/h and 96 L at 5,837, where the correlation changes flow pattern, so the
   ranking favors plans just past the edge. Near it, a fall given as one segment held 21 L, against 46 L
   in 100 pieces. Should a plan near the edge take the larger holdup?
