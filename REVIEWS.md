# Reviews

## 2027-01-07, of 5858451
One bug, which is slowness. No answer broke the rules as the ticket and the notes give them.

### What was tried
- 3,000 drawn studies (143,608 plans), with and without histories, last pigs and drain changes, against
  a separate model written for this review. Every verdict, slug, Spare, speed, trip time and latest
  launch agreed, and so did the ranking's order.
- 12,000 studies at the ends of the input's ranges. None panicked.
- Odd input: names given twice or misspelled, nulls, numbers out of range, one moment in two offsets,
  the years 1 and 9999, control characters, a study cut short or given twice, a link, a pipe and a full
  disk. Each was read rightly or refused with a message.
- Windows of 2,000,000 plans, which took at most 5 s and 1.5 GB, and a running rate for each minute of
  five weeks, which took 9 s.

### Bug: a forecast with an entry for each minute takes minutes, even if the pressure never changes
**Input.** The tests' own week of 27,552 plans on 1,000 segments, at a steady 66 bar:

    . test/helpers.sh
    large_study 10080 2160 > once.json
    large_study 1 2160 | sed -E 's/"bar": [0-9]+/"bar": 66/' > each_minute.json

**Right answer.** Both in seconds. They describe the same week, and need the same 26,000 holdups. A
forecast that's exported from a simulator may well have a row for each minute, and SPEC.md has the tool
reuse its results for conditions that it has already seen.

**What it did.** `once.json` took 0.5 s, and `each_minute.json` took 171 s. The reports are the same but
for the count of holdups reused. A like study that went round five pressures took 228 s, on a busy
machine. NOTES.md admits that time grows with the pressures that a trip meets, but here it meets one.

### For the owner to decide
These follow the ticket or the notes, but could hurt a user. The report warns of none of them. Times are
in January 2027, at +01:00.

1. **Spare and the ranking can count on pumps that will be out.** In examples/offshore.json, set the
   free volume to 175,000 L and stop the pumps from 07:00 on the 13th. Ranks 1 to 3 launch at 06:00 that
   day and show 32,377, 29,830 and 29,391 L spare. Nothing drains when their slugs arrive, so they really
   leave 19,073, 11,208 and **560 L**. Rank 4 leaves 21,181 L, more than any of them. The ticket asks for
   this, but it goes against rule 6 in NOTES.md. Should an accepted plan take the lowest rate too?
2. **The free volume stays the same through an outage.** In that study, stop the pumps from 06:00 on the
   12th instead. The launch a day later at 130,000 Sm³/h is accepted with 19,073 L spare. But the line is
   taken to be full, so it has passed 4,680 L an hour into the catcher, some 112,000 L, with no pump
   running. The ticket leaves the free volume unchanged. Should it, where the pumps are out for long?
3. **With no history, the line is taken to be at the plan's rate already.** The best plan of
   examples/offshore.json shows 7,377 L spare at 130,000 Sm³/h. Given a history of 70,000 Sm³/h, it floods
   by 9,557 L. Should a window with several rates need a history?
4. **A slug can be less than `left_l`.** In examples/history.json, set `left_l` to 400,000 and the free
   volume to 150,000 L. Five plans are accepted, with slugs of 174,167 L at most, though the engineer has
   said that more than twice that is in the line. Should that be refused, or count in full?
5. **Nothing has a margin.** In examples/offshore.json, a launch at 21:59 on the 12th at 130,000 Sm³/h
   floods by 9,307 L, and one a minute later has 7,377 L spare, as the settling time runs out. In
   examples/history.json, pumps that are out from 15:01 to 17:59 on the 12th leave the 15:00 launch
   accepted, with its slug due from 18:03. And a steep fall given as one segment held up to 5% less than
   the same fall in 100 pieces.
6. **The program departs from the ticket, on the safe side.** With the pumps out from 17:00 on the 12th,
   the 15:00 launch of examples/history.json is rejected, where the rate at its launch would accept it.
   That looks right, and NOTES.md asks about it. But an outage of one second, at 18:10, also rejects it,
   as flooding by 25,162 L. That second costs 42 L, and the plan had 1,309 L spare.
