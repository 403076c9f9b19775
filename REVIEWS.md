# Reviews

## 2027-01-07, of 2c5fec8 (minimum on time)
**No bug was found.**

### What was tried
- A separate model of the whole report, which takes only the profiles from the program. It matched
  every line for 3,000 random buildings, with ties, catch-up, expiry, ratings from 1 W to 100 MW, and
  minimum on times from 0 to 2^63 - 1. Of those, 401 had an early shed and 370 went over the limit.
  It also matched twelve runs of the depot for 720 hours. README.md's examples and table are right.
- About 100 odd files and options: bad and extreme cells, repeated headings, byte order marks, other
  line ends and separators, ragged rows, and a file that's doubled or cut short. Also a link, a
  folder, a full disk, and the report piped back in. None panicked, and each refusal gave its reason.
- Large inputs: 10,000 loads for a day took 4 s, and two 1,000,000 kW loads for 1,000,000 hours 36 s.

### For the owner to decide
README.md or NOTES.md allows each of these, but they could hurt a user. "The depot" is
examples/depot.csv with a `min_on_minutes` column, for 720 hours with seed 1.

1. **Nothing in the report says that a run was cut short.** An early shed looks like any other, and
   the summary doesn't count them. In the depot at 150 kW with 10 for the chiller, 484 of its 857
   runs are cut short. Someone who is trying the setting has to pair up the lines to learn that.
   The ticket asks that the lines keep their form, so a mark or a count needs your say.
2. **The setting can do nothing at all, even far below the limit.** In the depot at 120 kW, the
   report with 10 for the chiller is the same as without, and all 439 runs last 2 to 5 minutes.
   At 130 kW all 694 runs are cut short, though the rolling demand peaks at 118.932 kW. With the
   critical ratings over the limit, it's starker. With these rows and `--limit 70 --hours 720`, all
   184 of the chiller's runs last one minute:

       name,rating_kw,priority,min_off_minutes,critical,catch_up_percent,min_on_minutes
       Lights,100,9,0,yes,,
       Chiller,60,2,10,no,100,10

   It's shed at day 1 18:08 with the rolling demand at 41.867 kW. The lights have passed the limit
   by then, so rule 5 no longer applies, and rule 4 isn't at risk in that minute. NOTES.md's first
   open question allows that shed, but its rule 15, as worded, doesn't. Making the time absolute
   has a price too: in the model, the depot at 130 kW then goes over 315 times, up to 148.012 kW.
3. **A minimum on time for one load can wear out a more important one.** In the depot at 170 kW, 10
   for the van chargers alone takes the chiller from 597 runs to 1,298, and the air handlers from no
   sheds to 731. With 10 for the chiller alone, 1 of its 531 runs is cut short, and with 10 for both,
   348 of 1,231 are.
4. **A mistyped optional heading is ignored without a word.** `min_on`, `min on minutes`, or
   `min_on_minutes` with a no-break space after it counts as an extra column. The replay exits with 0
   and has no minimum on time, which looks just like the case in 2.
5. **A large load that seldom fits keeps every less important one off.** In examples/office.csv at
   200 kW, the air handlers, the pump and both chargers are off all day behind the chiller, while
   the building averages 126 kW. This isn't new, and NOTES.md now gives it as a rule.

## 2027-01-07, of acd3584 (second review: profiles, names, and one run against another)
**No bug was found.**

### What was tried
- The profiles, which the last review took on trust: a year for each of seven seeds, a day for 500
  seeds, 40 similar names, and 1,000,000 hours. They stayed within 24% to 95% of the rating, moved by
  about 1% of it a minute at most, and showed no repeats, drift or pattern by time of day.
- 1,000 random buildings, each run again with a change that shouldn't matter: `--every`, a longer
  period, the order of the columns, the order of rows with no ties, rescaled priorities, and a
  critical load's other cells. Without the newer settings, each report was the same, byte for byte,
  as from the builds before catch-up (cca20cf) and before the minimum on time (85a99fa).
- 38 pairs of similar names, names in other scripts, cells as spreadsheets write them, input from a
  pipe, and a slow reader of the report.
- Time and memory: 10,000 equal chargers with catch-up took 10 s for a day. Loads that never settle
  took 1 MB for both 1,000 and 100,000 hours, and 144,239 intervals over the limit took 24 MB.

### For the owner to decide
The first three follow the rules as written, but could hurt a user. The seed is 1 unless it's given.

1. **Among equals, a large load may never get its turn.** Take the row `Bus charger,100,1,15,no` and
   eight from `Charger 1,22,1,15,no` to `Charger 8,22,1,15,no`, under the first five headings, with
   `--limit 100 --hours 720`. The bus charger is shed at 00:01 and stays off for the other 43,199
   minutes, while each of its equals is on for 84% to 91% of them. Nine of ten seeds never restore it.
   It would fit: with priority 2 it's never shed. But the small ones take the room as it comes free,
   and only loads that fit take turns. A 1 kW load of priority 0 is then off all month too.
2. **Catch-up can take away most of a load's energy.** In examples/depot.csv at 130 kW for 720 hours,
   the chiller gets 13,139 kWh and 90 sheds without the catch-up columns. With them it gets 4,308 kWh,
   counting what it makes up, and 729 sheds, and the rolling demand never passes 118.932 kW. At
   110 kW, all 191 of its runs last one minute. README.md warns of the switching, but someone who is
   choosing a limit may not expect that the room under it goes unused.
3. **The limit can be passed where shedding earlier would have held it.** NOTES.md names this gap.
   `Lights,100,9,0,yes` alone, with `--limit 81.432 --seed 145`, never goes over. Add `Fan,1,1,5,no`,
   and it's 0.312 kW over, under the heading "with every sheddable load off", which reads as if
   nothing could have been done. With the limit at the lights' own peak, 125 of 200 seeds go over,
   none by more. With a 10 kW pump in the fan's place, none does.
4. **Some names that look alike are both accepted.** They are `Pump` with and without a zero-width
   space (U+200B), `Pump 1` with a plain and a no-break space, and Turkish `IŞIK` and `Işık`. NOTES.md
   refuses names that are "printed the same, or that differ only in case". These differ in what's
   printed, and the last is a pair only by Turkish rules, so they aren't counted as a bug. But a row
   that's pasted twice in such a form is counted twice, with no warning.
