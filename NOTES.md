# Notes

## Open questions about the spec
None.

## What must always hold
1. A load that's shed stays off for at least its minimum off time.
2. A load is shed only when every sheddable load of lower priority is already off.
3. A critical load is never shed.
4. The rolling fifteen-minute demand is over the limit only while every sheddable load is off, and
   each such interval is reported once, whole, with its highest demand. Catch-up counts in it.
5. If the critical loads alone never draw more than the limit, the rolling demand never goes over it.
6. Every shed and restore is reported, and none that didn't happen.
7. All the energy that the loads' profiles ask for is either served or counted as deferred. Catch-up
   is neither.
8. A load's count of sheds and its minutes off agree with the sheds and restores that are reported.
9. The peaks are the highest rolling demands with and without the limiter, and the one without it
   has no catch-up. If no sheddable load has a `catch_up_percent` above 0, the one with it is never
   the higher, and the report is just what it would be without the catch-up columns.
10. Before rounding, all that a load comes to owe is made up, expired or still owed, exactly once.
11. Nothing is made up after its `catch_up_minutes`, while its load is off, or above the load's rating.
12. The memory for what a load owes doesn't keep growing with the period, even if it never settles.
13. A minimum on time never keeps a load off or brings one back early: it has no part in a restore.
14. If no sheddable load has a `min_on_minutes` above 0, the report is just what it would be without
    that column.
15. The limiter always keeps room for the critical loads' ratings, up to the limit, as far as shedding
    can: even if they draw less, or have passed the limit before. A load is shed before it has had its
    minimum on time only where its draw would take that room or put the rolling demand over the limit,
    and once every other load that rule 2 lets the limiter shed is off.
16. A shed is marked as cut short exactly when its load hadn't had its minimum on time, and the table
    counts exactly those sheds.
17. Marking changes no decision or figure.

## Other rules that a user would notice
- The replay starts at 00:00 on day 1 with every load on. The minutes before it count as drawing
  nothing, so the rolling demand climbs through the first fifteen minutes.
- Loads are switched at the start of a minute, knowing that minute's demand, and the rolling demand
  is read at its end. The period's last minute always gets a reading. An interval over the limit
  begins at the start of its first minute, so a minute before its first reading that's over.
- A minute has sheds or restores, never both, so a shed lasts a minute even with no minimum off time.
- No load is restored while a more important one is off, even if it would fit.
- The reserve can shed on a day that would have stayed just within the limit. And if the critical
  loads pass the limit for a few minutes, it can go over where shedding earlier wouldn't have.
- Among loads of equal priority, the one that has been on longest is shed first, and of those that
  have rested and fit, the one that has been off longest is restored first. After that, the file's
  order decides. But those that have had their minimum on time are all shed before any that hasn't.
- A minimum on time counts from each restore: with 8, a load restored at 00:25 can be shed in the
  minute that starts at 00:33. One that has been on since the replay began has had its time.
- The limit outranks a minimum on time, and no more important load is shed in a spared one's place.
  The two use up the reserve together, which can bring the spared one's early shed sooner.
- A minute in which the running loads ask for more than the allowance has no restores, even if
  sparing leaves it with no sheds.
- A shed that cuts a run short quotes the usual allowance. After it, loads that have had their time
  are shed until the draw fits the allowance, or the next in order can be spared.
- A load whose profile never fits under the limit stays off, and so does every load of lower
  priority. One that fits only without its catch-up is restored and shed over and over.
- A load comes to owe its percent of each minute's deferred demand, rounded down to the watt. The
  catch-up that it asked for in the minute of a shed stays owed, and keeps its age.
- Energy expires at the end of a minute, after that minute's catch-up. With `catch_up_minutes` of 30,
  energy from the minute starting at 00:10 can last be made up in the one starting at 00:40.
- A load is behind from the start of a minute that leaves it owing until the end of the next that
  leaves it owing nothing, even if that's by expiry or while it's off. `settled` lines come in the
  file's order, before any reading at that time. A spell that the period's end cuts short has none.
- The catch-up that a shed quotes is that of every load that's still on, including the one it sheds.
- A profile asks for 20% to 100% of its load's rating. Half of the swing is shared by the whole
  building, and there's no pattern by time of day.
- A load's profile depends only on the seed, its name exactly as typed and its rating, so editing
  other rows or the limit doesn't change it.
- Power is exact to the watt, and the rolling demand is rounded up. Exactly at the limit isn't over.
  Each energy figure is rounded to the nearest watt-hour by itself, and totals add up those figures.
- A rating or a limit is above 0 and at most 1,000,000 kW, and a period is at most 1,000,000 hours.
- The columns may come in any order, and the headings of those that are ignored may repeat. Only the
  catch-up and minimum on time cells may be blank. A critical load's priority, minimum times and
  catch-up cells have no effect, but have to be valid. A file with no loads is refused.
- In a heading, a tab or a line break counts as a space. The typographic, no-break, small and
  full-width hyphens count as hyphens, but a dash doesn't. A heading that's refused for beginning like
  an optional one is quoted as typed, made safe to print as a name is, with the three optional ones.
- Each interval over the limit takes memory until the summary is printed.
- A name is printed without its direction marks, and with U+FFFD for each control character. Two
  loads can't have names that look the same, either as typed or as printed. That comparison ignores
  case, invisible characters and spaces at either end, and counts each other space of any kind, even
  a tab or a line break, as one plain space. Turkish `IŞIK` and `Işık` are two names.
