# Notes

## Open questions about the spec
None.

## What must always hold
1. A load that's shed stays off for at least its minimum off time.
2. A load is shed only when every sheddable load of lower priority is already off.
3. A critical load is never shed.
4. The rolling fifteen-minute demand, which counts catch-up, is over the limit only while every
   sheddable load is off, and never if the critical loads alone never draw more than the limit. Each
   interval over it is reported once, whole, with its highest demand.
5. The limiter always keeps room for the critical loads' ratings, up to the limit, as far as shedding
   can: even if they draw less, or have passed the limit before.
6. A load is shed before it has had its minimum on time only where its draw would take that room or
   put the rolling demand over the limit, and once every other load that rule 2 lets the limiter shed
   is off. A minimum on time never keeps a load off or brings one back early.
7. Every shed and restore is reported, and none that didn't happen. A shed is marked as cut short
   exactly when its load hadn't had its minimum on time. Each load's sheds, minutes off and runs cut
   short in the summary agree with those lines.
8. Before rounding, all the energy that the profiles ask for is either served or deferred, and all
   that a load comes to owe is made up, expired or still owed, exactly once. Catch-up is neither
   served nor deferred.
9. Nothing is made up after its `catch_up_minutes`, while its load is off, or above the load's rating.
10. The peaks are the highest rolling demands with and without the limiter, and the one without it
    has no catch-up. If no sheddable load has a `catch_up_percent` above 0, the one with it is never
    the higher.
11. The memory for what a load owes doesn't keep growing with the period, even if it never settles.

## Other rules that a user would notice
- The replay starts at 00:00 on day 1 with every load on.
- Loads are switched at the start of a minute, knowing that minute's demand, and the rolling demand
  is read at its end. The period's last minute always gets a reading. An interval over the limit
  begins at the start of its first minute, so a minute before its first reading that's over.
- A shed lasts at least a minute, even with no minimum off time.
- The reserve can shed on a day that would have stayed just within the limit. And if the critical
  loads pass the limit for a few minutes, it can go over where shedding earlier wouldn't have.
- A shed that cuts a run short quotes the usual allowance. After it, loads that have had their time
  are shed until the draw fits the allowance, or the next in order can be spared.
- The catch-up that a load asked for in the minute of its shed stays owed, and keeps its age.
- Energy expires at the end of a minute, after that minute's catch-up. With `catch_up_minutes` of 30,
  energy from the minute starting at 00:10 can last be made up in the one starting at 00:40.
- A load is behind from the start of a minute that leaves it owing until the end of the next that
  leaves it owing nothing, even if that's by expiry or while it's off. `settled` lines come in the
  file's order, before any reading at that time. A spell that the period's end cuts short has none.
- Half of each profile's swing is shared by the whole building, and there's no pattern by time of day.
- Of a load's cells, only its name exactly as typed and its rating affect its profile.
- Power is exact to the watt. What a load comes to owe in a minute is rounded down, and the rolling
  demand is rounded up. Exactly at the limit isn't over. Each energy figure is rounded to the nearest
  watt-hour by itself, and totals add up those figures.
- A rating or a limit is above 0 and at most 1,000,000 kW, and a period is at most 1,000,000 hours.
- The columns may come in any order, and the headings of those that are ignored may repeat. Only the
  catch-up and minimum on time cells may be blank. A critical load's priority and minimum off time
  have no effect, but all of its cells have to be valid. A file with no loads is refused.
- In a heading, a tab or a line break counts as a space. The typographic, no-break, small and
  full-width hyphens count as hyphens, but a dash doesn't. A heading that's refused for beginning like
  an optional one is quoted as typed, made safe to print as a name is, with the three optional ones.
- Each interval over the limit takes memory until the summary is printed.
- A name is printed without its direction marks, and with U+FFFD for each control character. Two
  names are a repeat if they look the same either as typed or as printed. Spaces at either end are
  ignored, and a tab or a line break counts as a space. Turkish `IŞIK` and `Işık` are two names.
