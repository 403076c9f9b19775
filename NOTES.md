# Notes

## Open questions about the spec
- **Which way do priorities run?** The spec doesn't say. A lower number is a lower priority, so
  priority 1 is shed before priority 2. Some controllers number them the other way, and a file
  that does gets no warning: the example at 400 kW then sheds its chiller and never its chargers.
- **Does deferred energy come back?** The spec doesn't say. It's counted as what a load would have
  drawn while it was off, and isn't added to later minutes. A real charger or chiller would catch up
  after a restore, so a real limiter may shed more than the replay does.
- **May a load be restored while a more important one is still off?** The spec only orders sheds.
  It may not, so that the order holds in every minute and not just at the moment of a shed. That can
  defer far more than the limit needs. In the example at 200 kW, the chiller hardly ever fits, so
  every load below it is off all day, while the building averages 126 kW.
- **Should retyping a name change its load's profile?** It does, even if only the case changes. In
  the example at 400 kW, "chiller" for "Chiller" takes the peak avoided from 56.7 kW to 67.2 kW.
  Ignoring case would mend that, but would change what nearly every existing file and seed gives.
- **Is a reserve the right way to look ahead?** The spec doesn't say when to shed. With the reserve,
  the limiter can shed on a day that would have stayed just within the limit without it. And if the
  critical loads pass the limit for a few minutes, it can go over where shedding earlier wouldn't
  have. A smaller reserve would shed later, but more deeply.

## What must always hold
1. A load that's shed stays off for at least its minimum off time.
2. A load is shed only when every sheddable load of lower priority is already off.
3. A critical load is never shed.
4. The rolling fifteen-minute demand is over the limit only while every sheddable load is off, and
   each such interval is reported once, whole, with its highest demand.
5. If the critical loads alone never draw more than the limit, the rolling demand never goes over it.
6. Every shed and restore is reported, and none that didn't happen.
7. All the energy that the loads ask for is either served or counted as deferred.
8. A load's count of sheds and its minutes off agree with the sheds and restores that are reported.
9. The peaks are the highest rolling demands with and without the limiter, and the one with it is
   never the higher.

## Other rules that a user would notice
- The replay starts at 00:00 on day 1 with every load on. The minutes before it count as drawing
  nothing, so the rolling demand climbs through the first fifteen minutes.
- Loads are switched at the start of a minute, knowing that minute's demand, and the rolling demand
  is read at its end. The period's last minute always gets a reading. An interval over the limit
  begins at the start of its first minute, so a minute before its first reading that's over.
- A minute has sheds or restores, never both, so a shed lasts a minute even with no minimum off time.
- Loads of equal priority take turns: the one that has been on longest is shed first, and of those
  that have rested and fit, the one that has been off longest is restored first. After that, the
  file's order decides.
- A load that never fits under the limit stays off, and so does every load of lower priority. It
  isn't cycled on and off.
- A load asks for 20% to 100% of its rating. Half of the swing is shared by the whole building, and
  there's no pattern by time of day.
- A load's profile depends only on the seed, its name exactly as typed and its rating, so editing
  other rows or the limit doesn't change it.
- Power is exact to the watt, and the rolling demand is rounded up. Exactly at the limit isn't over.
  Energy is rounded to the nearest watt-hour for each load, and the totals add up those figures.
- A rating or a limit is above 0 and at most 1,000,000 kW, and a period is at most 1,000,000 hours.
- The columns may come in any order or case. Extra ones are ignored, even if their headings repeat,
  but a column that's used can't be given twice. Every cell of those is required, even a critical
  load's priority and minimum off time, which have no effect. A file with no loads is refused.
- A name is printed without its direction marks, and with U+FFFD for each control character. Two
  loads can't have names that would be printed the same, or that differ only in case.
