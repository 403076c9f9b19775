# Notes

## Open questions about the spec
- **Which way do priorities run?** The spec doesn't say. A lower number is a lower priority, so
  priority 1 is shed before priority 2. Some controllers number them the other way.
- **Does deferred energy come back?** The spec doesn't say. It's counted as what a load would have
  drawn while it was off, and isn't added to later minutes. A real charger or chiller would catch up
  after a restore, so a real limiter may shed more than the replay does.
- **May a load be restored while a more important one is still off?** The spec only orders sheds.
  It may not, so that the order holds in every minute and not just at the moment of a shed.

## What must always hold
1. A load that's shed stays off for at least its minimum off time.
2. A load is shed only when every sheddable load of lower priority is already off.
3. A critical load is never shed.
4. The rolling fifteen-minute demand is over the limit only while every sheddable load is off, and
   each such interval is reported.
5. If the critical loads alone never draw more than the limit, the rolling demand never goes over it.
6. Every shed and restore is reported, and none that didn't happen.
7. All the energy that the loads ask for is either served or counted as deferred.
