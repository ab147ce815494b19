# Notes

## Open questions about the spec
- **Does the panel switch the lamps?** The spec only has it schedule them, so it drives no hardware.
  It takes the lamps to follow the schedule while it's running, and to be off while it isn't.
- **What is the sensor?** The spec doesn't say. It's taken to be one PAR sensor that the lamps don't
  reach, whose logger adds lines to a file. Each bed gets a fixed share of what it measures.
- **Are dark hours set by the clock?** They're taken to be times of day, such as 22:00-06:00, and not
  a number of hours that the panel may place.
- **How much is a bed that will fall short worth?** Plants come before price. It gets every lamp that
  reaches it, whenever that lamp may burn, even a neighbor's that only spills a little onto it.

## Rules that must always hold
1. No lamp is scheduled in the dark hours of any bed that it reaches, even if it only spills there.
2. Light that I've already received is never counted again as forecast, or as planned lamp light.
3. If a bed can't reach its target, I'm shown by how much as soon as the estimate says so.
4. If a bed can reach its target, the schedule gets it there.
5. I buy only what the sky fails to supply: no lamp burns a minute that every bed could do without.
6. A lamp never burns in a dear minute while it leaves a cheaper one unused.
