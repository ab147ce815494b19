# Notes

## Rules that must always hold
1. No lamp is scheduled in the dark hours of any bed that it reaches, even if it only spills there.
2. Light that I've already received is never counted again as forecast, or as planned lamp light.
3. If a bed can't reach its target, I'm shown by how much as soon as the estimate says so.
4. If by the estimate the lamps in service can still get a bed to its target, the schedule does.
5. I buy only what the sky fails to supply: except as a work light, no lamp burns a minute that every
   bed could do without.
6. Except as a work light, a lamp never burns in a dear minute while it leaves a cheaper one unused.
7. Except as a work light, no lamp burns a minute whose only use is faint spill on a bed that will
   fall short anyway.
8. By the schedule, no lamp goes on or off before the large countdown runs out.
9. No order has a lamp on in the dark hours of a bed that it reaches, or runs more than two minutes
   ahead.
10. With a relay, a lamp is never credited with a minute for which it had no order.
11. A lamp that's out of service is never scheduled.
12. Left alone, a work light stays on until the time that its row gives, whatever the sky does.
13. I don't buy the light of a work light a second time.
14. No lamp comes on because the panel has lost track of which are out of service, or because the
    clock went back while it ran.
15. Short of a restart, an ended work light never keeps a lamp on.
16. No key that I hold lets a needed lamp's order run out.

## Other rules
- A spill is faint if it's less than a tenth of the light that the lamp gives its own bed. It counts
  in a bed's dose, and that bed's dark hours bind the lamp. If it would bring the bed to its target,
  it's bought, whatever it costs.
- A bed that can't reach its target even with every lamp gets every allowed minute of the lamps over
  it, and of those whose spill on it isn't faint. Its shortfall is what the schedule really leaves.
- Without a relay, the panel takes the lamps to follow the schedule while it's running. With or
  without one, what burns while it isn't running goes uncounted.
- A lamp that burns until midnight goes off then, and its order ends then too. So the large countdown
  runs to "goes off, at 24:00", even if the next day's schedule has that lamp on from 00:00.
- A lamp has no shortest burn, so it may be scheduled for a single minute.
- The large countdown's caption names one lamp, says whether it goes off or is needed and when, and
  counts the others that switch in that minute. A lamp going off is named before one going on, and
  then the one that's listed first. At 80 columns a long name is shortened, and the rest all shows.
- A bed with several lamps has one countdown, which names no lamp. "On until" is when the first of
  its burning lamps goes off, and "on in" is when the first goes on.
- There's one sensor, out of the lamps' reach. Each bed gets a fixed share of what it measures.
- Dark hours go by the clock, as in 22:00-06:00. Daylight in those hours still counts.
- The schedule doesn't hedge. It buys for the light that it expects, so a day that turns out duller
  can leave a bed short, and a brighter one can make earlier lamp light needless.
- A day runs from midnight to midnight. Neither a shortfall nor a surplus is carried over.
- Light is counted in whole minutes, and the minute that's under way is still to come.
- A minute's daylight is the mean of its readings. A reading stands for up to 15 minutes. After that
  the beds get no credit, and the panel says how much daylight went unmeasured.
- A reading from -10 to 0 is darkness. One below that or above 5,000 is skipped and reported, as is
  a line that makes no sense. A line is read only once it has its line break.
- If sensor.log is changed or replaced, and its first reading of the day is later than all that the
  panel has had, even any that were deleted, it was rotated, and the earlier readings stay. Otherwise
  it was corrected, and the panel has just its readings, in any order, and those that it had at the
  last rotation which are earlier than all of them. A log with no reading of the day changes nothing
  until it gets one.
- Each day starts by assuming half of a clear sky's light. The forecast then follows the clouds,
  recent ones most, up to 120% of clear.
- Among minutes at one price, a burning lamp carries on. Otherwise it waits as long as it can, but
  keeps its last three hours in reserve. In those, once it has gone off, it rests for 30 minutes if
  later minutes at that price will do.
- Of lamps that would do equally well, the one that's listed last is used first. While nothing new
  is learned, the lamps do as the schedule said, except that rounding to whole minutes now and then
  moves some minutes between lamps that cost about the same.
- A lamp is credited with a whole minute if it's on as that minute ends, even if a key or a late
  reading changed the schedule partway through. With a relay that goes by the saved orders, and
  without one by the schedule.
- Every press of a held key counts. Those that come during a revision are carried out together.
- Whenever some beds are off the screen, the beds' page says which are shown, as in "Beds 1-5 of 8".
- The warning counts every short bed, but names only as many as fit in two rows, the worst first.
  Each bed's own row has its shortfall too, in full: the bars give way to large numbers.
- If the clock jumps forward, lamps get credit only for the minute that was on the screen, or with
  a relay for the one or two minutes of their last order.
- While the clock is behind, even on an earlier date, the panel keeps the later day on the screen,
  and the countdowns run from the clock's time. From 100 hours up they give only the time of day.
- The panel keeps no readings of its own. After a restart it has only those in sensor.log.
- If sensor.log or the lamp record can't be used, the panel carries on and says so. It never saves
  over a damaged record.
- The lamp record goes by a lamp's name, so renaming a lamp drops its light from that day's doses.
- Without a relay, two panels on one folder count a minute that either of them scheduled, once. Each
  carries on only the lamps that its own schedule had on, since the other's may be work lights.
- A wrong option or greenhouse.json exits with 2, no terminal with 1, and Ctrl-C with 130.

### With a relay
- The orders name just the lamps that the schedule has on in the clock's present minute, each until
  the end of the next minute, or of its stint if that's sooner. They're up to date within a second of
  starting, of each new minute, and of any change to the schedule.
- On q, Ctrl-C or a signal to stop, the panel leaves no lamp named. If it can't save that, it says so
  as it exits, with its usual code, and the last orders run out by themselves.
- If the orders can't be saved, the panel says "Can't switch the lamps" and why, before any other
  problem. It carries on planning and trying. The earlier orders count until they run out. If it
  can't tell whether a failed save reached the file, a minute counts only if both orders had it.
- A second panel on the folder says so, changes nothing and exits with 1. That holds even if one of
  the two was started while greenhouse.json had no relay. A demo isn't a second panel.
- A panel that can't use lamps/ as it starts can't tell whether it's the second. It runs, and gives
  no orders until it finds that it's the only one.

### Lamps out of service
- The schedule is made as if a lamp that's out didn't hang there. The light that it gave earlier, and
  its cost, still count.
- A lamp stays out, by its name, through midnight and restarts. Two panels on one folder follow each
  other's changes within a minute. A saved name that no lamp has is kept, and isn't counted.
- A change that can't be saved still takes effect. The panel says so, and keeps trying to save it.
- If what was saved is damaged or can't be read, the panel says so and leaves the file alone. It
  starts with every lamp out of service, but one that's already running keeps its lamps as they are.
  A link that leads nowhere can't be read. A file in place of lamps/ means that nothing was saved.
- Whenever any lamp is out, the beds' page says how many, beside the keys, so it takes no row from
  the beds. Where room is short, the first keys give way.
- A demo starts with every lamp in service, and saves nothing.

### Work lights
- A work light lasts 30 minutes, counting the present one. It ends sooner at midnight, or when the
  dark hours of a bed that it reaches begin, and its row gives that time. It doesn't come back after.
- b does nothing to a lamp that's out of service. In dark hours it's refused, and the panel says why
  beside the keys.
- b again ends it, and so does taking the lamp out of service, from any panel. A restart forgets it,
  and another panel on the folder learns only of the minutes that it has burned.
- Its minutes are part of the schedule, and its light counts like any lamp's, spill included. The
  rest of the schedule buys only what's still lacking.
- However it ends, a lamp that was off before is then planned like any that has gone off, so it stays
  on only if the other rules need that minute. One that was on by the schedule when b was pressed
  counts as burning, and carries on. A panel that's started afterward can't tell which it was.
- While the clock is behind, b starts no work light. One that was on is off like every lamp, and its
  row says when it goes on again, for the minutes that it has left.
