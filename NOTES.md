# Notes

## Rules that must always hold
1. No lamp is scheduled or ordered on in the dark hours of any bed that it reaches, even if it only
   spills there.
2. Light that I've already received is never counted again as forecast, or as planned lamp light.
3. If by the estimate the lamps in service can still get a bed to its target, the schedule does. If
   they can't, I'm shown the shortfall that the schedule leaves, as soon as the estimate says so.
4. I buy only what the sky and the work lights fail to supply. Except as a work light, no lamp burns
   a minute that every bed could do without, or whose only use is faint spill on a bed that will
   fall short anyway.
5. Except as a work light, a lamp never burns in a dear minute while it leaves a cheaper one unused.
6. By the schedule, no lamp goes on or off before the large countdown runs out.
7. No order runs more than two minutes ahead, and no key that I hold lets a needed lamp's run out.
8. With a relay, a lamp is never credited with a minute for which it had no order.
9. A lamp that's out of service is never scheduled.
10. No lamp comes on because the panel has lost track of which are out of service, or because the
    clock went back while it ran.
11. Left alone, a work light stays on until the time that its row gives, whatever the sky does.
    Short of a restart, one that has ended never keeps a lamp on.

## Other rules
These are the ones that neither SPEC.md nor README.md gives.

### Counting the light
- A day runs from midnight to midnight. Neither a shortfall nor a surplus is carried over.
- Light is counted in whole minutes, and the minute that's under way is still to come. A lamp is
  credited with a whole minute if it's on as that ends, even if a key or a late reading changed the
  schedule partway through.
- What burns while the panel isn't running goes uncounted. If the clock jumps forward, lamps get
  credit only for the minute that was on the screen, or with a relay for their last order.
- Daylight in a bed's dark hours still counts.
- A minute's daylight is the mean of its readings. A reading stands for up to 15 minutes. After that
  the beds get no credit, and the panel says how much daylight went unmeasured.
- A reading from -10 to 0 is darkness. One below that or above 5,000 is skipped and reported, as is
  a line that makes no sense. A line is read only once it has its line break.
- A changed log with no reading of the day is taken for neither a rotation nor a correction until it
  gets one.
- Each day starts by assuming half of a clear sky's light. The forecast then follows the clouds,
  recent ones most, up to 120% of clear.

### The schedule
- The schedule doesn't hedge. It buys for the light that it expects, so a day that turns out duller
  can leave a bed short, and a brighter one can make earlier lamp light needless.
- Faint spill counts in a bed's dose. If it would bring the bed to its target, it's bought, whatever
  it costs.
- A lamp has no shortest burn, so it may be scheduled for a single minute.
- Among minutes at one price, a burning lamp carries on. Otherwise it waits as long as it can, but
  keeps its last three hours in reserve. In those, once it has gone off, it rests for 30 minutes if
  later minutes at that price will do.
- A lamp counts as burning only if this panel's own schedule had it on. So one that was on when b
  was pressed carries on after its work light, and one that another panel lit doesn't. A panel that
  has just been started can't tell, and carries on any lamp that burned in the minute before.
- Of lamps that would do equally well, the one that's listed last is used first. While nothing new
  is learned, rounding to whole minutes now and then moves some between lamps that cost about the
  same.

### The screen and the keys
- A lamp that burns until midnight goes off then. So the large countdown runs to "goes off, at
  24:00", even if the next day's schedule has that lamp on from 00:00.
- The large countdown's caption says whether its lamp goes off or is needed, and when. It names a
  lamp that goes off before one that goes on, and then the one that's listed first. At 80 columns a
  long name is shortened, and the rest all shows. A bed with several lamps has one countdown, which
  names none of them.
- While the clock is behind, the panel keeps the later day on the screen, and the countdowns run
  from the clock's time. From 100 hours up they give only the time of day. A work light is then off
  like every lamp, and its row says when it goes on again, for the minutes that it has left.
- The warning counts every short bed, but names only as many as fit in two rows. Each bed's own row
  has its shortfall too, in full: the bars give way to large numbers.
- Beside the keys, the beds' page says how many lamps are out of service, and which beds are shown
  if some aren't, as in "Beds 1-5 of 8". The page of lamps says there why b was refused in dark
  hours. Where room is short, the first keys give way.
- A work light's 30 minutes count the present one. If the dark hours or midnight cut it short, its
  row gives that time, and it doesn't come back after.
- Presses of a held key that come during a revision are carried out together.
- A demo starts with every lamp in service.
- A wrong option or greenhouse.json exits with 2, no terminal with 1, and Ctrl-C with 130.

### When a file can't be used
- The panel carries on, keeps trying, and says what's wrong. Problems come in this order: the
  orders, the clock, sensor.log, the lamp record and the list of lamps in service.
- A damaged lamp record is never saved over.
- A change of service that can't be saved still takes effect. If the list is damaged while the panel
  runs, the lamps stay as they are. A link that leads nowhere is a list that can't be read, and a
  file in place of lamps/ means that there's no list. A listed name that no lamp has is kept, and
  isn't counted.
- If the orders can't be saved, the panel says "Can't switch the lamps" and why, and the earlier
  ones count until they run out. If it can't tell whether a failed save reached the file, a minute
  counts only if both orders had it.

### The relay, and other panels
- The orders are up to date within a second of starting, of each new minute, and of any change to
  the schedule.
- On q, Ctrl-C or a signal to stop, the panel leaves no lamp named. If it can't save that, it says
  so as it exits, with its usual code, and the last orders run out by themselves.
- With a relay, a second panel on the folder says so, changes nothing and exits with 1. That holds
  even if one of the two was started while greenhouse.json had no relay. A demo isn't a second
  panel. One that can't use lamps/ as it starts runs, and gives no orders until it finds that it's
  alone.
- Without a relay, two panels on one folder count a minute that either of them scheduled, once. They
  follow each other's changes of service within a minute, and one that takes a lamp out ends the
  other's work light. Each learns of the other's work lights only by the minutes that they've
  burned.
