# Enough Light for Today

This is a greenhouse panel for the terminal. It helps a gardener in a northern winter to buy only
the light that the sky fails to supply.

The panel follows a light sensor, adds up the light that each bed has had today, and forecasts the
rest. It keeps revising a cheap schedule for the lamps, which never lights a bed in the hours when
it needs the dark. It counts down to the next time that a lamp goes on or off, and names the beds
that will still fall short. If you have a relay, the panel switches the lamps. If you don't, you
switch them by hand, and it takes them to follow its schedule.

```
 Enough Light for Today  Hveragerði                     24 February 2027  16:34
 Demo at 300×, changing sky.  ←→ speed  Space pause  w weather
 ┏━┓ ▄ ┏━┓ ┏━┓ ▄ ┏━┓ ┏━┓      until lamp Middle is needed, at 16:37
 ┃ ┃   ┃ ┃ ┏━┛    ━┫ ┃ ┃      Sensor 134 µmol/m²/s, forecast 31% of clear
 ┗━┛ ▀ ┗━┛ ┗━╸ ▀ ┗━┛ ┗━┛      Electricity 343 kr so far, 121 kr to come
 ▲ 1 bed will fall short: Strawberries by 3.6 mol/m²
 ▸ Tomatoes     ███▓▓▓▓▓▓▓▓▓▓▓▓▓▓▓▓▓▓▓▓▓▓▓▓▓░▒▒▒▒▒▒▒▒ 14.0 of 18.0  on course
   Basil        ████▓▓▓▓▓▓▓▓▓▓▓▓▓▓▓▓▓▓▓▓▓▓▓▓░▒▒▒▒▒▒▒▒  9.3 of 12.0  on course
   Lettuce      ████▓▓▓▓▓▓▓▓▓▓▓▓▓▓▓▓▓▓▓▓▓▓▓░▒▒▒▒▒▒▒▒▒  7.5 of 10.0  on course
   Strawberries ████▓▓▓▓▓▓▓▓▓▓▓▓▓▓▓▓▓░▒▒▒▒×××××××××××  7.2 of 12.5  short 3.6
 █ daylight 1.5  ▓ lamps 12.4  ░ forecast 0.1  ▒ planned 3.8  mol/m²
                                              ▂▃▁
   Daylight                       ▁▁▂▂▂▃▃▃▄▇▇████▅▃▂▁
                              ▄▄▆▆▆▆▄▄▃▃▂▂▂▂▂▂▃▃▅▅████▆▆▃▃▁▁
   Price        ▇▇▆▆▆▆▆▆▆▆▇▇██████████████████████████████████▇▇ 19.00 kr/kWh
                00    03    06    09    12    15 ▼  18    21
 ▸ Tomatoes     ━━━━━━··▓▓▓▓▓▓▓▓···▓▓▓▓▓▓▓▓▓▓▓▓▓▓▒····▒▒▒▒▒▒━━━━ on until 17:00
   Basil        ━━━━━━━━~~▓▓▓▓~~···~▓▓▓▓▓▓▓▓▓▓▓▓~▒····~~▒▒▒▒~~━━ on in 0:02:30
   Lettuce      ━━━━━━━━━━▓▓▓▓~~~~~~▓▓▓▓▓▓▓▓▓▓▓▓~▒~~~~··▒▒▒▒▒▒·· on in 0:23:30
   Strawberries ━━━━━━━━━━━━━━▓▓▓▓▓▓▓▓▓▓▓▓▓▓▓▓▓▓▓▒▒▒▒▒━━━━━━━━━━ on until 19:00
                ▓ burned  ▒ planned  ~ spill  ━ dark hours
 ↑↓ bed  +/- target  s schedule  l lamps  q quit
```

## Trying it
Build the panel, and start a demo with a made-up sky. Your terminal has to be 80 by 24 or larger.

    stet build
    tmp/main

To start the demo on another date, run `tmp/main --demo 2027-12-21`.

| Key | What it does |
|-|-|
| ↑ ↓ | These choose a bed or a lamp, and bring it into sight if they don't all fit. |
| + - | On the beds' page, these change the chosen bed's target by 0.5 mol/m², until you quit. |
| s | This goes from the beds to the schedule, or back. |
| l | This goes from the beds to the page of lamps, or back. |
| Esc | This goes back to the beds. |
| o | On the page of lamps, this takes the chosen lamp out of service, or puts it back. |
| b | On the page of lamps, this makes the chosen lamp a work light, or ends that. |
| ← → Space w | In a demo, these change the speed, pause, and change the weather. |
| q | This quits. |

## Running it on a real greenhouse
Give the panel a folder that holds a description of your greenhouse and your sensor's log. After
`stet build`, these commands make one from the example, with a single reading, and start the panel:

    mkdir shed
    cp example/greenhouse.json shed/
    echo "$(date -u +%FT%TZ) 85.5" >> shed/sensor.log
    tmp/main shed

Then describe your own beds and lamps in shed/greenhouse.json, and have your logger add to
shed/sensor.log. To try your greenhouse under a made-up sky first, run
`tmp/main shed --demo 2027-02-01`, which saves nothing. Read
[Limits and warnings](#limits-and-warnings) before you rely on the panel.

### greenhouse.json
The panel reads this file as it starts. Its times are Iceland's, which is UTC.

- The `latitude` and `longitude` are in degrees north and east.
- The `prices` are in kr/kWh, for each hour from midnight. They can't be negative.
- A bed has a `target` in mol/m² a day, the `daylight_percent` of the sensor's light that reaches
  it, and its `dark` hours, such as `["22:00-03:00"]` or `[]`.
- A lamp has its `watts`, the bed that it hangs `over`, the `light` that it gives that bed in
  µmol/m²/s, and its `spill` on any others. A spill is *faint* if it's less than a tenth of `light`.
- With `"relay": true`, the panel gives orders to a relay. That's false if you leave it out.

### sensor.log
Your logger adds a line for each reading. It has an RFC 3339 time, a space or a comma, and the
daylight in µmol/m²/s. There's one sensor, and it has to be where the lamps don't reach it.

You can rotate the log, or correct and delete its lines, while the panel runs. If the changed log's
first reading of the day is later than all that the panel has had, it was rotated, and the earlier
readings stay. Otherwise it was corrected. The panel then has just the log's readings, in any order,
and those that it had at the last rotation which are earlier than all of them.

### lamps/
The panel makes this folder. It records each day's lamp minutes there, so that a restart doesn't buy
them again.

A lamp that you take out of service stays out through midnight and restarts, because it's listed in
lamps/service.json, as in `{"out_of_service":["West"]}`. If that file is damaged or can't be read,
the panel says so and leaves it alone. A panel that's started then has every lamp out, and o puts
one back. Once you mend or remove the file, the panel goes by it and your changes, without a
restart.

## Work lights
To see by a lamp, press b on the page of lamps. It comes on at once for 30 minutes, whatever that
costs. Its light counts like any other, so the rest of the schedule buys only what's still lacking.

A work light keeps the dark hours of every bed that it reaches. It ends when they begin, and b is
refused during them. It also ends at midnight, if you press b again, if the lamp is taken out of
service, or if you quit. A lamp that was off before then goes off again, unless the schedule needs
it in that very minute.

## What a relay must do
With `"relay": true`, the panel keeps lamps/orders.json, and only one panel may run on the folder.

    {"on_until":{"West":"2027-01-15T04:02:00Z"}}

- **Keep each lamp that's named on until its time, and all others off.** The names are those in
  greenhouse.json, and the times are UTC. A missing file names no lamp.
- **Switch a lamp off when its time comes,** even if the file hasn't changed or can't be read. No
  time is more than two minutes ahead, so that's what puts the lamps out if the panel dies.
- **Read the file about once a second,** since an order can be withdrawn at any moment. Open it by
  name each time: the panel replaces it whole, so it's never half written. Don't write in lamps/.
- **Go by the panel's clock.** It's wise to take a time that's more than two minutes ahead as off.
  That can only mean that a clock was put back while the panel couldn't replace its orders.

The panel credits a lamp with each minute that ends while its saved orders have that lamp on.

## Limits and warnings
**The sensor**
- A wrong reading can leave a bed short with no warning.
- Rotate the log before dawn, because the panel keeps no readings of its own. If it's restarted
  after a later rotation, the daylight that was in the old log counts as dark, and the lamps buy it
  again.
- Cutting lines off the top of the log is a correction, so their light is lost. Deleting every
  reading of the day looks like a rotation, so their light stays until a restart.
- A deleted reading still helps to tell a rotation from a correction. Say that a line was stamped
  23:00 by mistake, and you deleted it. A rotation at noon that day then counts as a correction, so
  the morning's light is lost, and the lamps buy it again.
- If the log has over a megabyte of earlier days, an edit in place among those can be missed when
  the log grows with it.

**The lamps and the relay**
- The panel hears nothing from the lamps or the relay. If a bulb blows, take its lamp out of
  service.
- If you move or change a lamp and restart, the minutes that it has burned that day are counted
  again as if it had always been so. A bed can then show light that it never had. If you rename it,
  its light and its cost drop out of that day. So make such changes before its first minute of the
  day.
- Removing lamps/service.json puts every lamp back in service.
- If lamps/orders.json is removed, the panel doesn't notice until its orders next change or a new
  minute begins, and it still credits that minute.
- Every order ends by midnight, so a lamp that's needed on both sides of it may go off for a moment.
- Ctrl-Z suspends the panel. A relay's orders then run out within two minutes, and the lamps stay
  off until you type `fg`.

**The clock**
- The panel has no other way to tell the time, so a wrong clock can light a bed at night.
- If the clock goes back, even to an earlier date, a running panel believes the later time. It says
  so, and schedules and credits no lamp until the clock has caught up. A clock that strayed to a
  later date and was put right looks the same, so restart the panel then.
- A restart believes the clock's date, so put that right first.
- Minutes that were credited at a false time stay in that date's file in lamps/, and on that date no
  lamp is scheduled before the last of them. To clear that, quit, take them out of the file, and
  start again.

**Large greenhouses**
- Revising the schedule takes about 0.1 s with 200 beds. The largest test has 500, for which it
  takes up to about 2 s, so the screen lags and the orders are that late, even while a key is held.
  A lamp that's on stays on meanwhile, since its order runs a minute further.
- A demo of 500 beds at top speed is slow to answer keys. It took 41 seconds to quit.

## What's proved
`stet prove` proves these for every greenhouse and every state of the day. They go by the time, the
readings and the lamp minutes that the panel holds, and they end at the lists and times that it
works out. The next section covers the rest. The proofs are about calls that return, so they don't
rule out a crash: arithmetic and indexes are checked as the program runs where they aren't proved.

- **The dark hours are kept.** No lamp is scheduled or ordered on in the dark hours of a bed that it
  reaches, even by spill.
- **A bed reaches its target if it can,** by the estimate. If the lamps in service can't get it
  there, each that gives it more than faint spill is scheduled for every minute left in which it may
  burn.
- **No shortfall is left out.** The warning's list has each bed whose estimate is below its target,
  once, and nothing else. The worst is first, and each amount is rounded up to 0.1 mol/m².
- **No minute is needless or needlessly dear,** except as a work light. With a minute less of any
  lamp, a bed would fall short, or one that's short already would lose more than faint spill. No
  lamp is scheduled in a dear minute while it passes over a cheaper one in which it may burn.
- **Light counts once.** Each minute's daylight is either measured or forecast. Lamp light is
  received only in minutes that are over, and planned only in those that aren't.
- **Each way of crediting the lamps adds just its own minutes.** Crediting by the schedule adds the
  minute that was under way, for the lamps that had it. Crediting by a relay's orders adds just
  their minutes that have ended, and one that ends during a save counts only if the earlier orders
  had it too. The lamp record's entries add just their own minutes, and putting one there leaves the
  others alone. A reading, a target or a change of service changes no credit, and a new day starts
  with none.
- **The schedule and the doses are never out of date,** and a running panel's time never goes back.
- **A lamp that's out of service is never scheduled or ordered on.** Only you or lamps/service.json
  can put it back, and changing one lamp's service leaves the others' alone.
- **A work light lasts 30 minutes,** or just until midnight or the dark hours. It's scheduled
  throughout, and its light is in each bed's estimate. It ends sooner only if it's asked for again
  or its lamp is taken out. None starts on a lamp that's out, or while the clock is behind.
- **The orders follow the schedule.** They have just the lamps that are scheduled in the clock's
  minute, for that minute and for the next if it's scheduled too, so none runs over two minutes
  ahead.
- **The countdowns and the schedule's page follow it too.** The page's stints cover just the
  scheduled minutes, in order. The large countdown runs to the next time that any lamp goes on or
  off, and stops only when none is left to burn. It names one of the lamps that switch then, and
  counts the others. A bed's countdown runs to when the first of its burning lamps goes off, or else
  to when the first goes on.
- **The greenhouse stays as it was read.** Each lamp gives each bed just the stated `light` or
  `spill`, and the panel never alters those, the prices or the dark hours. If each field is valid,
  the file is refused only if it has no bed, repeats a name, names a missing bed, or has a lamp
  spill on its own bed.

## What's only tested
`stet test --scripts` tests these.

- **The mix of lamps is nearly the cheapest.** Leave out each lamp's dearest minute, and the plan
  costs no more than the best one. That's tried against a full search for four lamps, and against
  known cheapest plans for up to 31 beds. It's about one plan, and not a whole day of revised ones.
- **The schedule is steady.** While nothing new is learned the lamps do as it said, and under a
  changing sky they don't blink. Both are tried on a fixed set of days, as is what follows a work
  light, and NOTES.md has the exceptions. A lamp that was off before its work light goes off after
  it.
- **The sun's position and the cloud forecast are plausible.** They're checked against the time of
  noon and rough seasonal totals, and not against a real sensor.
- **The files are read rightly.** That includes fields such as "22:00-03:00", matching the lamp
  record's entries to lamps, and following lamps/service.json. Each bed's daylight is compared with
  a plain model, on readings that come late, early or from another day, and as sensor.log is edited
  and rotated.
- **The panel follows the clock.** It notices each minute in time, and credits only one that was on
  the screen or in its orders. While the clock is behind, it warns you and shows no lamp as on.
- **The lamp record and the list of lamps out of service are kept** through kills, power cuts,
  failing disks, damage and several panels at once. The schedule is the very one for a greenhouse
  without the lamps that are out.
- **The relay's file has the right names and times, promptly,** and the panel knows which orders it
  really holds. That's tried through a whole day, signals, kills, power cuts, a slow or failing disk
  and a clock that jumps. One test plays the relay from the file alone, and compares what it gave
  with the lamp record. A second panel is kept off the folder.
- **Each key does its job in the minute when it's pressed.** While one is held, every press counts,
  and the clock and the orders go on.
- **The costs and all that's drawn are right.** One test writes a greenhouse.json, switches the
  lamps by the screen's text, and checks the dark hours and the doses against that file.
