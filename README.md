# Enough Light for Today

A greenhouse panel for the terminal. It follows a light sensor, adds up each bed's daily dose,
forecasts the rest of the daylight, and keeps revising a cheap lamp schedule for what the sky won't
supply. It counts down to the next time that a lamp goes on or off, and names the beds that will
still fall short. With a relay it switches the lamps. Without one it takes them to follow its
schedule.

```
 Enough Light for Today  Hveragerði                     24 February 2027  16:34
 Demo at 300×, changing sky.  ←→ speed  Space pause  w weather
 ┏━┓ ▄ ┏━┓ ┏━┓ ▄ ┏━┓ ┏━┓      until lamp Middle is needed, at 16:37
 ┃ ┃   ┃ ┃ ┏━┛    ━┫ ┃ ┃      Sensor 134 µmol/m²/s, forecast 31% of clear
 ┗━┛ ▀ ┗━┛ ┗━╸ ▀ ┗━┛ ┗━┛      Electricity 343 kr so far, 121 kr to come
 ▲ 1 bed will fall short: Strawberries by 3.6 mol/m²
 ▸ Tomatoes     ███▓▓▓▓▓▓▓▓▓▓▓▓▓▓▓▓▓▓▓▓▓▓▓▓▓░▒▒▒▒▒▒▒▒ 14.0 of 18.0  on course
   Basil        ████▓▓▓▓▓▓▓▓▓▓▓▓▓▓▓▓▓▓▓▓▓▓▓▓░▒▒▒▒▒▒▒▒  9.3 of 12.0  on course
   Lettuce      ████▓▓▓▓▓▓▓▓▓▓▓▓▓▓▓▓▓▓▓▓▓▓▓░▒▒▒▒▒▒▒▒▒  7.5 of 10.0  on course
   Strawberries ████▓▓▓▓▓▓▓▓▓▓▓▓▓▓▓▓▓░▒▒▒▒×××××××××××  7.2 of 12.5  short 3.6
 █ daylight 1.5  ▓ lamps 12.4  ░ forecast 0.1  ▒ planned 3.8  mol/m²
                                              ▂▃▁
   Daylight                       ▁▁▂▂▂▃▃▃▄▇▇████▅▃▂▁
                              ▄▄▆▆▆▆▄▄▃▃▂▂▂▂▂▂▃▃▅▅████▆▆▃▃▁▁
   Price        ▇▇▆▆▆▆▆▆▆▆▇▇██████████████████████████████████▇▇ 19.00 kr/kWh
                00    03    06    09    12    15 ▼  18    21
 ▸ Tomatoes     ━━━━━━··▓▓▓▓▓▓▓▓···▓▓▓▓▓▓▓▓▓▓▓▓▓▓▒····▒▒▒▒▒▒━━━━ on until 17:00
   Basil        ━━━━━━━━~~▓▓▓▓~~···~▓▓▓▓▓▓▓▓▓▓▓▓~▒····~~▒▒▒▒~~━━ on in 0:02:30
   Lettuce      ━━━━━━━━━━▓▓▓▓~~~~~~▓▓▓▓▓▓▓▓▓▓▓▓~▒~~~~··▒▒▒▒▒▒·· on in 0:23:30
   Strawberries ━━━━━━━━━━━━━━▓▓▓▓▓▓▓▓▓▓▓▓▓▓▓▓▓▓▓▒▒▒▒▒━━━━━━━━━━ on until 19:00
                ▓ burned  ▒ planned  ~ spill  ━ dark hours
 ↑↓ bed  +/- target  s schedule  l lamps  q quit
```

## Running it
Build it with `stet build`. Then, in a terminal of 80 by 24 or more, start a demo with a made-up sky:

    tmp/main
    tmp/main --demo 2027-12-21

| Key | What it does |
|-|-|
| ↑ ↓ | Chooses a bed or a lamp, and brings it into sight if they don't all fit |
| + - | Changes that bed's target by 0.5 mol/m², until you quit |
| s | Lists the schedule to the minute, or goes back |
| l | Lists the lamps, or goes back, as Esc does too |
| o | On the page of lamps, takes the chosen one out of service, or puts it back |
| b | On the page of lamps, makes the chosen one a work light for 30 minutes, or ends that |
| ← → Space w | In a demo, changes the speed, pauses, and changes the weather |
| q | Quits |
| Ctrl-Z | Suspends the panel. A relay's orders then run out within two minutes, and the lamps stay off until you type `fg` |

A work light comes on at once, whatever it costs, and the rest of the schedule buys only what's still
lacking. It keeps the dark hours of every bed that it reaches: it ends when they begin, and b is
refused during them. It also ends at midnight, if the lamp is taken out of service, or if you quit.
A lamp that was off before then goes off again, unless the schedule needs it in that very minute.

For a real greenhouse, give it a folder:

    mkdir shed
    cp example/greenhouse.json shed/
    echo "$(date -u +%FT%TZ) 85.5" >> shed/sensor.log
    tmp/main shed

- **sensor.log** gets a line from your logger for each reading: an RFC 3339 time, a space or a comma,
  and the daylight in µmol/m²/s. Put the sensor where the lamps don't reach it. Rotate the log
  before dawn, because the panel keeps no readings of its own. If it's restarted after a later
  rotation, the daylight that was in the old log counts as dark, and the lamps buy it again.
  You can correct or delete lines while the panel runs. It takes a changed log for a rotated one only
  if its first reading of the day is later than all that it has had. So cutting lines off the top is
  a correction, and their light is lost. Deleting every reading of the day looks like a rotation, and
  their light stays until a restart.
- **greenhouse.json** is read at the start. Its times are Iceland's, which is UTC.
  - `latitude` and `longitude` are degrees north and east.
  - `prices` are kr/kWh for each hour from midnight, and can't be negative.
  - A bed has a `target` in mol/m² a day, the `daylight_percent` of the sensor's light that reaches
    it, and its `dark` hours, which may be `[]`.
  - A lamp has its `watts`, the bed that it hangs `over`, the `light` that it gives that bed in
    µmol/m²/s, and its `spill` on any others. If you move or change a lamp and restart, the minutes
    that it has burned that day are counted again as if it had always been so. A bed can then show
    light that it never had, so make such changes before the lamp's first minute of the day.
  - `"relay": true` has the panel give orders to a relay. It's false if left out.
- **lamps/** is where the panel records each day's lamp minutes, so a restart doesn't buy them again.
  The lamps that are out of service are in lamps/service.json, as in `{"out_of_service":["West"]}`.
  If that's damaged or can't be read, the panel starts with every lamp out, and o puts one back. Mend
  it or remove it, and the panel goes by it and your changes, without a restart.

If the clock goes back, even to an earlier date, a running panel believes the later time. It says so,
and schedules and credits no lamp until the clock has caught up. A clock that strayed to a later date
and was put right looks the same, so restart the panel then. A restart believes the clock's date, so
put that right first, or the lamps may burn at the wrong hours. Minutes that were credited at a false
time stay in that date's file in lamps/, and on that date no lamp is scheduled before the last of
them. To clear that, quit, take them out of the file, and start again.

`tmp/main shed --demo 2027-02-01` tries your greenhouse under a made-up sky, and saves nothing.

## What a relay must do
With `"relay": true`, the panel keeps lamps/orders.json, and only one panel may run on the folder.

    {"on_until":{"West":"2027-01-15T04:02:00Z"}}

- **Keep each lamp that's named on until its time, and all others off.** The names are those in
  greenhouse.json, and the times are UTC. A missing file names no lamp.
- **Switch a lamp off when its time comes,** even if the file hasn't changed or can't be read. No
  time is more than two minutes ahead, so that's what puts the lamps out if the panel dies.
- **Read the file about once a second,** since an order can be withdrawn at any moment. Open it by
  name each time: the panel replaces it whole, so it's never half written. Don't write in lamps/.
- **Go by the panel's clock.** It's wise to take a time that's more than two minutes ahead as off.
  That can only mean that a clock was put back while the panel couldn't replace its orders.

The panel hears nothing from the relay. It credits a lamp with each minute that ends while its saved
orders have that lamp on, so if a bulb blows, take the lamp out of service. Every order ends by
midnight, so a lamp that's needed on both sides of it may go off for a moment then.

## What's proved
These hold for every greenhouse and every state of the day. They go by the time, the readings and the
lamp minutes that the panel holds. Getting those from the clock and the files is only tested, so a
wrong clock can still light a bed at night, and a wrong reading can leave one short with no warning.

**From the file to the schedule**
- Each lamp gives each bed just the `light` or `spill` that greenhouse.json states, and no change to
  the panel alters those, the prices or the dark hours. If each field is valid by itself, the file is
  refused only if it has no bed, repeats a name, names a missing bed, or has a lamp spill on its own
  bed. Reading the fields, such as "22:00-03:00", is only tested.
- No lamp is scheduled in the dark hours of a bed that it reaches, even by spill.
- A lamp that's out of service is never scheduled. Taking one out or putting it back changes no other
  lamp's service and none of the light received. Nothing else that the panel does puts one back,
  except following lamps/service.json, which is only tested. Removing that file puts every lamp back.
- By the estimate, each bed reaches its target if the lamps in service can get it there outside the
  dark hours.
- If they can't, each of them that lights that bed is scheduled for every minute left in which it may
  burn, unless it gives only faint spill: less than a tenth of what it gives its own bed.
- No minute is needless, except as a work light. With a minute less of any lamp, a bed would fall
  short, or one that's short already would lose more than faint spill.
- Except as a work light, no lamp is scheduled in a dear minute while it passes over a cheaper one in
  which it may burn. Choosing the cheapest mix of lamps is only tested.
- The schedule and the doses are never out of date with the readings, the minute, the targets, the
  lamps in service and the work lights that the panel holds.

**Work lights**
- One lasts for 30 minutes, or just until midnight or the dark hours if those come sooner. None
  starts on a lamp that's out of service, or while the clock is behind.
- It's scheduled for every minute until it ends. That time changes only if it's asked for again, its
  lamp is taken out, or a new day starts, and each of those ends it.
- Its light is in each bed's estimate, spill included, so the rule above against needless minutes
  keeps it from being bought twice.
- The key, telling the panel which minute it was pressed in, the time in the lamp's row, and that the
  lamp goes off afterward are only tested.

**Counting the light**
- Each minute's daylight is either measured or forecast, never both. Lamp light counts as received
  only for minutes that are over, is planned only for those that aren't, and counts once.
- Without a relay, when the panel notices that a minute is over, it credits just the lamps that its
  schedule then has in that minute. That it notices in time, and that the minute was on the screen,
  are only tested.
- A running panel's date and minute never go back, and being told an earlier date changes nothing.
  The warning, and that the screen shows no lamp as on meanwhile, are only tested.
- Taking in the lamp record adds just the minutes that are read from it. A reading or a new target
  changes no lamp's credit, and a new day starts with none.
- A lamp's entry in the record covers just its minutes, and putting it there leaves the other
  entries alone. Matching entries to lamps, and the file itself, are only tested.

**The relay's orders**
- They have just the lamps that are scheduled in the clock's minute, for that minute, and for the
  next if it's scheduled too. So none has a lamp on in the dark hours of a bed that it reaches, runs
  more than two minutes ahead, or is for a lamp that's out of service. Turning those minutes into the
  file's names and times, and saving it promptly, are only tested.
- Crediting by the orders adds just their minutes that have ended, on their own date. A minute that
  ends during a save counts only if the earlier orders had it too. Knowing which orders the file
  really has, and that the running panel credits in no other way, are only tested.

**What the screen is given to show**
- The stints on the schedule's page cover just the scheduled minutes, in order. So none is in the
  dark hours of a bed that its lamp reaches, or in a minute that's already been credited.
- The large countdown runs to the next time that the present schedule has any lamp go on or off, and
  stops only when no lamp is left to burn. Of the lamps that switch then, it names the first listed
  that goes off, or else the first that goes on, and counts the rest.
- While any lamp over a bed is on, the bed's countdown says "on until" the first of those goes off.
  Otherwise it runs to when the first goes on, or says "off" if none will.
- The warning's list has each bed whose estimate is below its target, once, and nothing else. The
  worst is first, and each shortfall is rounded up to 0.1 mol/m².

Those four stop at the lists and times. Turning them into text is only tested.

## What's only tested
- That the lamps' shares are nearly the cheapest: leave out each lamp's dearest minute, and the plan
  costs no more than the best one. That's tried on whole days with hourly prices, dark hours and
  beds that fall short, against a full search for four lamps, and against plans that are known to be
  the cheapest for up to 31 beds. It's about one plan, and not a whole day of revised ones.
- That the schedule is steady: while nothing new is learned the lamps do as it said, and under a
  changing sky they don't blink. Both are tried on a fixed set of days, as is what follows a work
  light. NOTES.md has the exceptions.
- The sun's position and the cloud forecast. They're checked against the time of noon and rough
  seasonal totals, and not against a real sensor.
- Reading the files, turning readings into minutes, and following the clock. Each bed's daylight is
  compared with a plain model, on readings that come late, early or from another day, and as
  sensor.log is edited and rotated, with lines in any order. If the log has over a megabyte of
  earlier days, an edit in place among those can be missed when the log grows with it.
- Keeping the lamp record through a kill, a power cut or a failing disk, even during a save, and
  with several panels saving at once.
- The relay's file, through a whole day, signals, kills, power cuts, a slow or failing disk and a
  clock that jumps. One test plays the relay from the file alone, under random keys and a disk that
  fills, and compares what it gave with the lamp record.
- That the clock and the orders go on while a key is held, and that every press counts.
- That a second panel is kept off a folder that has a relay.
- Keeping lamps out of service through restarts, a damaged list, failing disks and several panels at
  once, and that the schedule is the very one for a greenhouse without them.
- The costs and all that's drawn. One test writes a greenhouse.json, switches the lamps by the
  screen's text, and checks the dark hours and the doses against that file.

The proofs cover calls that return, and don't rule out a panic: arithmetic and indexes are checked
at run time where they aren't proved. With 200 beds a revision takes about 0.1 s. The largest test
has 500, for which it takes up to about 2 s, so the screen lags and the orders are that late, even
while a key is held. A lamp that's on stays on meanwhile, since its order runs a minute further.
