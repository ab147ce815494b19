# Reviews

## 9 January 2027, at dfa2c62

### What I tried
I read all of the code, and ran the built program on a terminal and the real main in a simulation.
These went as they should:
- sensor.log missing, replaced, reached through a link that's moved, and with a year of readings at
  one a second (2.4 s to start). The folder and lamps/ reached through links, with a second panel.
- A terminal that takes no output for 150 s, and screens from 0 by 0 to 1,000 by 300. Names with
  quotes, line breaks, escapes and wide characters. Numbers out of range in greenhouse.json.
- 1,500 whole days in random greenhouses with spill, dark hours and tied prices, and no daylight.
  Each cost within 1 kr of its first plan, and none ended with a shortfall that it hadn't shown.
  In 25 a lamp switched unannounced, once or twice, which fits the rounding that NOTES.md allows.

### Bugs, worst first
"The shed" is the greenhouse in src/two_lamps.tests: A is scheduled 00:00-05:00, and B 16:00-21:00.

**1. A corrected or deleted reading still counts, if the log isn't in order of time.**
- Input: one bed with a `daylight_percent` of 100, and a log to which an earlier reading was added
  late. Start the panel after 11:20 on that day, change the 4000 to 40, and then delete that line.

      2027-01-09T11:05:00Z 10
      2027-01-09T10:30:00Z 4000

- Right: the bed's daylight falls from 3.6 to 0.0, as a panel that's started on the corrected file
  shows. The log was corrected, and no line of it supports any more than that.
- Seen: it falls to 1.8, which is halfway between the wrong reading and the right one, and stays at
  1.8 once the line is deleted. The lamp is scheduled for 1.8 mol/m² too little, and the screen says
  "Every bed will reach its target."

**2. A clock that goes back to an earlier date switches lamps on, with no warning.**
- Input: the shed with a relay, started at 00:00 on 15 January. At 06:00, when Basil has had its
  light and is in its dark hours, set the clock to 01:00 on the 14th. Or at 00:10, put it back an hour.
- Right: no lamp is named, and the panel says that the clock went back. NOTES.md: "When the clock goes
  back, the later time is believed, so no lamp is scheduled or credited until it has caught up." Going
  back an hour at 01:10 does just that.
- Seen: the status is "Following sensor.log", and the orders have A, which is to burn for four more
  hours. In the second case they have B until 23:12 on the 14th, and three minutes later that day's
  record credits it with 23:10-23:13. Neither screen mentions the clock.

**3. A large demo at its top speed takes two minutes to answer q.**
- Input: the greenhouse of test/large.py with 500 beds, a size that README.md mentions, and targets
  of `6 + i % 12`. Run it with `--demo 2027-02-01`, press → twice, wait 10 s, and press q.
- Right: it quits in a few seconds, since README.md gives about 2 s for a revision.
- Seen: it took 114, 128 and 131 s. At the usual speed it took 7 s, and with 200 beds 3 to 5 s.

**4. Without a relay, o in the first quarter second of a minute changes the minute before.**
- Input: a lamp that's needed all day, and no relay. Press o at 11:19:00.02, and again at 11:20:00.02.
- Right: the record has 11:18-11:19. NOTES.md credits a lamp with a minute "if it's on as that minute
  ends". With a relay, that's what it has.
- Seen: it has 11:19-11:20, when the lamp was out of service, and not 11:18-11:19, when it was on.
  Each such press is wrong by one minute.

### For the owner to decide
I saw each of these. README.md or NOTES.md allows them, but they could hurt.
- **Should a second b always put the lamp out?** A lamp carries on if its bed needs light at that
  price, so it no longer waits for the sun. Take one price of 10 all day, a target of 15, a lamp of
  1000 W and 200 µmol/m²/s, and a clear 15 March. Left alone, the day costs nothing. With b at 06:00
  and again at 06:05, the lamp burns until 08:44, for 27 kr. The ticket says "ends it at once".
- **Should deleting the day's first reading take its light away?** It doesn't. With 4000 at 11:00 and
  10 at 12:00, deleting the first line leaves "3.6 of 3.6 enough", and no lamp is scheduled.
- **Should a damaged lamps/service.json put every lamp back?** After a restart the panel reports the
  damage, but orders on a lamp that was taken out, which someone may be working on.
- **Should the panel keep the day's readings?** After a rotation at 13:00 and a restart, a bed that
  had enough showed 0.0, and its light was scheduled again. The panel does report missing readings.
- **Should there be a limit on what faint spill may cost?** For a bed that was 0.06 mol/m² short, a
  neighbor's 1000 W lamp that spills 1 µmol/m²/s on it was scheduled for 1,000 minutes, or 167 kr.
- **Should the panel notice that lamps/orders.json is gone?** Removed at 00:05:02, it was still missing
  at 00:05:58, so a relay would have had the lamp off. That minute was credited, and nothing was said.

## 9 January 2027, a second look, at 2d0c35e

### What I tried
I read all of the code, and looked where the review above didn't. Its bugs and questions still stand,
since no code has changed. I ran the built program on a terminal, and the demo's days through a caller
of my own. These went as they should:
- 3,000 whole days under the demo's skies, in the example and in random greenhouses with faint spill,
  two lamps to a bed and tied prices. No lamp went on more than three times in an hour.
- Odd arguments, and demos in the years 0, 1969 and 9999. Repeated keys, nulls, fractions and odd dark
  hours in greenhouse.json. Two dozen odd lines in sensor.log, and a log cut to nothing under its logger.
- Four panels with a relay started at once, 30 times: just one ran. orders.json and service.json as
  links out of lamps/, which it refuses and reports. Ctrl-Z, and then `fg` or `kill`.
- 60 runs of random keys and resizes, with no panic. Four minutes of a demo at top speed, in a steady
  5 MB. 500 beds with a reading each second, or with ↓ held from the first bed to the last.

### Bug
**1. Holding + in a large greenhouse stops the panel's clock, and the relay's lamps go out.**
- Input: the greenhouse of test/large.py with 500 beds, targets of `4 + i % 6` and `"relay": true`, and
  an empty sensor.log. At 12:06:22 hold + for 7 s, which is 200 presses, and then press l.
- Right: the orders are renewed each minute, at most a revision late. README.md says of 500 beds that a
  revision takes about 2 s, and "A lamp that's on stays on meanwhile". NOTES.md has the orders up to
  date "within a second of starting, of each new minute, and of any change to the schedule".
- Seen: the screen said 12:06 until 12:09:19, when it answered l. The orders weren't renewed in that
  time, so those of all 440 burning lamps ran out at 12:08:00, and stayed out for 80 s. A lamp that was
  needed all day has 12:06-12:08 and 12:09-12:10 in the record. No warning was shown afterward.
- Without a relay, 180 presses held it up from 12:01 until after 12:03, and a lamp that the screen had
  on throughout was credited with one minute of the two. It takes a large greenhouse and a long press:
  the panel caught up 15 s after 20 presses, and with 200 beds 8 s after 200.

### For the owner to decide
I saw each of these. They may be meant, but they could hurt.
- **Should a change to a lamp rewrite the light that it has already given?** A burned 00:00-05:00 over
  Basil. At noon I moved it to Cress in greenhouse.json, and started the panel again. Cress, which had
  had no light, showed "3.6 of 3.6 enough" and got no lamp, and Basil fell from 3.6 to 0.0. That's right
  for mending a slip in the file, but wrong for moving a lamp. NOTES.md mentions only renaming.
- **Should the schedule start earlier, in case the day is duller than it expects?** Take one price
  all day, a target of 10, a `daylight_percent` of 100, a lamp of 200 µmol/m²/s and dark hours of
  20:00-04:00. The lamp alone could give 11.5. On 15 February it waits until 08:25, and under each of ten
  overcast skies the bed ended 0.5 or 0.6 short. The shortfall is shown, and NOTES.md allows it.
- **Should Ctrl-Z suspend a panel that has a relay?** It does, and the orders run out within two minutes,
  so the lamps stay off until someone types `fg`. The panel says nothing of that, before or after, and
  README.md doesn't mention the key.
