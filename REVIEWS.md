# Reviews

## 2027-01-09, after `--slack`

**No bug was found.**

### What was tried
- 20,000 generated drawings against a separate Python model. They had free gears, both kinds of
  chain, shafts end to end, comments, CR LF and mixes of all the options, and 15,000 had slack. Every
  table, misfit, hit and exit code agreed, and so did the routes and speeds in 3,684 locks.
- The examples cut short at every character, and 10,000 copies with slips such as control characters
  and wide letters. None crashed, and no refusal printed a report.
- Slack just under and at its limit, with exactly enough room, and written as `.2`, `1.`, `0,2`,
  `1/64`, `0.2mm` and `-0.2`. The largest tooth count, and names outside ASCII.
- A link, a pipe, a folder, UTF-16, one drawing twice, a report as input, closed streams and a full disk.
- With slack, 100,000 shafts took 0.4 s. 2,000 stages took 0.03 s, or 2 s with `--clearances`, or 4 s
  with four options of about 5,000 digits each.

### Gaps for the owner to decide
Each follows README.md or NOTES.md, but exits with 0 and no warning for a gearbox that may not work.

1. **A slack that's accepted can be too much for the gears to run.** For a 12T and a 36T,
   `--dp 24 --slack 0.03`, a slip for 0.003, prints `1.03 in`. By the usual formula for 20° teeth,
   their contact ratio is then 0.91, so one tooth lets go before the next takes over. That begins at
   about 0.6 modules. `--slack 1.9` prints `25.9 mm`, where it's 0.02. Should there be a warning, or a
   limit, near half a module? This is the open question in NOTES.md.
2. **Bars that miss by two columns can hide a lock,** if their counts share no column. This shows the
   wheel at 3:1, but locks once the 24s are lined up. Should two bars that end so near be pointed out?
   ```
   motor --12----24----
           |     |
           |       |
   wheel --36------24--
   ```
   Even where the counts do share a column, a bar that joins a third gear turns the check off. Here
   the wheel is just "not driven":
   ```
   motor --120--
           |
   idler -12 |
             |
   wheel --120--
   ```
3. **Without `--shaft`, a gear may reach the very center of a shaft.** The 46T's tips are 24 mm out, and
   so is the wheel's axis. `--shaft 3` shows the hit. Should the report say that shafts were taken to
   have no thickness?
   ```
   motor --12-------
           |
   mid   --46---12--
                |
   wheel -------36--
   ```

The owner has settled the rest before. They're listed since they could still cost a student a plate.

4. **A sprocket may run through a shaft.** This 60T is 12 mm from the motor's. Without its chain, it's
   a hit that needs 31 mm.
   ```
   motor --12-------
           |
   mid   --12--60---
               :
   wheel ------12---
   ```
5. **There may be no layout with all the printed distances.** The motor and the wheel are 40 mm apart,
   and `a` and `b` are each 20 mm from both, so they're on one axis. Yet `--clearances` asks for 11 mm
   between them.
   ```
   motor --20--20--------------40--
           |   |               |
   a     --20  |  a2 -20       |
               |      |        |
   b     ------20     | b2 -20 |
                      |     |  |
   wheel             -20----20-40--
   ```
6. **A gap in a bar can hide a lock,** as can an indented comment in its place. If the other pair of
   gears meshes, the 24s are now reported as a hit. With a chain, as here, nothing is reported.
   ```
   motor --12----24--
           :     |
           :
           :     |
   wheel --36----24--
   ```
7. **If lines end in U+2028,** a comment on the first line hides the rest, and only the motor is shown.
