# Reviews

Gaps 1, 3, 8 and 10 below have since been fixed. The owner chose to leave the others as they are.

## 2027-01-09, after `--slack`

**No bug was found.**

### What was tried
- 20,000 generated drawings against a separate Python model. They had free gears, both kinds of
  chain, shafts end to end, comments, CR LF and mixes of all the options, and 15,000 had slack. Every
  table, misfit, hit and exit code agreed, and so did the routes and speeds in 3,684 locks.
- The examples cut short at every character, and 10,000 copies with slips such as control characters
  and wide letters. None crashed, and no refusal printed a report.
- Slack just under and at its limit, with exactly enough room, and written as `.2`, `1.`, `0,2`,
  `1/64`, `0.2mm` and `-0.2`. The largest tooth count, and names outside ASCII.
- A link, a pipe, a folder, UTF-16, one drawing twice, a report as input, closed streams and a full disk.
- With slack, 100,000 shafts took 0.4 s. 2,000 stages took 0.03 s, or 2 s with `--clearances`, or 4 s
  with four options of about 5,000 digits each.

### Gaps for the owner to decide
Each follows README.md or NOTES.md, but exits with 0 and no warning for a gearbox that may not work.

1. **A slack that's accepted can be too much for the gears to run.** For a 12T and a 36T,
   `--dp 24 --slack 0.03`, a slip for 0.003, prints `1.03 in`. By the usual formula for 20° teeth,
   their contact ratio is then 0.91, so one tooth lets go before the next takes over. That begins at
   about 0.6 modules. `--slack 1.9` prints `25.9 mm`, where it's 0.02. Should there be a warning, or a
   limit, near half a module? This is the open question in NOTES.md.
2. **Bars that miss by two columns can hide a lock,** if their counts share no column. This shows the
   wheel at 3:1, but locks once the 24s are lined up. Should two bars that end so near be pointed out?
   ```
   motor --12----24----
           |     |
           |       |
   wheel --36------24--
   ```
   Even where the counts do share a column, a bar that joins a third gear turns the check off. Here
   the wheel is just "not driven":
   ```
   motor --120--
           |
   idler -12 |
             |
   wheel --120--
   ```
3. **Without `--shaft`, a gear may reach the very center of a shaft.** The 46T's tips are 24 mm out, and
   so is the wheel's axis. `--shaft 3` shows the hit. Should the report say that shafts were taken to
   have no thickness?
   ```
   motor --12-------
           |
   mid   --46---12--
                |
   wheel -------36--
   ```

The owner has settled the rest before. They're listed since they could still cost a student a plate.

4. **A sprocket may run through a shaft.** This 60T is 12 mm from the motor's. Without its chain, it's
   a hit that needs 31 mm.
   ```
   motor --12-------
           |
   mid   --12--60---
               :
   wheel ------12---
   ```
5. **There may be no layout with all the printed distances.** The motor and the wheel are 40 mm apart,
   and `a` and `b` are each 20 mm from both, so they're on one axis. Yet `--clearances` asks for 11 mm
   between them.
   ```
   motor --20--20--------------40--
           |   |               |
   a     --20  |  a2 -20       |
               |      |        |
   b     ------20     | b2 -20 |
                      |     |  |
   wheel             -20----20-40--
   ```
6. **A gap in a bar can hide a lock,** as can an indented comment in its place. If the other pair of
   gears meshes, the 24s are now reported as a hit. With a chain, as here, nothing is reported.
   ```
   motor --12----24--
           :     |
           :
           :     |
   wheel --36----24--
   ```
7. **If lines end in U+2028,** a comment on the first line hides the rest, and only the motor is shown.

## 2027-01-09, a second look

**No bug was found.**

### What was tried
- 10,000 generated drawings, each also upside down, mirrored, indented with `=` shafts, and with its
  names on the right. 2,644 were refused and 1,150 locked. Each kept its exit code, speeds, spacings,
  least spacings and the numbers in its hits.
- The ticket's promise that nothing changes without `--slack`. On those drawings, the output was the
  same as that of 91ce4b6, from before the ticket. 200,000 shafts took 0.69 s, and 0.67 s before.
- 32,513 Unicode characters, each in a name. Each was refused, or gave the right row. No wide letter
  or combining mark got through.
- A back gear, shafts in line, three sprockets in a column, a title, a Markdown fence, `#25 chain`,
  no-break spaces, long dashes, two byte-order marks, and lines that end in CR CR LF or LF CR.
- Repeated options (the last one wins), two files, `--`, and files named `-`, `-a` or not in UTF-8.
- A terminal, non-blocking pipes with a slow writer or reader, and a limit on the output's size.
- A ratio of 12,187 digits, which agreed with Python's. A bar of a million lines, 100,000 free gears,
  100,000 shafts end to end and a grid of 300 by 300 gears each took under a second. The slowest
  input was 20,000 bare shafts with `--clearances`, at 2.4 s.

### More gaps for the owner to decide
Each follows README.md, but exits with 0 and no warning. The worst is first.

8. **Two gears that mesh with one idler aren't checked against each other, if their counts share no
   column.** These 60Ts need 62 mm, and their axes are 36 mm apart. Even `--clearances` says nothing.
   With the wheel's fixed 60T and its bar one column to the left, it's a hit.
   ```
   motor --60-----12--
            |     |
   idler ---20-   |
             |    |
   wheel ----60--(60)--
   ```
   It can be built only if the idler is wide enough for the 60Ts to pass each other, and otherwise it
   breaks rule 10 in NOTES.md. With no second route, `--clearances` asks for 31 mm between such gears,
   and not 62. Should gears that mesh with the same gear face each other?
9. **A bar that misses a count by two columns can hide a lock, even if the counts share a column.**
   It happens if the other gear has no bar, and its shaft stops short of this one. Here the wheel is
   shown at 3:1. With the bar one column to the left it's refused, and with two it locks.
   ```
   motor --12----120--
           :       |
   wheel --36---36
   ```
   A count needs no bar, so should rule 9 cover a bar that reaches the other count's line?
10. **A name in Hebrew or Arabic can change which gear a bar seems to touch.** Take the three lines
    `motor --12--`, a bar in column 9, and `NAME --36--48------20--`, where NAME is five Hebrew letters.
    Unicode's rules for right-to-left text, as FriBidi applies them, put the 48 under the bar. The
    report has the 12T mesh with the 36T, at 3:1. Wide letters are refused since they shift the
    columns. Should these be too?
11. **A gear may be too small for its own shaft.** Two meshing 12Ts pass with `--shaft 10`, though with
    standard teeth they're only 9.5 mm across at the roots. Should that be said not to fit?
12. **A file that's cut short inside its last count is still a drawing.** If `wheel --36--` is cut to
    `wheel --3`, a 3:1 reduction is shown as 1:4. The table does name the gear as a 3T.
