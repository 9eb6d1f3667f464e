# gearbox

Reads a side view of a gearbox that's drawn in text. It prints every shaft's direction and exact
ratio, the spacing that each pair of gears needs, any loop that would lock solid, and any gear that
would hit something.

Build it with `stet release -o out/gearbox`. This is examples/reducer.txt:

```
# Two stages of reduction.
           |
motor  ----12------------
           |
           |
           |      |
middle ----36-----14-----
           |      |
           |      |
                  |
wheel  -----------40-----
                  |
                  |
```

```
$ out/gearbox examples/reducer.txt --rpm 6000
Shaft   Direction         Ratio                  Speed
motor   clockwise         1:1                    6000 rpm
middle  counterclockwise  3:1                    2000 rpm
wheel   clockwise         60:7 (about 8.5714:1)  700 rpm

Gear                  Connection   Gear                  Shaft spacing (module 1)
12T on motor [3,12]   meshes with  36T on middle [7,12]  24 mm
14T on middle [7,19]  meshes with  40T on wheel [11,19]  27 mm
```

A ratio is the motor's turns to the shaft's, so 3:1 is three times slower. `[3,12]` is a gear's line
and column. Directions are all seen from the same end of the gearbox.

| Option | Meaning |
|-|-|
| `FILE` | The drawing. Without it, or with `-`, standard input is read. |
| `--rpm N` | The motor's speed. Without it, speeds are in turns for each turn of the motor. |
| `--ccw` | The motor turns counterclockwise. |
| `--module N` | The gears' metric module, for spacings in millimeters. It's 1 unless you give it. |
| `--dp N` | The gears' diametral pitch, for spacings in inches. |
| `--shaft N` | Every shaft's diameter, in the spacings' unit. Without it, a gear need only stop short of a shaft's center. |
| `--slack N` | A length to add to every mesh's spacing, in the spacings' unit. See [Slack](#slack). |
| `--clearances` | Also lists the least spacings between lines that don't mesh. It never changes the exit code. |

The exit code is 0 if nothing is wrong, 1 if something locks or doesn't fit, 2 if the drawing or
an option is refused, and 3 if the report or the help couldn't be written. If the reader of the
output goes away, as with `| head`, it's 141.

## Drawing

| Draw | For |
|-|-|
| `wheel ------` | A shaft, of `-` or `=`. Its name is one word, at either end, with a space between. |
| `motor ------` | The shaft that's driven. Every drawing has one. |
| `--12--` | A gear or sprocket with 12 teeth, fixed to its shaft. |
| `\|` | A gear's bar, above or below a digit of its count. Gears mesh if their bars join in one column. |
| `:` | A chain, in one column from one count or bar to the next. It passes another shaft as `--:--`. |
| `x` | In place of one `:`, on a line with no shaft, a crossed chain, which reverses. |
| `--(12)--` | A gear that spins freely on its shaft. |
| `--(36--12)--` | Gears that are joined together, and spin freely as one. |
| `# words` | A comment, to the end of the line. |

Use spaces and not tabs. Shafts that are drawn end to end on one line turn separately, but share an
axis. examples/two-speed.txt has a free gear and a chain.

Lines end in LF, or in CR LF as on Windows. A carriage return alone doesn't end a line, and one in a
comment is refused if there's more text after it.

A comment covers its line from the `#` rightward without end, however short its words are, so it
could hide a mesh. A drawing is refused if two gears aren't connected to each other, and a column
goes from one's count to the other's through nothing but bars, names and at least one comment. Move
the comment, or leave a blank line if the gears aren't meant to touch.

A drawing is also refused if two gears' bars just miss: their counts share a column, each has a bar
toward the other that joins nothing, and no line between the gears is clear of both bars.

Gears that meshes join directly, gear to gear, are a run, and lie in one plane. Shafts and chains
don't continue a run. All the counts in a run must share at least one column, or the drawing is
refused. Line them up, or draw a wide gear as two gears on one shaft.

## Gearboxes that won't work

```
# A two-speed gearbox with both speeds engaged at once.
           |      |
motor  ----12-----24-----
           |      |
           |      |
wheel  ----36-----24-----
           |      |
```

The report of `out/gearbox examples/jammed.txt` shows both shafts as locked, and ends:

```
LOCKED: a loop demands two different speeds from wheel.
  For each clockwise turn of motor, it has to turn
  1/3 counterclockwise, because
    12T on motor [3,12] meshes with 36T on wheel [6,12]
  but also 1 counterclockwise, because
    24T on motor [3,19] meshes with 24T on wheel [6,19]
```

If two meshes between the same two lines need different spacings, it says `DOESN'T FIT` and names
them.

## Clearances

Every report checks that the gears have room. Here the 84T would run through the wheel's shaft:

```
motor  --12-------
         |
middle --84---12--
              |
wheel  -------36--
```

```
DOESN'T FIT: 84T on middle [3,10] hits wheel.
  They need more than 43 mm, but the meshes allow at most 24 mm.
```

- **Sizes.** A gear's tip radius is (teeth + 2) / 2 modules, and with `--dp N` a module is 1/N inch.
  Free and unconnected gears take up room too. A count that carries a chain and meshes with nothing
  is a sprocket, and counts only as shaft.
- **Needs.** A gear faces whatever is drawn in any column of its count, on every other line. Facing
  any character of a shaft, it needs its tip radius and half the shaft's diameter. Without
  `--shaft`, it needs `more than` its tip radius, which is larger than a need of just that length.
  Two gears also need both tip radii, or just their spacing if they mesh with each other. Only the
  largest need between two lines counts. A tie goes to the leftmost column, then to two gears, then
  to the upper gear.
- **Room.** Two lines can be no farther apart than the smallest sum of spacings along a route of
  meshes between them. Chains set no distance, and with no route there's no limit.
- **Hits.** A need that's more than the room is a hit. Exactly enough room is enough, unless the need
  says `more than`. Two lines whose meshes need different spacings get only that report.

If a shaft stops before a gear's columns, draw it that way, and the gear needn't clear it. With the
wheel's shaft drawn as `-36--`, the gearbox above fits. `--clearances` then says how tightly it can be
folded, with a row for each two lines that have a need and no mesh directly between them:

```
Gear                 Must clear  Least spacing
36T on wheel [5,15]  motor       more than 19 mm
```

## Slack

Printed and laser-cut gears bind at their exact spacing. `--slack N` adds N millimeters, or inches
with `--dp`, once to each mesh's spacing, whatever the tooth size. The heading gives it, so that
nobody adds it a second time. `out/gearbox examples/reducer.txt --slack 0.2` ends:

```
Gear                  Connection   Gear                  Shaft spacing (module 1, slack 0.2 mm)
12T on motor [3,12]   meshes with  36T on middle [7,12]  24.2 mm
14T on middle [7,19]  meshes with  40T on wheel [11,19]  27.2 mm
```

Clearances are checked at these spacings, so slack can give a gear the room that it lacked. Chains
and the least spacings of `--clearances` get no slack.

The most slack that you can have is half a module, such as 0.5 mm at module 1 or 1/48 in at 24 DP.
With more, the teeth wouldn't stay in mesh. That's refused, if the drawing has a mesh.

## Limits

- **A gap means that gears don't touch.** If there's a blank line, or blank paper, between two bars,
  their gears don't mesh, and you get no warning.
- **Some bars that miss by two columns or more are read as a gap,** also with no warning. That can
  happen if the counts share no column, or if one of the gears has no bar.
- **Each conflict gets one loop,** so some gears that jam may not be named. Taking out the last
  connection of every loop frees the gearbox. Freeing a different gear may bring up another loop.
- **One line is one axis,** even for shafts that aren't connected. Draw separate gearboxes on separate
  lines, or their spacings will be compared.
- **Each pair of lines is checked alone,** and shafts needn't lie in one plane. So a layout that suits
  all the pairs at once isn't promised.
- **Sprockets and chains aren't measured.** Check yourself that they clear what's around them.
- **A gear isn't checked against its own shaft's diameter.** It may be too small for `--shaft`.
- **A slack that's accepted may still be too much.** Small gears may want less than half a module.
- **All gears have one tooth size,** which `--module` or `--dp` sets.
- **A chain gets no spacing,** since that depends on its length.
- **An indented comment leaves blank paper to its left,** which parts any bars there.
- **Other line separators are part of a comment.** A form feed, U+0085 or U+2028 doesn't end one.
- **A name can't have a combining accent.** Write `ñ` as one character, and not as `n` and a tilde.
- **A name can't have a letter of a right-to-left script,** such as Hebrew or Arabic, since an editor
  would move the columns. A comment can.

## What's proved and what's tested

The proofs start from the shafts, gears, marks and comments that were found on each line, and end at
the cells of the report's tables. They're about commands that finish, so they don't rule out a crash.

It's proved that:

- **Connections.** If a drawing is accepted, two gears are connected just when an unbroken column of
  marks joins their counts, as the mesh or chain that those marks show. Every other `|` is part of
  one gear's own bar, no `:` or `x` mark is left over, and no name is written across a mesh.
- **Comments.** A drawing is refused if a comment may hide a mesh, by the rule under
  [Drawing](#drawing).
- **Near misses.** A drawing is refused if two gears' bars just miss, by the rule there too. That
  covers only gears whose counts share a column. Other bars that miss may be read as a gap.
- **Runs.** In an accepted drawing, a gear faces every gear that meshes lead down to from it, however
  many. So the proofs on clearances cover them. That a gear has at most one mesh on each side, so
  that a run can't branch, is only tested.
- **Speeds.** The speeds and directions satisfy every mesh and chain exactly, and the gears allow no
  others. A part that's connected to the motor is never called not driven.
- **Locks.** A part that's called locked can't turn at all, and all the other parts can, driven or
  not. Each locked train of connected parts has a loop reported, and no other train does.
- **Loops.** Each reported loop is made of the drawing's connections, passes no part twice, and has
  two paths whose tooth counts give two different speeds. Without the last connection of every
  reported loop, everything can turn.
- **Spacings.** A mesh's spacing is the sum of its gears' pitch radii, plus exactly the slack. If two
  meshes between the same two lines need different spacings, that's a misfit, and at least one of them
  is reported. No misfit is made up.
- **Too much slack.** A slack is refused just when it's more than half a module and the drawing has
  a mesh, so no printed spacing has more. That gears run well with less is neither proved nor tested.
- **Clearances.** Two lines get a hit just when they need more than their room and have no misfit.
  The hit has their largest need and their exact room. `--clearances` lists just the pairs of lines
  that have a need and no mesh directly between them, each with its largest need.
- **No false alarms.** If the lines can be set so that every mesh has its spacing and no gear runs
  into a gear or shaft that it faces, the report doesn't say `DOESN'T FIT`.
- **No collisions.** If the report doesn't say `DOESN'T FIT`, no gear runs into a gear or shaft that it
  faces, provided that you keep to every spacing, and to the least spacings of `--clearances`. There
  may be no layout that keeps to them all.
- **Shafts' centers.** If nothing is reported, every route of meshes from a gear to a shaft that it
  faces is longer than the gear's tip radius, with or without `--shaft`.
- **The numbers shown.** Each part's row has its direction, with or without `--ccw`, its ratio with
  the motor's turns first, and its speed or rpm. Each mesh's row has its spacing, and each row of
  `--clearances` its distance, in the right unit, with `more than` where that applies. A decimal is
  exact, or else it's marked "about" and is the nearest one of four places. The numbers in options
  are read exactly.
- **The outcome.** Unless the slack is refused, an accepted drawing gets a report with a row for every
  part and connection, and a section for every lock, misfit and hit that was found. If that can't be
  written, the exit code is 3. Otherwise it's 1 if anything is locked or doesn't fit, and 0 if not.
  A refused drawing, or too much slack, exits with 2 and prints no report.

The proofs about what fits use the sizes under [Clearances](#clearances), and count the slack in each
spacing. They leave out sprockets and chains, and without `--shaft` they allow a shaft to be as thin
as it has to be.

These are only tested:

- Finding the shafts, names, counts, marks and comments on each line, which columns they cover, which
  gears are free, and which shaft is the motor. Generated drawings have to be read back exactly.
- Which need wins a tie, and that hits and least spacings come in order, one for each pair of lines.
  A plain model that tries every column and route has to agree on generated gearboxes, with and
  without slack.
- That slack never causes a hit, on generated gearboxes.
- Which drawings are refused. A separate, plain reader has to agree on every one-character slip in a
  drawing that has each kind of mark, and on several slips in generated ones. Every letter of Unicode
  is tried in a name. Which mistake is named is tested by examples.
- That a carriage return in a comment hides nothing. One drawing is tried with every mix of line ends
  and comments.
- The report's words, by examples: which parts and gears a row names, whether it says that they mesh
  or are chained, and the tooth size and slack in the heading.
- The text of a lock, a misfit, a hit or a refused slack, including the numbers in it, by examples.
- The layout of the tables and the order of the sections, by examples.
- That fractions are in lowest terms. A train of 2,000 stages is compared with Python's fractions.
- Reading the file and the command line, and the exit code when that fails.
- That `--help` prints the help, and exits with 3 if the disk is full.
- That a closed pipe ends the command with 141, and not with 3.

That a common factor divides exactly is checked each time a fraction is reduced. That each link goes
downward, and that a meshing gear's position is in its count, are checked on each drawing.
