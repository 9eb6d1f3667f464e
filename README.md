# gearbox

`gearbox` lets a robotics club check a gearbox before building it. You sketch the shafts, gears and
chains in a text file. The program tells you how fast and which way each shaft turns, and how far
apart to set the shafts. It also warns you if the gearbox would lock solid, or if a gear would hit
something.

## Your first gearbox

A drawing is a side view. Each shaft is a line of dashes with a name, and each gear is its tooth
count on that line. Two gears mesh if a column of bars joins them. This is examples/reducer.txt:

```
# Two stages of reduction.
           |
motor  ----12------------
           |
           |
           |      |
middle ----36-----14-----
           |      |
           |      |
                  |
wheel  -----------40-----
                  |
                  |
```

From the project's folder, build the program once with `stet release -o out/gearbox`. Then give it
the drawing and the motor's speed:

```
$ out/gearbox examples/reducer.txt --rpm 6000
Shaft   Direction         Ratio                  Speed
motor   clockwise         1:1                    6000 rpm
middle  counterclockwise  3:1                    2000 rpm
wheel   clockwise         60:7 (about 8.5714:1)  700 rpm

Gear                  Connection   Gear                  Shaft spacing (module 1)
12T on motor [3,12]   meshes with  36T on middle [7,12]  24 mm
14T on middle [7,19]  meshes with  40T on wheel [11,19]  27 mm
```

The wheel turns at 700 rpm, the same way as the motor, and the middle shaft goes 24 mm from the
motor's. A ratio is the motor's turns to the shaft's, so 3:1 is three times slower. Directions are
all seen from the same end of the gearbox. `[3,12]` is a gear's line and column in the drawing.

## When a gearbox won't work

**It locks** if its gears ask one shaft to turn at two speeds. This is examples/jammed.txt:

```
# A two-speed gearbox with both speeds engaged at once.
           |      |
motor  ----12-----24-----
           |      |
           |      |
wheel  ----36-----24-----
           |      |
```

`out/gearbox examples/jammed.txt` shows both shafts as locked, and ends by naming the gears at
fault:

```
LOCKED: a loop demands two different speeds from wheel.
  For each clockwise turn of motor, it has to turn
  1/3 counterclockwise, because
    12T on motor [3,12] meshes with 36T on wheel [6,12]
  but also 1 counterclockwise, because
    24T on motor [3,19] meshes with 24T on wheel [6,19]
```

**It doesn't fit** if two meshes need different spacings between the same two lines, or if a gear
would hit a gear or shaft that's drawn above or below it. You still get the speeds. Here the 84T
would go through the wheel's shaft:

```
motor  --12-------
         |
middle --84---12--
              |
wheel  -------36--
```

```
DOESN'T FIT: 84T on middle [3,10] hits wheel.
  They need more than 43 mm, but the meshes allow at most 24 mm.
```

If a shaft stops short of a gear, draw it that way, and the gear needn't clear it. With the wheel's
shaft drawn as `-36--`, this gearbox fits. `--clearances` then tells you how near you can put the
shafts that no mesh holds apart:

```
Gear                 Must clear  Least spacing
36T on wheel [5,15]  motor       more than 19 mm
```

## What you can draw

| Draw | For |
|-|-|
| `wheel ------` | A shaft, of `-` or `=`. Its name is one word, at either end, with a space between. |
| `motor ------` | The shaft that's driven. Every drawing has one. |
| `--12--` | A gear or sprocket with 12 teeth, fixed to its shaft. |
| `\|` | A gear's bar, above or below a digit of its count. Gears mesh if their bars join in one column. |
| `:` | A chain, in one column from one count or bar to the next. It passes another shaft as `--:--`. |
| `x` | In place of one `:`, on a line with no shaft, a crossed chain, which reverses. |
| `--(12)--` | A gear that spins freely on its shaft. |
| `--(36--12)--` | Gears that are joined together, and spin freely as one. |
| `# words` | A comment, to the end of the line. |

Use spaces and not tabs. Shafts that are drawn end to end on one line turn separately, but share an
axis. examples/two-speed.txt has a free gear and a chain. If a drawing makes no sense, the program
refuses it and points to the mistake.

## Options

| Option | Meaning |
|-|-|
| `FILE` | The drawing. Without it, or with `-`, standard input is read. |
| `--rpm N` | The motor's speed. Without it, speeds are in turns for each turn of the motor. |
| `--ccw` | The motor turns counterclockwise. |
| `--module N` | The gears' metric module, for spacings in millimeters. It's 1 unless you give it. |
| `--dp N` | The gears' diametral pitch, for spacings in inches. Give this or `--module`, and not both. |
| `--shaft N` | Every shaft's diameter, in the spacings' unit. Without it, a gear need only stop short of a shaft's center. |
| `--slack N` | A length to add to every mesh's spacing, in the spacings' unit. |
| `--clearances` | Also lists the least spacings between lines that don't mesh. It never changes the exit code. |

Printed and laser-cut gears bind at their exact spacing, so give them some slack. It's added once to
each mesh, whatever the tooth size, and the heading says so, so that nobody adds it again.
`out/gearbox examples/reducer.txt --slack 0.2` ends:

```
Gear                  Connection   Gear                  Shaft spacing (module 1, slack 0.2 mm)
12T on motor [3,12]   meshes with  36T on middle [7,12]  24.2 mm
14T on middle [7,19]  meshes with  40T on wheel [11,19]  27.2 mm
```

More than half a module would pull the teeth out of mesh, so it's refused if the drawing has a mesh.
That limit is 0.5 mm at module 1, and 1/48 in at 24 DP.

## What to check yourself

- **A gap means that gears don't touch.** If there's a blank line, or blank paper, between two bars,
  their gears don't mesh, and you get no warning.
- **Some bars that miss by two columns or more are read as a gap,** also with no warning. That can
  happen if the counts share no column, or if one of the gears has no bar.
- **Each conflict gets one loop,** so some gears that jam may not be named. Taking out the last
  connection of every loop frees the gearbox. Freeing a different gear may bring up another loop.
- **One line is one axis,** even for shafts that aren't connected. Draw separate gearboxes on
  separate lines, or their spacings will be compared.
- **Each pair of lines is checked alone,** and shafts needn't lie in one plane. So a layout that
  suits all the pairs at once isn't promised.
- **Sprockets and chains aren't measured.** Check that they clear what's around them. A chain gets
  no spacing, since that depends on its length.
- **A gear isn't checked against its own shaft's diameter.** It may be too small for `--shaft`.
- **A slack that's accepted may still be too much.** Small gears may want less than half a module.
- **All gears have one tooth size,** which `--module` or `--dp` sets.

## What's proved and what's only tested

Stet's prover checks the promises below for every drawing, where a test only tries some. The proofs
start once the shafts, gears and marks on each line have been found. They don't rule out a crash.

- **The connections are the ones that you drew.** Two gears are connected just when an unbroken
  column of bars or dots joins them, and no mark is skipped. A drawing is refused if a name or a
  comment may hide a mesh, or if two gears' bars just miss, as [the fine print](#the-fine-print)
  defines those.
- **The speeds and directions are exact.** They satisfy every mesh and chain, and the gears allow no
  others. Nothing that's connected to the motor is called not driven.
- **Every lock is found, and none is made up.** What's called locked can't turn, and all the rest
  can. Each locked set of connected shafts gets a loop, whose tooth counts really give two different
  speeds. Without the last connection of each such loop, everything can turn.
- **The spacings are right.** Each is the sum of two gears' pitch radii, plus exactly your slack. A
  slack is refused just when it's more than half a module and the drawing has a mesh. If two meshes
  need different spacings between the same two lines, at least one of them is reported.
- **A gearbox that can be built is never said not to fit.**
- **If the report doesn't say `DOESN'T FIT`, nothing collides,** so long as you keep to every
  spacing, and to the least spacings of `--clearances`. There may be no layout that keeps to them
  all. This covers gears and shafts that share a column in the drawing, and gears that meshes lead
  down to from one another. It leaves out sprockets and chains. Without `--shaft`, it allows a shaft
  to be very thin, but the meshes never force a gear to its center.
- **The report leaves nothing out.** It has a row for every shaft, free gear and connection, and a
  section for every fault that was found. The directions, ratios, speeds and distances in its tables
  are the ones that were worked out, from exactly the numbers in your options. A decimal is exact,
  or else it's marked "about" and is the nearest one of four places.
- **The exit code tells the outcome.** It's 0 or 1 as the gearbox is sound or not, 2 with no report
  for a refused drawing or slack, and 3 if the report can't be written.

These are only tested:

- Tests check that the shafts, names, counts, marks and comments on each line are found, with the
  free gears and the motor. Generated drawings have to be read back exactly.
- Tests check which drawings are refused. A separate, plain reader has to agree on thousands of
  slips of the pen, and every letter of Unicode is tried in a name. That covers carriage returns in
  comments, and that a gear has at most one mesh on each side. Examples check which mistake is
  named.
- A slow model checks which gear is named when two need the same distance, and the order of hits and
  least spacings. Generated gearboxes check that slack never causes a hit.
- Examples check the report's wording, layout and order, which gears a row names, and all the text
  of a lock, a `DOESN'T FIT` or a refusal, including its numbers.
- Tests check that fractions are in lowest terms, and compare 2,000 stages with Python's fractions.
- Examples check reading the file and the command line, `--help`, and a closed pipe.

A few facts are checked as the program works: that a common factor divides exactly, that each
connection goes downward, and that a meshing gear's position is in its count. That gears run well
with the slack that you choose is neither proved nor tested.

## The fine print

NOTES.md has the remaining rules, such as which of several mistakes is shown.

### Drawings that are refused

- **Gears that mesh have to line up.** Gears that meshes join directly, gear to gear, are a *run*,
  and lie in one plane. Shafts and chains don't continue a run. All the counts in a run must share
  at least one column. Line them up, or draw a wide gear as two gears on one shaft.
- **Bars can't just miss.** Two gears' bars just miss if their counts share a column, each has a bar
  toward the other that joins nothing, and no line between the gears is clear of both bars.
- **A name can't hide a mesh.** It may if only bars and names lie between two counts in a column,
  with at least one of each.
- **A comment can't hide a mesh.** It covers its line from the `#` rightward without end, however
  short its words are. A drawing is refused if two gears aren't connected to each other, and a
  column goes from one's count to the other's through nothing but bars, names and at least one
  comment. Move the comment, or leave a blank line if the gears aren't meant to touch. An indented
  comment leaves blank paper to its left, which parts any bars there.
- **Lines end in LF, or in CR LF as on Windows.** A carriage return alone doesn't end a line. One in
  a comment is refused, unless only white space follows it. A form feed, U+0085 or U+2028 in a
  comment is just part of the comment.
- **A name can't have a combining accent.** Write `ñ` as one character, and not as `n` and a tilde.
- **A name can't have a letter of a right-to-left script,** such as Hebrew or Arabic, since an
  editor would move the columns. A comment can.

### How clearances are worked out

- **Sizes.** A gear's tip radius is (teeth + 2) / 2 modules, and with `--dp N` a module is 1/N inch.
  Free and unconnected gears take up room too. A count that carries a chain, crossed or not, and
  meshes with nothing is a sprocket, and counts only as shaft.
- **Needs.** A gear faces whatever is drawn in any column of its count, on every other line. Facing
  any character of a shaft, it needs its tip radius and half the shaft's diameter. Without
  `--shaft`, it needs `more than` its tip radius, which is larger than a need of just that length.
  Two gears also need both tip radii, or just their spacing if they mesh with each other. Only the
  largest need between two lines counts. A tie goes to the leftmost column, then to two gears, then
  to the upper gear.
- **Room.** Two lines can be no farther apart than the smallest sum of spacings along a route of
  meshes between them. Chains set no distance, and with no route there's no limit. The spacings
  include the slack, so slack can give a gear the room that it lacked.
- **Hits.** A need that's more than the room is a hit. Exactly enough room is enough, unless the
  need says `more than`. Two lines whose meshes need different spacings get only that report.
- **Least spacings.** `--clearances` gives the need of each two lines that have one, and have no
  mesh directly between them. These get no slack, and nor do chains.

It's proved that hits and least spacings follow these rules, apart from ties.

### Exit codes

The exit code is 0 if nothing is wrong, 1 if something locks or doesn't fit, 2 if the drawing or an
option is refused, and 3 if the report or the help couldn't be written. If the reader of the output
goes away, as with `| head`, it's 141.

## Changing the program

src/main.stet takes three steps. `drawing` reads the text into a gearbox, `verdict` decides whether
that's sound, and `report` puts it into words. Each module's first lines say what it does. The tests
of the whole command are in src/command, with a file for each subject. Before you commit, run
`stet prove --thorough` and `stet test --thorough --scripts`.
