# Notes

## Rules that must always hold
1. Every ratio is the exact fraction that the tooth counts give, however long the train.
2. Meshing gears turn opposite ways, and an uncrossed chain keeps the direction.
3. A gearbox that would lock is never shown as turning, and the report names the gears of the loop.
4. A gearbox that can turn is never called locked.
5. A free gear never drives its shaft, and its shaft never drives it.
6. The connections are the ones that I drew, and whatever is in doubt is pointed out, not skipped.
   That goes for a mark that makes no sense, a comment that parts two gears that my bars would
   otherwise join, and two gears in one column whose bars reach each other but don't mesh.
7. Shafts that are set at the printed spacing let their gears mesh. `--slack N` adds exactly N to
   each mesh's spacing, and no printed spacing has more than half a module of slack.
8. If nothing is reported not to fit, then with lines at the printed spacings, and at least the least
   spacings apart, no gear runs into another gear or shaft. So the meshes never force a gear to a
   shaft's center, and all the gears of a run are checked against each other.
9. A gearbox that can be built is never said not to fit.

## Other rules

### Names
- Names ignore case, so `Motor` is the motor, and `a` and `A` can't both be shafts. A name starts
  with a letter, and can't have a wide one, which would shift the columns.
- Every shaft needs a name, so that an accidental gap in one is noticed. The names and shafts on a
  line pair up from left to right, and no other name or shaft may come between a pair.

### Bars, chains and comments
- A count needs no bar. One wheel may mesh on one side and carry a chain on the other, and a chain
  that meets a count on its way takes in that sprocket.
- A bar that runs into a shaft or a parenthesis, or misses another gear by one column, is refused.
  So are two tooth counts with no line between them.
- A bar that runs into a name is refused, unless what's just past the name is blank, bare shaft or
  a comment that hides no mesh.
- Two gears' bars that just miss are refused even if a third gear stands between the two, but not if
  either bar joins that gear.
- In the rule for comments, two gears are connected only if they mesh or are chained directly.
- A tab before a `#` counts as one column.

### Which mistake is shown
- Only one mistake is shown. A comment that may hide a mesh comes before any mistake in a bar or a
  chain, which it may have caused. A run whose counts share no column comes after every other mistake
  in the drawing, even a missing motor. Too much slack comes last of all.
- Of several comments in one column, the top one is pointed to.
- If two gears' bars miss each other by more than one column, the end of the upper one is pointed to.
- A name with a right-to-left letter is pointed to at its start, whatever else is wrong with it.
- Going down each run, the first gear that shares no column with all those above it is at fault. Of
  several, the highest is pointed to, and then the leftmost.

### Locks, misfits and hits
- A loop that locks is reported, and exits with 1, even if the motor doesn't reach it. A shaft that
  just isn't driven is no fault.
- A lock's speeds are for one clockwise turn of the part where its loop divides, whatever the options
  say.
- Each mesh is compared with the first one between its two lines, and gets a report if they differ.
  A route between those lines takes the smallest of their spacings.
- A route has the slack once for each of its meshes, and two gears that mesh need it too. No other
  need has any.
- A `:` that passes a shaft, as in `--:--`, is a character of that shaft, so a gear can face it. One
  that stands alone isn't, and nor is a name. A count's leading zeros are among its columns.
- Of needs that tie, the leftmost is the one whose two things first share a column, wherever the
  gear's count begins.

### Numbers
- A decimal has at most four places. If that isn't exact, the fraction is printed too, and the
  decimal is marked "about", or left out if it rounds to 0. A tie rounds to the even digit.
- A number in an option is above 0, and has at most 5,000 digits.
