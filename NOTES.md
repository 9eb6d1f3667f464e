# Notes

## Open questions
None.

## Rules that must always hold
1. Every ratio is the exact fraction that the tooth counts give, however long the train.
2. Meshing gears turn opposite ways, and an uncrossed chain keeps the direction.
3. A gearbox that would lock is never shown as turning, and the report names the gears of the loop.
4. A gearbox that can turn is never called locked.
5. A free gear never drives its shaft, and its shaft never drives it.
6. The connections are the ones that I drew. A mark that makes no sense is pointed out, not skipped.
7. Shafts that are set at the printed spacing let their gears mesh.
8. A comment never silently parts two gears that my bars would otherwise join.
9. Two gears in one column whose bars reach each other either mesh or are pointed out.
10. If nothing is reported not to fit, then with lines at the printed spacings, and at least the least
    spacings apart, no gear runs into another gear or shaft.
11. A gearbox that can be built is never said not to fit.
12. With `--slack N`, every mesh's printed spacing is exactly N more than without it.
13. No printed spacing has more than half a module of slack.
14. If nothing is reported, the meshes never force a gear to a shaft's center.
15. In an accepted drawing, all the gears of a run are checked against each other.

## Other rules
- Names ignore case, so `Motor` is the motor, and `a` and `A` can't both be shafts. A name starts
  with a letter, and can't have a wide one, which would shift the columns. If it has a
  right-to-left letter, its start is pointed to, whatever else is wrong with it.
- Every shaft needs a name, so that an accidental gap in one is noticed. The names and shafts on a
  line pair up from left to right, and no other name or shaft may come between a pair.
- A bar that runs into a shaft or a parenthesis, or misses another gear by one column, is refused.
  So are two tooth counts with no line between them.
- If two gears' bars miss each other by more columns, the end of the upper one is pointed to. That
  holds even if a third gear stands between the two, but not if either bar joins that gear.
- Only one mistake is shown. A comment that may hide a mesh comes before any mistake in a bar or a
  chain, which it may have caused. Of several comments in that column, the top one is pointed to.
- A run whose counts share no column comes after every other mistake in the drawing, even a missing
  motor. Going down each run, the first gear that shares no column with all those above it is at
  fault. Of several, the highest is pointed to, and then the leftmost.
- In the rule for comments, two gears are connected if they mesh or are chained directly. Being
  connected through other gears doesn't count.
- A tab before a `#` counts as one column.
- A carriage return in a comment is ignored if only white space follows it on its line.
- A bar that runs into a name is refused, unless what's just past the name is blank, bare shaft or
  a comment that hides no mesh.
- A count needs no bar. One wheel may mesh on one side and carry a chain on the other, and a chain
  that meets a count on its way takes in that sprocket.
- A loop that locks is reported, and exits with 1, even if the motor doesn't reach it. A shaft that
  just isn't driven is no fault.
- A lock's speeds are for one clockwise turn of the part where its two routes divide, whatever the
  options say.
- Speeds are still printed for a gearbox that doesn't fit. Each mesh is compared with the first one
  between its two lines, and gets a report if they differ.
- A `:` that passes a shaft, as in `--:--`, is a character of that shaft, so a gear can face it. One
  that stands alone isn't, and nor is a name. A count's leading zeros are among its columns.
- Of needs that tie, the leftmost is the one whose two things first share a column, wherever the
  gear's count begins.
- A crossed chain makes a count a sprocket, as a plain one does.
- Where meshes between two lines need different spacings, a route through them takes the smallest.
- Clearances go by the printed spacings, as rules 10 and 11 ask. So a route has the slack once for
  each of its meshes, and two gears that mesh need it too. No other need has any.
- A slack of more than half a module exits with 2, and prints no report. A mistake in the drawing is
  shown first.
- A decimal has at most four places. If that isn't exact, the fraction is printed too, and the
  decimal is marked "about", or left out if it rounds to 0. A tie rounds to the even digit.
- A number in an option is above 0, and has at most 5,000 digits.

### Limits that the owner has settled
- A blank line, or blank paper, between two bars means that the gears don't touch, with no warning.
- One loop for each conflict is enough, even if some gears that jam go unnamed.
- One line is one axis, even for shafts that aren't connected.
- Shafts needn't lie in one plane. Each pair of lines is checked alone, so a layout that suits them
  all isn't promised.
- Sprockets and chains aren't measured.
- Some bars that miss by two columns or more are read as a gap.
- A gear isn't checked against its own shaft's diameter.
- For now, one tooth size serves all gears, and a chain gets no spacing.
- A name with a combining accent is refused.
- An indented comment leaves blank paper to its left.
- A form feed, U+0085 or U+2028 in a comment is part of the comment, with all that follows it.
