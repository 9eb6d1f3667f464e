# Notes

## Open questions
- **Is "any loop" every loop?** Loops overlap, and there can be exponentially many. The report gives
  one loop for each connection that disagrees with the rest, so that taking out the last connection
  of every reported loop frees the gearbox. A loop that's only a mix of reported ones isn't listed.
  So some gears that jam can go unnamed: with 12:36, 12:36 and 24:24 between two shafts, the second
  12:36 isn't named until the first is freed. The report could instead name every such gear.
- **Do the shafts lie in one plane?** A side view doesn't show depth, so they aren't assumed to.
  Spacings are compared only between the same two lines of the drawing. Whether three spacings can
  make a triangle, or a large gear clears a third shaft, isn't checked. So spacings of 10, 10 and
  90 mm among three shafts exit with 0, though nobody could build that. It could be a misfit.
- **Is every wider break in a bar meant?** A mesh is dropped with no warning, which can hide a lock,
  if its bars are two columns apart on a three-digit count, or if a blank line or a comment breaks
  it. In `| # low  | # high`, the second bar is part of the comment. These could be refused, at the
  cost of refusing some drawings whose gears just don't touch.
- **Can two gearboxes be drawn side by side?** Shafts on one line are taken to share an axis, so two
  unconnected gearboxes on the same lines get a misfit if their spacings differ. Only connected
  shafts could be compared instead.
- **How large are the teeth?** The spec doesn't say, so all gears have one size, which an option sets.
  A chain's spacing depends on its length, which a drawing doesn't give, so none is worked out.

## Rules that must always hold
1. Every ratio is the exact fraction that the tooth counts give, however long the train.
2. Meshing gears turn opposite ways, and an uncrossed chain keeps the direction.
3. A gearbox that would lock is never shown as turning, and the report names the gears of the loop.
4. A gearbox that can turn is never called locked.
5. A free gear never drives its shaft, and its shaft never drives it.
6. The connections are the ones that I drew. A mark that makes no sense is pointed out, not skipped.
7. Shafts that are set at the printed spacing let their gears mesh.

## Other rules
- Names ignore case, so `Motor` is the motor, and `a` and `A` can't both be shafts. A name starts
  with a letter, and can't have a wide one, which would shift the columns.
- Every shaft needs a name, so that an accidental gap in one is noticed. The names and shafts on a
  line pair up from left to right, and no other name or shaft may come between a pair.
- A bar that runs into a shaft or a parenthesis, or misses another gear by one column, is refused.
  So are two tooth counts with no line between them. Only the first mistake is shown.
- A bar that runs into a name is refused, unless what's just past the name is blank or bare shaft.
- A count needs no bar. One wheel may mesh on one side and carry a chain on the other, and a chain
  that meets a count on its way takes in that sprocket.
- A loop that locks is reported, and exits with 1, even if the motor doesn't reach it. A shaft that
  just isn't driven is no fault.
- A lock's speeds are for one clockwise turn of the part where its two routes divide, whatever the
  options say.
- Speeds are still printed for a gearbox that doesn't fit. Each mesh is compared with the first one
  between its two lines, and gets a report if they differ.
- A decimal has at most four places. If that isn't exact, the fraction is printed too, and the
  decimal is marked "about", or left out if it rounds to 0. A tie rounds to the even digit.
- A number in an option is above 0, and has at most 5,000 digits.
