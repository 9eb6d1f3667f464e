// What a drawing describes: the parts that turn, the links between their gears, and where they lie.
import ./fraction { Fraction, Positive }

// A place in the drawing, counted from 1 as an editor does.
pub data Position { line: Int, column: Int }

pub fn Position.moved(self, lines: Int, columns: Int = 0) -> Position {
  Position { line: @line + lines, column: @column + columns }
}

// Something that turns as one piece: a shaft with the gears that are fixed to it, or a group of
// joined gears that spins freely on that shaft. Nothing links a free group to its shaft.
pub type Part = shaft(Text) | free(FreeGroup)

pub data FreeGroup { shaft: Text, gears: List<Gear> } where gears.size > 0

// A gear or a sprocket. `part` is an index into the gearbox's parts.
pub data Gear { part: Size, teeth: Positive, position: Position }

pub table Coupling | reverses: Bool {
  mesh             | true
  chain            | false
  crossed_chain    | true
}

// Two gears that have to turn together. Either one can drive the other.
pub data Link { coupling: Coupling, from: Gear, to: Gear }

// The columns from `first` to `last` of a shaft, which hold one tooth count or else none. `shaft`
// is the shaft's own part, even where its gear is free.
pub data Stretch { first: Int, last: Int, shaft: Size, gear: Gear? } where first <= last

// The shafts on one line of the drawing, from left to right.
pub data Axis { stretches: List<Stretch> }
  where every at in 1..stretches.size { stretches[at - 1].last < stretches[at].first }

// Each line of the drawing has an axis, which is empty if the line has no shaft.
pub data Gearbox { parts: List<Part>, links: List<Link>, motor: Size, axes: List<Axis> }
  where motor < parts.size,
    links.all(link => link.from.part < parts.size and link.to.part < parts.size)

// The turns that `to` makes for each turn of `from`. It's negative if they turn opposite ways.
pub fn Link.speed_factor(self) -> Fraction {
  Fraction(if @coupling.reverses { -@from.teeth } else { @from.teeth }, @to.teeth)
}

pub fn Link.flipped(self) -> Link {
  // The claims about loops call this too, so they'd share a slip in it.
  claim result.coupling == @coupling and result.from == @to and result.to == @from

  Link { coupling: @coupling, from: @to, to: @from }
}
