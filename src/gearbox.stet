// What a drawing describes: the parts that turn, and the links between their gears.
import ./fraction { Fraction, Positive }

// A place in the drawing, counted from 1 as an editor does.
pub data Position { line: Int, column: Int }

// Something that turns as one piece: a shaft with the gears that are fixed to it, or a group of
// joined gears that spins freely on that shaft. Nothing links a free group to its shaft.
pub type Part = shaft(Text) | free(FreeGroup)

pub data FreeGroup { shaft: Text, gears: List<Gear> } where gears.size > 0

// A gear or a sprocket. `part` is an index into the gearbox's parts.
pub data Gear { part: Size, teeth: Positive, position: Position }

pub table Coupling | reverses: Bool {
  mesh             | true
  chain            | false
  crossed_chain    | true
}

// Two gears that have to turn together. Either one can drive the other.
pub data Link { coupling: Coupling, from: Gear, to: Gear }

pub data Gearbox { parts: List<Part>, links: List<Link>, motor: Size }
  where motor < parts.size,
    links.all(link => link.from.part < parts.size and link.to.part < parts.size)

// The turns that `to` makes for each turn of `from`. It's negative if they turn opposite ways.
pub fn Link.speed_factor(self) -> Fraction {
  Fraction(if @coupling.reverses { -@from.teeth } else { @from.teeth }, @to.teeth)
}

pub fn Link.flipped(self) -> Link {
  // The claims about loops call this too, so they'd share a slip in it.
  claim result.coupling == @coupling and result.from == @to and result.to == @from

  Link { coupling: @coupling, from: @to, to: @from }
}
