// The ways that a drawing can fail to make sense.
import printf
import ./gearbox { Position }

pub table Problem | message: Str {
  tab             | "a tab hides which column things are in, so use spaces"
  carriage_return | "a carriage return alone doesn't end a comment, so save with LF or CR LF line ends"
  unknown_mark    | "this mark means nothing here (shafts are -, bars are | and chains are :)"
  bad_name        | "a name is one word of letters, digits and _, with a space after it"
  right_to_left   | "writing that runs right to left would move the columns, so use another name"
  repeated_name   | "another shaft already has this name"
  name_alone      | "this name has no shaft (a name is one word, and a comment starts with #)"
  unnamed_shaft   | "this shaft has no name (is there a gap in a shaft?)"
  count_alone     | "a tooth count goes on a shaft, as in --12--"
  no_teeth        | "a gear needs at least one tooth"
  too_many_teeth  | "this tooth count is too large"
  bar_in_shaft    | "where a gear crosses its shaft, write its tooth count in place of the bar"
  unpaired_paren  | "parentheses go in pairs around free gears, as in --(12)--"
  empty_parens    | "there's no gear in these parentheses"
  stray_bar       | "this bar isn't above or below a tooth count"
  bar_hits_shaft  | "this bar runs into a shaft, where there's no tooth count"
  near_miss       | "this bar just misses another gear, so line them up or move them apart"
  name_in_the_way | "this bar may go on behind a name, so move the name out of its way"
  comment_in_way  | "this comment may hide a mesh, so move the comment or leave a blank line"
  two_columns     | "this gear already has something on this side, in another column"
  stacked_counts  | "leave a line between two tooth counts, for their bars"
  loose_chain     | "this chain needs a tooth count at each end (it passes a shaft as --:--)"
  bar_in_chain    | "a chain can have bars only at its ends, where they're part of its sprockets"
  crossed_twice   | "a chain can be crossed only once"
  out_of_plane    | "these gears lie in one plane, so line them up or draw a wide gear as two gears on one shaft"
}

pub data Mistake { problem: Problem, position: Position }

pub data NoMotor {}

// Says what's wrong, and points to it under a copy of its line in `drawing`.
pub fn Mistake.explain(self, drawing: Str) -> Text {
  Position { line, column } = @position
  "line {line}, column {column}: {@problem.message}\n"
    + "  {printf.replace_control_chars(drawing.lines()[line - 1])}\n"
    + "  {"^".pad_start(column)}"
}
