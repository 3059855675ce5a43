// The reasons why a village can't be settled. Each is a mistake in what the clerk wrote down.
import ./geometry { Point, Segment }

// A plot, by its place in the list, counting from 1.
pub data PlotName { number: Int, owner: Text }

pub type Problem =
  | plot_has_no_area(PlotName)
  | plot_crosses_itself(PlotName, Point)
  | plots_overlap(PlotName, PlotName, Point)
  | terrain_has_no_area(number: Int)
  | terrain_crosses_itself(number: Int, Point)
  | fence_has_no_length(number: Int)
  | fence_leaves_edges(number: Int, Segment)
  | fences_overlap(one: Int, other: Int, Point)
  | assignment_has_no_length(number: Int)
  | assignment_leaves_edges(number: Int, Segment)
  | assignments_overlap(one: Int, other: Int, Point)
  | assigned_to_stranger(number: Int, left: Text, right: Text)
  | assigned_to_unknown_owner(number: Int, Text)
  | repeated_standard(Text)
  | unknown_standard(Text)
  | repeated_owner(Text)
  | unknown_owner(Text)
  | repeated_agreement(Text, Text)
  | not_neighbors(Text, Text)
  | fence_paid_by_stranger(number: Int, left: Text, right: Text)
  | too_large

// Both kinds of line are drawn along the plots' edges, and can have the same mistakes. Each kind is
// numbered from 1.
pub type LineKind = fence | assignment

pub fn LineKind.no_length(self, number: Int) -> Problem {
  match self {
    :fence => :fence_has_no_length(number)
    :assignment => :assignment_has_no_length(number)
  }
}

pub fn LineKind.leaves_edges(self, number: Int, piece: Segment) -> Problem {
  match self {
    :fence => :fence_leaves_edges(number, piece)
    :assignment => :assignment_leaves_edges(number, piece)
  }
}

pub fn LineKind.overlap(self, one: Int, other: Int, place: Point) -> Problem {
  match self {
    :fence => :fences_overlap(one, other, place)
    :assignment => :assignments_overlap(one, other, place)
  }
}

pub fn LineKind.stranger(self, number: Int, left: Str, right: Str) -> Problem {
  match self {
    :fence => :fence_paid_by_stranger(number, left, right)
    :assignment => :assigned_to_stranger(number, left, right)
  }
}

fn PlotName.label(self) -> Text { "plot {@number} ({@owner})" }

pub Problem is Shown {
  fn text(self) -> Text {
    match self {
      :plot_has_no_area(plot) => "{plot.label()} has no area"
      :plot_crosses_itself(plot, place) => "{plot.label()} crosses itself near {place.label()}"
      :plots_overlap(one, other, place) =>
        "{one.label()} and {other.label()} overlap near {place.label()}"
      :terrain_has_no_area(number) => "terrain {number} has no area"
      :terrain_crosses_itself(number, place) =>
        "terrain {number} crosses itself near {place.label()}"
      :fence_has_no_length(number) => "fence {number} has no length"
      :fence_leaves_edges(number, piece) =>
        "fence {number} follows no plot's edge from {piece.from.label()} to {piece.to.label()}"
      :fences_overlap(one, other, place) => "fences {one} and {other} overlap near {place.label()}"
      :assignment_has_no_length(number) => "assignment {number} has no length"
      :assignment_leaves_edges(number, piece) =>
        "assignment {number} follows no plot's edge from {piece.from.label()} to {piece.to.label()}"
      :assignments_overlap(one, other, place) =>
        "assignments {one} and {other} overlap near {place.label()}"
      :assigned_to_stranger(number, left, right) =>
        "assignment {number} runs between {left} and {right}, but is for someone else"
      :assigned_to_unknown_owner(number, name) =>
        "assignment {number} is for \"{name}\", who isn't one of the owners"
      :repeated_standard(name) => "the standard \"{name}\" is listed twice"
      :unknown_standard(name) => "\"{name}\" isn't one of the standards"
      :repeated_owner(name) => "the owner \"{name}\" is listed twice"
      :unknown_owner(name) => "\"{name}\" isn't one of the owners"
      :repeated_agreement(one, other) => "{one} and {other} have two agreements"
      :not_neighbors(one, other) =>
        "a wish or an agreement names {one} and {other}, who have no common boundary"
      :fence_paid_by_stranger(number, left, right) =>
        "fence {number} runs between {left} and {right}, but someone else paid for it"
      :too_large => "the prices or the terrain costs are too large to add up"
    }
  }
}
