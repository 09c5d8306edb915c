// The guide at the top of the key, which teaches the method. Each item is one line on the page, and
// takes its room from the board, so read the warning in key_layout.stet before you add one.
import ./grades { Grade }

pub const basics: List<Text> = [
  "The cells are numbered in the order they can be decided, and the dark ones hold truffles.",
  "The counts are green, and have letters. What a count needs is the truffles that it still lacks.",
  "Comparing two counts works when one needs more than the other by exactly the number of open"
    + " (undecided) cells",
  "that only it touches, which may be none. Those cells then hold truffles, and the open cells that"
    + " only the other touches",
  "are empty. Any other pair decides nothing, unless one of the two has all its truffles or needs"
    + " all its open cells.",
]

pub const total_line =
  "At the end, only one way to fill the last cells fits both the counts and what the total leaves."

const nested_line = "A step with one count is a single. The list marks a comparison as nested if every open cell of one"
  + " count also touches the other."

const crossing_line = "It marks a comparison as crossing if each count has open cells of its own."

const triple_lines: List<Text> = [
  "In a triple, two counts that share no open cell act as one, with their needs added and their open"
    + " cells pooled. Compare them, by the",
  "same rule, with a third count that shares an open cell with each. It works either way round: the"
    + " third may need more, or the two may.",
]

// What a graded key adds, to teach the kinds of step that it uses.
pub table kind_lines(grade: Grade) -> List<Text> {
  :gentle   => [nested_line]
  :tricky   => [nested_line, crossing_line]
  :fiendish => [nested_line, "{crossing_line} It marks a step with three counts as a triple."] + triple_lines
}
