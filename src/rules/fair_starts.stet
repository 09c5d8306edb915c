// What a head start promises. Only claims use these.
import ../audit { Puzzle }
import ../board { Board }
import ../grades { Grade, Kind }
import ../puzzles { Clues, Key, Mark }
import ./answers { has_truffle }
import ./reading { Reader, Work, after_moves, can_make, gets_stuck, is_open, progress_from }
import ./true_grades { easier_kinds_get_stuck, hardest_kind, is_hard_step }

// The marks are in just the cells of the key's first steps, and each agrees with the key.
pub spec fn shows_first_steps(key: Key, marks: Map<Int, Mark>, step_count: Int) -> Bool {
  every cell: Int {
    marks.has(cell) == (0 <= cell < key.steps.size and 1 <= key.steps[cell] <= step_count)
      and if marks.get(cell) is some(mark) { (mark is :truffle) == has_truffle(key.truffles, cell) }
  }
}

// A puzzle's *skill* is the kind of step that a reader can't do without. With no grade, that's any
// comparison, and the easiest of those is nested.
pub spec fn skill_of(grade: Grade?) -> Kind {
  if grade is some(printed) { hardest_kind(printed) } else { :nested }
}

// A reader who starts from these marks can't get around the skill, in whatever order they work.
pub spec fn still_needs_skill(puzzle: Puzzle, marks: Map<Int, Mark>) -> Bool {
  Puzzle { board, clues, key, grade } = puzzle
  match (clues.total, grade) {
    (some(_), _) => stuck_despite_total(board, clues, marks, grade)
    (none, some(printed)) => easier_kinds_get_stuck(board, clues, marks, printed)
    (none, none) => single_counts_get_stuck(board, clues, marks, key)
  }
}

// From these marks, a reader who lacks the skill gets stuck with more than six cells open, even if
// they treat the total as one more count.
spec fn stuck_despite_total(
  board: Board,
  clues: Clues,
  marks: Map<Int, Mark>,
  grade: Grade?,
) -> Bool {
  reader = Reader { lacks: skill_of(grade), uses_total: true }
  gets_stuck(board, clues, reader, progress_from(clues, marks))
}

// A reader who takes one count at a time never gets some cell that the key decides by a comparison.
pub spec fn single_counts_get_stuck(
  board: Board,
  clues: Clues,
  marks: Map<Int, Mark>,
  key: Key,
) -> Bool {
  (reader, start) = (Reader { lacks: :nested, uses_total: false }, progress_from(clues, marks))
  every work: Work {
    if can_make(board, clues, reader, start, work.moves) {
      any cell in 0..key.steps.size {
        is_open(after_moves(board, start, work.moves), cell)
          and key.reasons.get(key.steps[cell] - 1) is some(:comparison(_, _))
      }
    }
  }
}

// Any longer start, up to the one that was asked for, would let a reader get around the skill.
pub spec fn stops_at_shortcut(puzzle: Puzzle, asked: Int, given: Int) -> Bool {
  every longer in given + 1..asked + 1 {
    any marks: Map<Int, Mark> {
      shows_first_steps(puzzle.key, marks, longer)
        and not stuck_despite_total(puzzle.board, puzzle.clues, marks, puzzle.grade)
    }
  }
}

// It leaves a step that calls for the skill, and stops short only where one more step would leave
// none.
pub spec fn stops_at_last_skilled_step(puzzle: Puzzle, asked: Int, given: Int) -> Bool {
  (given == 0 or leaves_skilled_step(puzzle, given))
    and (given == asked or not leaves_skilled_step(puzzle, given + 1))
}

pub spec fn leaves_skilled_step(puzzle: Puzzle, given: Int) -> Bool {
  any step in 1..puzzle.key.reasons.size + 1 { step > given and is_skilled_step(puzzle, step) }
}

pub spec fn is_skilled_step(puzzle: Puzzle, step: Int) -> Bool {
  1 <= step <= puzzle.key.reasons.size and match puzzle.grade {
    some(grade) => is_hard_step(puzzle.board, puzzle.key, step, grade)
    none => puzzle.key.reasons[step - 1] is :comparison(_, _)
  }
}
