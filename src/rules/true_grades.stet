// What a grade promises, as a reader understands it. Only claims use these.
import ../board { Board }
import ../grades { Grade, Kind }
import ../puzzles { Clues, Key, Mark, Reason }
import ./answers { shows_count }
import ./reading { difficulty }
import ./sound_keys { does_as_told, has_true_reason, is_open, is_true, told_by }

// Every open neighbor of one count also touches the other.
pub spec fn is_within(board: Board, key: Key, step: Int, inner: Int, outer: Int) -> Bool {
  every cell in 0..key.steps.size {
    if is_open(key, step, cell) and board.are_neighbors(inner, cell) {
      board.are_neighbors(outer, cell)
    }
  }
}

// The kind of step that this reason would make, if it were used at this step.
pub spec fn kind_of(board: Board, key: Key, step: Int, reason: Reason) -> Kind? {
  match reason {
    :satisfied(_) | :crowded(_) => Kind.single
    :comparison(more, fewer) => if is_within(board, key, step, more, fewer)
        or is_within(board, key, step, fewer, more) {
      Kind.nested
    } else {
      Kind.crossing
    }
    :triple(_) => Kind.triple
    :total => none
  }
}

pub spec fn hardest_kind(grade: Grade) -> Kind {
  match grade {
    :gentle => :nested
    :tricky => :crossing
    :fiendish => :triple
  }
}

// The kind of step that a reader can't do without. With no grade, that's any comparison.
pub spec fn skill_of(grade: Grade?) -> Kind {
  if grade is some(printed) { hardest_kind(printed) } else { :nested }
}

pub spec fn is_easier(board: Board, key: Key, step: Int, reason: Reason, than: Kind) -> Bool {
  kind_of(board, key, step, reason) is some(kind) and difficulty(kind) < difficulty(than)
}

// The reason is true at this step, and would decide a cell.
pub spec fn would_help(board: Board, clues: Clues, key: Key, step: Int, reason: Reason) -> Bool {
  is_true(board, clues, key, step, reason) and any cell in 0..key.steps.size {
    is_open(key, step, cell) and told_by(board, key, reason, cell) is not none
  }
}

pub spec fn nothing_easier_helps(
  board: Board,
  clues: Clues,
  key: Key,
  step: Int,
  kind: Kind,
) -> Bool {
  every reason: Reason {
    if is_easier(board, key, step, reason, kind) { not would_help(board, clues, key, step, reason) }
  }
}

// Unless it's the total's, the step is of a kind that the grade allows, and of the easiest kind
// that would decide a cell anywhere on the board.
pub spec fn suits_grade(board: Board, clues: Clues, key: Key, step: Int, grade: Grade) -> Bool {
  if 1 <= step <= key.reasons.size
      and kind_of(board, key, step, key.reasons[step - 1]) is some(kind) {
    difficulty(kind) <= difficulty(hardest_kind(grade))
      and nothing_easier_helps(board, clues, key, step, kind)
  } else {
    true
  }
}

pub spec fn open_count(key: Key, step: Int) -> Int {
  key.steps.count(decided_at => decided_at >= step)
}

pub spec fn is_hard_step(board: Board, key: Key, step: Int, grade: Grade) -> Bool {
  1 <= step <= key.reasons.size
    and kind_of(board, key, step, key.reasons[step - 1]) == hardest_kind(grade)
    and open_count(key, step) > 6
}

// Counts the hard steps, up to and including `last`.
pub spec fn hard_steps(board: Board, key: Key, grade: Grade, last: Int) -> Int {
  if last <= 0 { return 0 }
  hard_steps(board, key, grade, last - 1) + Int(is_hard_step(board, key, last, grade))
}

pub spec fn has_grade(board: Board, clues: Clues, key: Key, grade: Grade) -> Bool {
  hard_steps(board, key, grade, key.reasons.size) >= 3
    and every step in 1..key.reasons.size + 1 { suits_grade(board, clues, key, step, grade) }
}

// A reader's own work on a sheet, in any order, with just the kinds of step that are easier than
// this one. It's set down as a key is, and a cell that's still open has a number after the last
// step's. The marks of a head start are there before the first step.
pub spec fn is_easier_work(
  board: Board,
  clues: Clues,
  marks: Map<Int, Mark>,
  work: Key,
  kind: Kind,
) -> Bool {
  work.steps.size == board.cells.size
    and work.truffles.size == board.cells.size
    and every cell in 0..work.steps.size {
      if shows_count(clues, cell) {
        work.steps[cell] == 0 and not work.truffles[cell]
      } else if marks.get(cell) is some(mark) {
        work.steps[cell] == 0 and work.truffles[cell] == (mark is :truffle)
      } else {
        work.steps[cell] >= 1
      }
    }
    and every step in 1..work.reasons.size + 1 {
      is_easier(board, work, step, work.reasons[step - 1], kind)
        and has_true_reason(board, clues, work, step)
        and does_as_told(board, work, step)
    }
}

pub spec fn easier_kinds_get_stuck(
  board: Board,
  clues: Clues,
  marks: Map<Int, Mark>,
  grade: Grade,
) -> Bool {
  every work: Key {
    if is_easier_work(board, clues, marks, work, hardest_kind(grade)) {
      open_count(work, work.reasons.size + 1) > 6
    }
  }
}

// A reader who takes one count at a time never gets some cell that the key decides by a comparison.
pub spec fn single_counts_get_stuck(
  board: Board,
  clues: Clues,
  marks: Map<Int, Mark>,
  key: Key,
) -> Bool {
  every work: Key {
    if is_easier_work(board, clues, marks, work, :nested) {
      any cell in 0..key.steps.size {
        is_open(work, work.reasons.size + 1, cell)
          and key.reasons.get(key.steps[cell] - 1) is some(:comparison(_, _))
      }
    }
  }
}
