// What a grade promises, as a reader understands it. Only claims use these.
import ../board { Board }
import ../grades { Grade, Kind }
import ../puzzles { Clues, Key, Mark }
import ./reading {
  Reader, difficulty, gets_stuck, kind_of, move_for, nothing_helps, open_count, progress_before,
  progress_from,
}

pub spec fn hardest_kind(grade: Grade) -> Kind {
  match grade {
    :gentle => :nested
    :tricky => :crossing
    :fiendish => :triple
  }
}

// The kind of the move that the key makes at this step. The total's step is of none.
pub spec fn kind_at(board: Board, key: Key, step: Int) -> Kind? {
  if step < 1 or step > key.reasons.size { return none }
  move = move_for(key.reasons[step - 1]) else return none
  kind_of(board, progress_before(key, step), move)
}

// No easier kind of step would decide a cell anywhere on the board, without the total.
pub spec fn nothing_easier_helps(
  board: Board,
  clues: Clues,
  key: Key,
  step: Int,
  kind: Kind,
) -> Bool {
  nothing_helps(board, clues, Reader { lacks: kind, uses_total: false }, progress_before(key, step))
}

// Unless it's the total's, the step is of a kind that the grade allows, and of the easiest kind
// that would help.
pub spec fn suits_grade(board: Board, clues: Clues, key: Key, step: Int, grade: Grade) -> Bool {
  kind = kind_at(board, key, step) else return true
  difficulty(kind) <= difficulty(hardest_kind(grade))
    and nothing_easier_helps(board, clues, key, step, kind)
}

pub spec fn is_hard_step(board: Board, key: Key, step: Int, grade: Grade) -> Bool {
  kind_at(board, key, step) == hardest_kind(grade) and open_count(progress_before(key, step)) > 6
}

// Counts the hard steps, up to and including `last`.
pub spec fn hard_steps(board: Board, key: Key, grade: Grade, last: Int) -> Int {
  if last <= 0 { return 0 }
  hard_steps(board, key, grade, last - 1) + Int(is_hard_step(board, key, last, grade))
}

pub spec fn has_grade(board: Board, clues: Clues, key: Key, grade: Grade) -> Bool {
  hard_steps(board, key, grade, key.reasons.size) >= 3
    and every step in 1..key.reasons.size + 1 { suits_grade(board, clues, key, step, grade) }
}

// From these marks, a reader who lacks the grade's hardest kind, and leaves any total alone, gets
// stuck with more than six cells open.
pub spec fn easier_kinds_get_stuck(
  board: Board,
  clues: Clues,
  marks: Map<Int, Mark>,
  grade: Grade,
) -> Bool {
  reader = Reader { lacks: hardest_kind(grade), uses_total: false }
  gets_stuck(board, clues, reader, progress_from(clues, marks))
}
