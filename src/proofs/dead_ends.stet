// Proves that no order of work gets a reader past a *dead end*, where nothing that they know helps.
// A move that works keeps working as other cells are decided, and gets no harder. So if it could
// decide one of the dead end's open cells on the way there, it would still help at the dead end.
import ../board { Board }
import ../puzzles { Clues }
import ../rules/answers { is_answer }
import ../rules/reading {
  Move, Progress, Reader, Work, after_move, after_moves, agrees_with, can_make, gets_stuck, knows,
  nothing_helps, open_count, works,
}
import ./arithmetic { works_if_borne_out }

// The reader has got no further than this, though they may have got just as far.
pub spec fn is_behind(progress: Progress, later: Progress) -> Bool {
  progress.size == later.size and every cell in 0..progress.size {
    if progress[cell] is not none { later[cell] == progress[cell] }
  }
}

pub spec fn is_dead_end(
  board: Board,
  clues: Clues,
  answer: [Bool],
  reader: Reader,
  end: Progress,
) -> Bool {
  is_answer(board, clues, answer)
    and agrees_with(end, answer)
    and nothing_helps(board, clues, reader, end)
}

pub proof fn stuck_behind_dead_end(
  board: Board,
  clues: Clues,
  answer: [Bool],
  reader: Reader,
  end: Progress,
  start: Progress,
) {
  require is_dead_end(board, clues, answer, reader, end), is_behind(start, end), open_count(end) > 6
  claim gets_stuck(board, clues, reader, start)

  prove every work: Work {
    if can_make(board, clues, reader, start, work.moves) {
      open_count(after_moves(board, start, work.moves)) > 6
    }
  } by {
    work_stays_behind(board, clues, answer, reader, end, start, work.moves)
  }
}

pub proof fn work_stays_behind(
  board: Board,
  clues: Clues,
  answer: [Bool],
  reader: Reader,
  end: Progress,
  start: Progress,
  moves: [Move],
) {
  require is_dead_end(board, clues, answer, reader, end), is_behind(start, end)
  require can_make(board, clues, reader, start, moves)
  claim is_behind(after_moves(board, start, moves), end)

  if moves.size > 0 {
    (earlier, last) = (moves[..moves.size - 1], moves[moves.size - 1])
    work_stays_behind(board, clues, answer, reader, end, start, earlier)
    move_stays_behind(board, clues, answer, reader, end, after_moves(board, start, earlier), last)
  }
}

proof fn move_stays_behind(
  board: Board,
  clues: Clues,
  answer: [Bool],
  reader: Reader,
  end: Progress,
  progress: Progress,
  move: Move,
) {
  require is_dead_end(board, clues, answer, reader, end), is_behind(progress, end)
  require knows(board, reader, progress, move), works(board, clues, progress, move)
  claim is_behind(after_move(board, progress, move), end)

  // The answer bears the move out, so it works at the dead end too, where it can't help.
  works_if_borne_out(board, clues, answer, progress, move)
  works_if_borne_out(board, clues, answer, end, move)
  prove knows(board, reader, end, move)
}

// A move that helps takes the reader's work one move further.
pub proof fn work_goes_on(
  board: Board,
  clues: Clues,
  reader: Reader,
  start: Progress,
  moves: [Move],
  move: Move,
) {
  spec progress = after_moves(board, start, moves)

  require can_make(board, clues, reader, start, moves)
  require knows(board, reader, progress, move), works(board, clues, progress, move)

  claim can_make(board, clues, reader, start, moves + [move])
  claim after_moves(board, start, moves + [move]) == after_move(board, progress, move)
}
