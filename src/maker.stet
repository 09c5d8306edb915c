// Makes a puzzle. It buries truffles and numbers every empty cell, which is trivial to solve. Then
// it tries many small changes, and keeps those that leave the puzzle solvable and no duller.
import random { Rng }
import ./audit { Puzzle }
import ./board { Board }
import ./grades { Grade, min_hard_steps }
import ./puzzles { Clues, Key }
import ./rules/sound_keys { last_cells_touch_counts }
import ./solver
import ./step_kinds { hard_step_count }
import ./tilings { Scale, Tiling }

const truffle_percent = 30
const trial_changes_per_cell = 20
const later_changes_per_cell = 40
const max_attempts = 1_000

// What decides a puzzle's last cells.
pub type Ending = total | counts

// The same recipe always makes the same puzzle.
pub data Recipe { tiling: Tiling, scale: Scale, ending: Ending, seed: u32, grade: Grade? = none }

pub type NoPuzzleFound {}

pub fn make(recipe: Recipe) -> Puzzle {
  // It opens with a comparison, and at least a third of its steps are comparisons.
  claim if succeeds { result.key.reasons.first() is some(:comparison(_, _)) }
  claim if succeeds {
    3 * result.key.reasons.count(reason => reason is :comparison(_, _) | :triple(_))
      >= result.key.reasons.size
  }

  // No count is a 0.
  claim if succeeds { not result.clues.counts.has(0) }

  // It has a total just if the editor asked for one.
  claim if succeeds {
    (result.clues.total is not none) == (recipe.ending is :total)
  }

  // The total is never needed just because a cell is out of every count's reach.
  claim if succeeds and recipe.ending is :total {
    last_cells_touch_counts(result.board, result.clues, result.key)
  }

  // It has the grade that the editor asked for, and a graded key isn't too long for its page.
  claim if succeeds { result.grade == recipe.grade }
  claim if succeeds and recipe.grade is some(grade) { result.key.reasons.size <= grade.max_steps }

  var rng = random.new(recipe.seed)
  board = Board(recipe.tiling.lay(recipe.scale, edit rng))
  for _ in 0..max_attempts {
    first = try_out(board, bury(board, edit rng), recipe) else continue
    trial = improve(board, first, recipe, trial_changes_per_cell, edit rng)

    // A draft that isn't good by now seldom becomes so, and a graded one is slow to work on. One
    // with no grade has to go on, or its seed would make a different puzzle than it used to.
    if recipe.grade is not none and not is_worth_printing(board, trial, recipe) { continue }

    draft = improve(board, trial, recipe, later_changes_per_cell, edit rng)
    if is_worth_printing(board, draft, recipe) and fits_on_page(draft.key, recipe.grade) {
      return audit.approve(board, draft.clues, draft.key, recipe.grade) catch flaw {
        panic("the solver and the audit disagree: {flaw}")
      }
    }
  }

  fail NoPuzzleFound {}
}

type Spot = truffle | blank | numbered

// A puzzle that can be solved, though it may be dull.
type Draft { spots: List<Spot>, clues: Clues, key: Key }

fn bury(board: Board, edit rng: Rng) -> List<Spot> {
  truffle_count = board.size() * truffle_percent / 100
  var spots = List.filled(truffle_count, Spot.truffle)
  spots.grow_to(board.size(), :numbered)
  rng.shuffle(edit spots)
  spots
}

// Returns none if a reader would get stuck.
fn try_out(board: Board, take spots: List<Spot>, recipe: Recipe) -> Draft? {
  var clues = Clues { counts: List.filled(spots.size, none) }
  for cell, spot in spots {
    if spot is :numbered {
      clues.counts[cell] = board.neighbors[cell].count(near => spots[near] is :truffle)
    }
  }

  if recipe.ending is :total { clues.total = spots.count(spot => spot is :truffle) }
  key = try solver.solve(board, clues, recipe.grade)
  if not key.uses_total() { clues.total = none }
  Draft { spots, clues, key }
}

fn improve(
  board: Board,
  take first: Draft,
  recipe: Recipe,
  changes_per_cell: Int,
  edit rng: Rng,
) -> Draft {
  var best = first, best_score = score(board, best, recipe.grade)
  for _ in 0..changes_per_cell * board.size() {
    spots = change(board, best.spots, edit rng) else continue
    draft = try_out(board, spots, recipe) else continue
    draft_score = score(board, draft, recipe.grade)

    // Taking ties lets the search wander until it finds a way up.
    if draft_score >= best_score {
      best = draft
      best_score = draft_score
    }
  }

  best
}

// Hides a count, reveals one, or swaps what two neighbors hold. Returns none if nothing changed.
fn change(board: Board, spots: [Spot], edit rng: Rng) -> List<Spot>? {
  var changed = copy spots
  cell = rng.below(spots.size)
  if rng.below(3) == 0 {
    changed[cell] = match spots[cell] {
      :numbered => :blank
      :blank => :numbered
      :truffle => return none
    }
  } else {
    near = try rng.choice(board.neighbors[cell])
    if spots[near] == spots[cell] { return none }
    changed.swap(cell, near)
  }

  changed
}

// The weights are a matter of taste. A good ending is rare, so nothing else may outweigh it.
fn score(board: Board, draft: Draft, grade: Grade?) -> Int {
  numbered_count = draft.spots.count(spot => spot is :numbered)
  2 * draft.key.comparison_count()
    - 3 * numbered_count
    - 4 * giveaway_count(board, draft.clues)
    - 100 * missing_hard_steps(board, draft.key, grade)
    + 1_000 * Int(ends_well_on_total(board, draft))
}

fn missing_hard_steps(board: Board, key: Key, grade: Grade?) -> Int {
  wanted = grade else return 0
  max(min_hard_steps - hard_step_count(board, key, wanted), 0)
}

fn fits_on_page(key: Key, grade: Grade?) -> Bool {
  wanted = grade else return true
  key.reasons.size <= wanted.max_steps
}

// A giveaway is a count that decides its neighbors before any work is done, such as a 0.
fn giveaway_count(board: Board, clues: Clues) -> Int {
  claim if result == 0 { not clues.counts.has(0) }

  var giveaways = 0
  for cell, count in clues.counts {
    shown = count else continue
    open = board.neighbors[cell].count(near => clues.counts[near] is none)
    if shown == 0 or shown == open { giveaways += 1 }
  }

  giveaways
}

// It's too easy to need the total by leaving a cell out of every count's reach. In a good ending,
// the reader has to weigh the total against the counts.
fn ends_well_on_total(board: Board, draft: Draft) -> Bool {
  claim if result { last_cells_touch_counts(board, draft.clues, draft.key) }

  draft.key.uses_total()
    and draft.key.cells_of(draft.key.reasons.size)
      .all(cell => board.neighbors[cell].any(near => draft.clues.counts[near] is not none))
}

fn is_worth_printing(board: Board, draft: Draft, recipe: Recipe) -> Bool {
  giveaway_count(board, draft.clues) == 0
    and draft.key.reasons.first() is some(:comparison(_, _))
    and 3 * draft.key.comparison_count() >= draft.key.reasons.size
    and ends_as_asked(board, draft, recipe.ending)
    and missing_hard_steps(board, draft.key, recipe.grade) == 0
}

fn ends_as_asked(board: Board, draft: Draft, ending: Ending) -> Bool {
  match ending {
    :total => ends_well_on_total(board, draft)
    :counts => not draft.key.uses_total()
  }
}
