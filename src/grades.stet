// The kinds of step and the grades. rules/true_grades.stet says what a grade promises.

// The kinds of step, easiest first. The total's step is of none of them.
pub type Kind = single | nested | crossing | triple

pub fn Kind.is_easier_than(self, other: Kind) -> Bool { Int(self) < Int(other) }

// `max_steps` is how many the key's page has room for, beside that grade's guide and a large
// rosette (see key_layout.stet). The search passes over a longer key, so a change to it changes
// which puzzle some seeds make.
pub table Grade | title: Str | hardest: Kind | max_steps: Int {
  gentle        | "Gentle"   | :nested       | 72
  tricky        | "Tricky"   | :crossing     | 69
  fiendish      | "Fiendish" | :triple       | 63
}

// How many hard steps a puzzle needs to earn its grade.
pub const min_hard_steps = 3
