// What the models in this folder have in common. They share no code with the program.

pub type Member = ann | bob | cy | di

// Writes figures as the report should, going by whether they're estimates.
pub data Marks { tilde: Text = "", note: Text = "" }

pub fn Marks.new(is_estimate: Bool) -> Marks {
  if is_estimate { Marks { tilde: "~", note: " (estimate)" } } else { Marks {} }
}

// A size in a table has just the tilde.
pub fn Marks.in_table(self, bytes: Int) -> Text { "{@tilde}{bytes} B" }

pub fn Marks.in_full(self, bytes: Int) -> Text { @in_table(bytes) + @note }
