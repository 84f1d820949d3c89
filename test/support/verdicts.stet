// Prints a line for each thing that a script checks, and remembers whether all of them held.

pub type Verdicts { has_failed: Bool }

pub fn Verdicts.new() -> Verdicts { Verdicts { has_failed: false } }

pub fn Verdicts.add(edit self, expectation: Str, holds: Bool) {
  Console.print("{if holds { "ok" } else { "FAILED" }}: {expectation}")
  if not holds { @has_failed = true }
}

pub fn Verdicts.exit_code(self) -> u8 {
  if @has_failed { 1 } else { 0 }
}
