// Runs the real main on a simulated machine, for the tests of each subject.
import server/scenarios { CommandResult, run_command }
import ./main

pub fn with_tool(scene: fn()) { scenarios.run(main.main, autostart: false, scene) }

// Runs Ann and Ben's journal, whose other lines are separated by semicolons.
pub fn run_lines(lines: Str, options: Str = "") -> CommandResult {
  run_command("- {options}", input: "partners Ann Ben\n{lines.replace("; ", "\n")}")
}

// Ann owes 1,000 for January.
pub const bens_rent = "spend 2025-01-01 Ben 2000 rent"

// She repays up to 400 of it a month from February.
pub const started = "{bens_rent}; plan 2025-02 Ann 400"

// They're even, and January is final.
pub const two_months = """
  partners Ann Ben
  income 2025-01-01 Ann 6000
  income 2025-01-01 Ben 4000
  spend 2025-01-01 Ann 2000 rent
  spend 2025-02-01 Ann 2000 rent
  gift spend 2025-02-14 Ben 90 dining
  buy 2025-02-10 Ben 5000 transport car
  settle 2025-02-28 Ann 500
  final 2025-01 Ann
  final 2025-01 Ben
  resplit
  """

// Runs those two months, with `changes` below their `resplit`.
pub fn resplit(changes: Str, options: Str = "") -> CommandResult {
  run_command("- {options}", input: "{two_months}\n{changes}")
}

pub fn complaint(why: Str) -> CommandResult {
  CommandResult { exit_code: 1, stderr: "resplit: {why}\n" }
}

pub fn refused(line: Int, why: Str) -> CommandResult { complaint("line {line}: {why}") }

pub const below_resplit = "only income and agree lines can follow resplit"

// Generated amounts, for a debt that's cleared within a few years.
pub type Cents = Int where 100 <= it <= 200_000
pub type LimitCents = Int where 5000 <= it <= 200_000
