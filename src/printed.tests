// Takes a printed report apart, for the tests that read one.

// The cells of each line. A table's are at least two spaces apart, and a sentence is just one.
fn cells_of(report: Str) -> List<List<Text>> {
  report.lines().map(line => {
    line.split_text("  ").filter(cell => not cell.is_blank()).map(cell => "{cell.trim()}")
  })
}

fn single_spaced(report: Str) -> List<Text> { cells_of(report).map(cells => cells.join(" ")) }

fn row_cells(report: Str, label: Str) -> List<Text>? {
  cells_of(report).first_where(cells => cells.first() == label)
}

// The first row that has `label` in its first column, with single spaces.
pub fn row_of(report: Str, label: Str) -> Text? { row_cells(report, label)?.join(" ") }

// The other cells of that row, in cents. There are none if there's no such row.
pub fn figures(report: Str, label: Str) -> List<Int> {
  cells = row_cells(report, label) else return []
  cells[1..].map(cell => cents_in(cell))
}

pub fn cents_in(cell: Str) -> Int {
  if cell == "-" { return 0 }
  (whole, some(places)) = cell.replace(",", "").cut('.') else panic("that isn't a figure")
  expect places.size == 2
  "{whole}{places}".to_int() else panic("that isn't a figure")
}

// The cells of each row of the forecast, with its headings first.
pub fn forecast_rows(report: Str) -> List<List<Text>> {
  below_title = report.cut_text("\nCatch-up plan: ").1 else panic("there's no forecast")
  cells_of(below_title.cut_text("\n\n").0)[1..]
}

// Only the notes about unused categories come before the sentence that says who owes whom.
fn verdict_position(lines: [Text]) -> Int {
  lines.find_where(line => line.ends_with(".") and not line.starts_with("Note: "))
    else panic("it doesn't say who owes whom")
}

// The sentence that says who owes whom.
pub fn verdict_of(report: Str) -> Text {
  lines = single_spaced(report)
  lines[verdict_position(lines)]
}

// The lines about the adopted plan, each with single spaces, in a report that has no forecast.
pub fn plan_section(report: Str) -> List<Text> {
  lines = single_spaced(report)
  lines[min(verdict_position(lines) + 2, lines.size)..]
}

// The words of a line of that section, without its commas and full stop.
pub fn bare_words(line: Str) -> List<Text> {
  line.replace(",", "").trim_suffix(".").words().map(word => "{word}")
}

// The journal's lines for the settle-ups that those `lines` ask for: the one that finishes the
// current month, and each later row's Extra.
pub fn doing_as_told(lines: [Text]) -> Text {
  lines
    .map(line => match bare_words(line) {
      ["To", "finish", month, giver, "hands", _, amount] => "settle {month}-28 {giver} {amount}\n"
      [month, payer, _, extra, "-"] => "settle {month}-28 {payer} {extra}\n"
      else => ""
    })
    .join("")
}
