// Finds the parts of a printed report, as a reader would.

// One line of a table, whose cells are found by their columns' titles.
pub type Row { titles: List<Text>, cells: List<Text> }

pub fn Row.cell(self, title: Str) -> Str { @cells[@column(title)] }

pub fn Row.number(self, title: Str) -> F64 {
  @cell(title).replace(",", "").to_float() else panic("{@cell(title)} isn't a number")
}

pub fn Row.cells_before(self, title: Str) -> [Text] { @cells[..@column(title)] }
pub fn Row.cells_from(self, title: Str) -> [Text] { @cells[@column(title)..] }

fn Row.column(self, title: Str) -> Int {
  @titles.find_where(other => other == title) else panic("there's no column for {title}")
}

pub fn plan_row(report: Str, plan: Int) -> Row { row_of(sections(report).plan_table, plan) }

pub fn leading_cause(report: Str, plan: Int) -> Row { row_of(cause_table(report), plan) }

pub fn cause_table(report: Str) -> Str { sections(report).cause_table }

// The recommendation, and all that follows it.
pub fn conclusion(report: Str) -> Str { sections(report).conclusion }

data Sections { plan_table: Str, cause_table: Str, conclusion: Str }

fn sections(report: Str) -> Sections {
  [_heading, plan_table, cause_table, conclusion] =
    report.split_text("\n\n").list() else panic("a report has four sections")
  Sections { plan_table, cause_table, conclusion }
}

fn row_of(table: Str, plan: Int) -> Row {
  rows = table.lines().map(cells_of)
  titles = rows[0]
  cells = rows.first_where(cells => cells.size == titles.size and cells[0] == "{plan}")
    else panic("there's no full row for plan {plan}")
  Row { titles, cells }
}

fn cells_of(line: Str) -> List<Text> {
  line.split_text("  ").filter(cell => not cell.is_blank()).map(cell => "{cell.trim()}")
}
