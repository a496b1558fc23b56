// Reads the tables in a report.

// Returns the cells of the table whose title begins with `title`, without its headings.
pub fn rows(printed: Str, title: Str) -> List<List<Text>> {
  found = printed.split_text("\n\n").first_where(each => each.starts_with(title))
    else panic("no such table")
  lines = found.lines()
  lines[2..].map(line => {
    line.split_text("  ").filter(cell => not cell.is_blank()).map(cell => Text(cell.trim()))
  })
}

pub fn labeled(listed: [List<Text>], label: Str) -> List<Text> {
  listed.first_where(row => row[0] == label) else panic("no such row")
}

// Returns the bundles in a row of the fates, or of the surfaces.
pub fn bundles(row: [Text]) -> Int { row[1].replace(",", "").to_int() else panic("not a count") }

// Reads a cell such as "1.682", "5.00 m" or "31.5°".
pub fn number(cell: Str) -> F64 {
  cell.trim_suffix("°").trim_suffix(" m").to_float() else panic("not a number")
}
