// Runs the real main on a simulated machine, and reads the tables that it prints.
import server/scenarios
import ../main

pub const sample: Str = embed "../../examples/murphy.book"

pub fn with_tool(scene: fn()) {
  scenarios.run(main.main, autostart: false, files: [("murphy.book", sample)], scene)
}

// The words of each row of the table under the heading that begins with this word.
pub fn table_rows(output: Str, heading: Str) -> List<Text> {
  lines = output.lines()
  top = lines.find_where(line => line.starts_with("{heading} ")) else panic("the table is there")
  var rows = List<Text>()
  for line in lines[top + 1..] {
    if line.is_empty() { break }
    rows.push(line.words().list().join(" "))
  }

  rows
}

// The setup and the two readings that end this peg's row.
pub fn aim_at(peg: Str, sheet: Str) -> Text {
  row = sheet.lines().first_where(line => line.starts_with("{peg} ")) else panic("it has a row")
  row.words().list().last_items(3).join(" ")
}
