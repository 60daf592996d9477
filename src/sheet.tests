fn heights(text: Str) -> List<(Int, F64)> {
  var found = List<(Int, F64)>()
  each_row(text, ["height"], row => found.push((row.number, row.quantity("height", 0.0, 90.0))))
  found
}

test "a spreadsheet's export is read, with its extra columns, spaces and blank rows" {
  expect heights("\u{feff}tree, Height \r\nfig, 12.5 \r\n,\r\n\r\n\"oak, old\",90\r\n")
    == [(2, 12.5), (5, 90.0)]
}

test "a blank row is ignored whatever its length, even above the headings" {
  expect heights("tree,height\nfig,3\n{each(" ", ",,,")}\noak,4\n") == [(2, 3.0), (4, 4.0)]
  expect heights(",\ntree,height\nfig,3\n") == [(3, 3.0)]
}

test "other columns are ignored even if they share a name" {
  expect heights("notes,height,Notes\nold,3,fallen\n") == [(2, 3.0)]
}

type OtherColumn = tree | notes
type OtherColumns = List<OtherColumn> where it.size <= 3
type Commas = Int where 0 <= it <= 8
type BlankRows = List<Commas> where it.size <= 2

test "no blank row or other column changes what's read" (
  left: OtherColumns,
  right: OtherColumns,
  gaps: [BlankRows; 3],
) {
  var lines = List<Text>(), numbers = List<Int>()
  for at, height in ["height", "3", "4"] {
    for commas in gaps[at] { lines.push(" ,".repeat(commas) + " ") }
    before = left.map(other => "{other.name},").join("")
    after = right.map(other => ",{other.name}").join("")
    lines.push("{before}{height}{after}")
    numbers.push(lines.size)
  }

  expect heights(lines.join("\n")) == [(numbers[1], 3.0), (numbers[2], 4.0)]
}

test "a missing column is refused, even with no rows" {
  expect heights(each("", "tree\n", "tree;height\nfig;3\n")) fails Mistake {
    row: none,
    message: "there's no column named height",
  }
}

test "a cell that isn't a number in range is refused" {
  cell = each("-1", "90.1", "tall", "NaN", "inf", "1e999", "3 m")
  _ = heights("height\n{cell}\n") catch e {
    expect e
      == Mistake { row: 2, message: "height must be a number from 0 to 90, but is \"{cell}\"" }
    return
  }

  expect false
}

expect heights("tree,height\nfig,\n") fails Mistake { row: 2, message: "height is blank" }

test "a decimal comma isn't taken for the end of a number" {
  expect heights("tree,height\nfig,12,5\n") fails Mistake {
    row: 2,
    message: "it has 3 cells, and not 2",
  }
}

test "a row that's short of a cell is refused" {
  expect heights("height,age\n12\n") fails Mistake { row: 2, message: "it has 1 cell, and not 2" }
}

test "a column that's needed can't be given twice" {
  expect heights("height,Height\n3,4\n") fails Mistake {
    row: none,
    message: "two columns are named height",
  }
}

test "a heading or a note may have line breaks, in any column" {
  note = "\"old, brown\nand fallen\""
  expect heights("\"first\nlook\",height,\"last\nlook\"\n{note},3,\n,4,{note}\n{note},5,{note}\n")
    == [(2, 3.0), (3, 4.0), (4, 5.0)]
}

// What someone might type into a cell, with no thought of CSV's rules.
table Typed | cell: Str        | is_stray: Bool {
  blank     | ""               | false
  word      | "old"            | false
  ditto     | "\""             | true
  opening   | "\"old"          | true
  closing   | "12\""           | true
  quoted    | "\"old, brown\"" | false
}

type TypedRows = List<(Typed, Typed)> where it.size <= 5

fn expect_all_read_or_refused(last_heading: Typed, rows: [(Typed, Typed)]) {
  var text = "site,height,{last_heading.cell}\n"
  for at, (site, notes) in rows { text.add("{site.cell},{at},{notes.cell}\n") }

  found = heights(text) catch _ {
    expect last_heading.is_stray or rows.any(((site, notes)) => site.is_stray or notes.is_stray)
    return
  }

  expect found == List.filled_by(rows.size, at => (at + 2, F64(at)))
}

test "every row that was typed is read, or else the file is refused" (rows: TypedRows) {
  expect_all_read_or_refused(:word, rows)

  // Only an ordinary row can show how many headings there were meant to be.
  expect_all_read_or_refused(:opening, rows + [(Typed.word, Typed.word)])
}
