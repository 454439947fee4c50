// What motifs and regions share: both are drawn in a text file, a character at a time.

// A fault in a chart. Lines and columns are counted from 1, as an editor does.
pub type Mistake = at(line: Int, column: Int, problem: Text) | overall(problem: Text)

pub Mistake is Shown {
  fn text(self) -> Text {
    match self {
      :at(line, column, problem) => "line {line}, column {column}: {problem}"
      :overall(problem) => problem
    }
  }
}

pub data Row { line: Int, marks: List<Char> }

// Returns the chart's rows, without the blank lines around them or any spaces at their ends.
pub fn rows(text: Str) -> List<Row> {
  spec lines = text.trim_prefix("\u{feff}").trim_end().lines()
  spec skipped = lines.size - result.size
  claim skipped == (lines.find_where(line => not line.is_blank()) else lines.size)
  claim every i, row in result {
    row.line == skipped + i + 1 and row.marks == lines[skipped + i].trim_end().char_list()
  }

  var found = List<Row>()
  for index, line in text.trim_prefix("\u{feff}").trim_end().lines() {
    invariant index - found.size == (lines[..index].find_where(l => not l.is_blank()) else index)
    invariant every i, row in found {
      row.line == index - found.size + i + 1
        and row.marks == lines[row.line - 1].trim_end().char_list()
    }

    if found.is_empty() and line.is_blank() { continue }
    found.push(Row { line: index + 1, marks: line.trim_end().char_list() })
  }

  found
}

pub fn Row.mistake(self, index: Int, problem: Str) -> Mistake { :at(@line, index + 1, problem) }

expect rows(" \n\n") == []

expect rows("\u{feff}\r\n a \r\n\r\nb\r\n\r\n")
  == [Row { line: 2, marks: [' ', 'a'] }, Row { line: 3, marks: [] }, Row { line: 4, marks: ['b'] }]
