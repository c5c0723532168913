// How one rule's report and a comparison both write their numbers and line up their tables.
import ./ring { Ring }

// The columns of a table that are shown, each with its width. Every line asks for its cells by
// their columns, so none can land under another's heading.
pub type Layout<Column> { widths: List<(Column, Int)> }

pub fn Layout.new<Column: Plain>(shown: [Column], width: fn(Column) -> Int) -> Layout<Column> {
  Layout { widths: shown.map(column => (column, width(column))) }
}

// Aligns each cell to the right, two spaces after the one before.
pub inline fn Layout.line(self, cell: fn(Column) -> Text) -> Text {
  var line = ""
  for at, (column, width) in @widths {
    text = cell(column)
    if at > 0 { line.add("  ") }
    for _ in text.size..width { line.push(' ') }
    line.add(text)
  }

  line
}

pub fn steps(count: Int) -> Text {
  "{count.with_commas()} {if count == 1 { "step" } else { "steps" }}"
}

// Rounds down, so that 100.00% means every pattern. Likewise, 0.00% means none.
pub fn share(ring: Ring, count: Int) -> Text {
  hundredths = count * 10_000 / ring.pattern_count()
  if hundredths == 0 and count > 0 { return "<0.01%" }
  "{hundredths / 100}.{(hundredths % 100).zero_pad(2)}%"
}
