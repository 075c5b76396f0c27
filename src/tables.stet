// The layout that the reports' tables share.
import unicode

// Aligns the first `word_columns` columns to the left, and the numbers after them to the right.
pub fn layout(rows: [List<Text>], word_columns: Size = 0) -> Text {
  alignments = List.filled_by(rows[0].size, column => {
    if column < word_columns { unicode.Align.left } else { unicode.Align.right }
  })

  unicode.format_table(rows, alignments)
}

expect layout([["Fare", "Sold"], ["Y", "7"]], word_columns: 1) == "Fare  Sold\nY        7\n"
