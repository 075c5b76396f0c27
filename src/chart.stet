// Draws small charts side by side, all on one scale.
import unicode

const height = 8
const max_columns = 32
const panels_across = 2
const blocks: List<Text> = [" ", "▁", "▂", "▃", "▄", "▅", "▆", "▇", "█"]

// `values` is drawn solid, and `shadow` is shaded where it's higher. Each has one item a season.
pub data Panel { title: Text, values: List<F64>, shadow: List<F64> }

data Scale { low: F64, high: F64 }

// `marked` says which seasons to mark on the axis, and `label` writes a value for the scale.
pub fn draw(panels: [Panel], marked: [Bool], label: fn(F64) -> Text) -> Text {
  columns = seasons_by_column(marked.size)
  drawn = panels.map(panel => {
    Panel {
      ..panel,
      values: averages(panel.values, columns),
      shadow: averages(panel.shadow, columns),
    }
  })

  scale = Scale.around(drawn.flat_map(panel => panel.values + panel.shadow))
  axis = columns.map(((from, to)) => if marked[from..to].has(true) { "╧" } else { "─" }).join("")
  last = "{marked.size}"

  var bands = List<Text>()
  for band in drawn.chunks(panels_across) {
    var rows: List<List<Text>> = [[""] + band.map(panel => " {panel.title}")]
    for row in reverse 0..height {
      // A row's label is the value of a bar that just fills it.
      value = scale.low + (scale.high - scale.low) * F64(row + 1) / F64(height)
      has_label = row % 2 == 1
      edge = if has_label { "┤" } else { "│" }
      cells = band.map(panel => "{edge}{bars(panel, scale, row)}")
      rows.push([if has_label { label(value) } else { "" }] + cells)
    }

    rows.push([label(scale.low)] + band.map(_ => "└{axis}"))
    rows.push(["season"] + band.map(_ => " 1{last.pad_start(columns.size - 1)}"))
    bands.push(unicode.format_table(rows, [:right]))
  }

  bands.join("\n")
}

// Gives each column its range of seasons. A short run gives each season several columns, and a long
// one shares each column among several seasons.
fn seasons_by_column(seasons: Size) -> List<(Int, Int)> {
  count = if seasons < max_columns { max_columns.round_down(seasons) } else { max_columns }
  List.filled_by(count, column => {
    from = column * seasons / count
    (from, max((column + 1) * seasons / count, from + 1))
  })
}

fn averages(values: [F64], columns: [(Int, Int)]) -> List<F64> {
  columns.map(((from, to)) => values[from..to].sum() / F64(to - from))
}

// The scale spans at least a tenth of its top, so that a steady line's noise doesn't look like a
// trend. It starts a little below the least value, so that its bar can still be seen.
fn Scale.around(values: [F64]) -> Scale {
  least = values.min() else panic("a chart has a season")
  high = max(values.max() else panic("a chart has a season"), 1.0)
  Scale { low: max(high - max(1.1 * (high - least), 0.1 * high), 0.0), high }
}

// A bar's height, in eighths of a row.
fn Scale.eighths(self, value: F64) -> Int {
  ((value - @low) / (@high - @low) * F64(8 * height)).round().to_int_clamped(0, 8 * height)
}

fn bars(panel: Panel, scale: Scale, row: Int) -> Text {
  var text = ""
  for column, value in panel.values {
    solid = (scale.eighths(value) - 8 * row).clamp(0, 8)
    shaded = scale.eighths(panel.shadow[column]) - 8 * row
    text.add(if solid == 0 and shaded >= 4 { "░" } else { blocks[solid] })
  }

  text
}
