// Describes what a register holds, and the room that each part of its tree takes.
import ./register { Register, Shelf }

const headings: List<Text> = [
  "crossings", "diagrams", "nodes", "shape bits", "label bits", "tail bits",
]

pub fn table_of(contents: Register) -> Text {
  var rows: List<List<Text>> = [headings]
  for at, shelf in contents.shelves {
    rows.push(row("{shelf.crossings}", contents.shelves[at..at + 1]))
  }

  rows.push(row("all", contents.shelves))

  widths =
    List.filled_by(headings.size, column => rows.map(cells => cells[column].size).max() else 0)
  var text = ""
  for cells in rows {
    text.add(
      List.filled_by(cells.size, column => cells[column].pad_start(widths[column])).join("  ")
    )
    text.push('\n')
  }

  numbering_bits = contents.numbering.choices().sum(pass => pass.size)
  text + "Keeping the numbers fixed takes {numbering_bits.with_commas()} more bits.\n"
}

fn row(name: Str, shelves: [Shelf]) -> List<Text> {
  [
    name,
    shelves.sum(shelf => shelf.tree.size).with_commas(),
    shelves.sum(shelf => shelf.tree.strings.labels.size / shelf.tree.layout.width).with_commas(),
    shelves.sum(shelf => shelf.tree.strings.shape.size).with_commas(),
    shelves.sum(shelf => shelf.tree.strings.labels.size).with_commas(),
    shelves.sum(shelf => shelf.tree.strings.tails.size).with_commas(),
  ]
}
