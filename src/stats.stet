// Describes what a register holds, and the room that each part of its tree takes. That's the one
// tree which its segments make when they're merged, so the answer doesn't depend on when they were.
import ./merging { Branch }
import ./stored { Stored }

const headings: List<Text> = [
  "crossings", "diagrams", "nodes", "shape bits", "label bits", "tail bits",
]

pub fn table_of(stored: Stored) -> Text {
  branches = merging.branches(stored)
  var rows: List<List<Text>> = [headings]
  for same in branches.chunks_by(branch => branch.kind.crossings) {
    rows.push(row("{same[0].kind.crossings}", same))
  }

  rows.push(row("all", branches))

  widths =
    List.filled_by(headings.size, column => rows.map(cells => cells[column].size).max() else 0)
  var text = ""
  for cells in rows {
    text.add(
      List.filled_by(cells.size, column => cells[column].pad_start(widths[column])).join("  ")
    )
    text.push('\n')
  }

  numbering_bits = stored.catalog.size * (stored.catalog.batches().max() else 0).bit_width()
  text.add("Keeping the numbers fixed takes {numbering_bits.with_commas()} more bits.\n")

  signed = branches.filter(branch => branch.kind.is_signed).sum(branch => branch.outline.leaves)
  if signed > 0 {
    text.add("{signed.with_noun("diagram is", "diagrams are")} signed.\n")
  }

  text
}

fn row(name: Str, branches: [Branch]) -> List<Text> {
  [
    name,
    branches.sum(branch => branch.outline.leaves).with_commas(),
    branches.sum(branch => branch.outline.nodes).with_commas(),
    branches.sum(branch => 2 * branch.outline.nodes).with_commas(),
    branches.sum(branch => branch.outline.label_bits()).with_commas(),
    branches.sum(branch => branch.outline.tail_bits).with_commas(),
  ]
}
