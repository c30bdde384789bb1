// Where the drawn columns are, and which of them each header cell spans. A layout doesn't depend
// on the scroll, so one serves for every frame until the arrangement changes.
//
// A position counts drawn columns from the left. A gap is numbered as the position after it.

import ./catalog { Catalog, Pixels, Region }
import ./slots { Slot, index_of }

// A run of drawn columns that share one cell, which belongs to the node.
pub data Span { node: Size, first: Size, end: Size }

pub type Layout {
  pub readonly drawn: List<Slot>,
  // The distance from the first gap to each gap.
  pub readonly edges: List<Int>,
  // The columns in left_end..right_start scroll, and the others stay where they are.
  pub readonly left_end: Size,
  pub readonly right_start: Size,
  // Each row's spans cover all the drawn columns, so a tall cell has a span in several rows.
  pub readonly rows: List<List<Span>>,
}

// The frozen columns get at most `room` pixels. If they need more, as in a window that has shrunk,
// the innermost ones scroll for now, starting with those on the right.
pub fn Layout.new(catalog: Catalog, slots: [Slot], folded: Set<Size>, room: Pixels) -> Layout {
  claim result.left_width() + result.right_width() <= room
  claim result.frozen_fits(room)
  claim result.drawn == slots.filter(slot => not slot.is_hidden and not folded.has(slot.column))
  claim result.edges.size == result.drawn.size + 1
    and result.edges[0] == 0
    and every position, slot in result.drawn {
      result.edges[position + 1] == result.edges[position] + slot.width
    }

  claim result.rows.size == catalog.row_count()
  claim every row, spans in result.rows {
    spans_exactly(
      spans,
      result.drawn.map(slot => catalog.node_at(slot.column, row)),
      result.left_end,
      result.right_start,
    )
  }

  drawn = slots.filter(slot => slot.is_drawn(folded))
  var edges: List<Int> = [0]
  for slot in drawn { edges.push(edges[edges.size - 1] + slot.width) }

  var left_end = 0
  for position in 0..drawn.size {
    if drawn[position].region != :left or edges[position + 1] > room { break }
    if can_part(catalog, drawn, position + 1) { left_end = position + 1 }
  }

  var right_start = drawn.size
  for position in reverse left_end..drawn.size {
    needed = edges[left_end] + edges[drawn.size] - edges[position]
    if drawn[position].region != :right or needed > room { break }
    if can_part(catalog, drawn, position) { right_start = position }
  }

  rows = List.filled_by(catalog.row_count(), row => {
    spans_of(drawn.map(slot => catalog.node_at(slot.column, row)), left_end, right_start)
  })

  Layout { drawn, edges, left_end, right_start, rows }
}

// Whether a freeze line may run through this gap.
fn can_part(catalog: Catalog, drawn: [Slot], gap: Size) -> Bool {
  gap == 0 or gap == drawn.size or catalog.bond(drawn[gap - 1].column, drawn[gap].column) == 0
}

// Given the node over each drawn column in one row, joins neighbors that have the same node,
// unless a freeze line runs between them.
fn spans_of(nodes: [Size], left_end: Size, right_start: Size) -> List<Span> {
  claim spans_exactly(result, nodes, left_end, right_start)

  var spans = List<Span>()
  for position, node in nodes {
    is_at_freeze_line = position == left_end or position == right_start
    if not is_at_freeze_line and edit spans.last() is some(last) and last.node == node {
      last.end = position + 1
    } else {
      spans.push(Span { node, first: position, end: position + 1 })
    }
  }

  spans
}

// The spans follow one another from the first column to the last. Each covers only its own node's
// columns, and stops only at another node or at a freeze line, which it never crosses.
spec fn spans_exactly(spans: [Span], nodes: [Size], left_end: Int, right_start: Int) -> Bool {
  (if spans.is_empty() {
    nodes.is_empty()
  } else {
    spans[0].first == 0 and spans[spans.size - 1].end == nodes.size
  })
    and (every span in spans {
      span.first < span.end <= nodes.size
        and not (span.first < left_end < span.end)
        and not (span.first < right_start < span.end)
        and every position in span.first..span.end { nodes[position] == span.node }
    })
    and every i in 1..spans.size {
      spans[i].first == spans[i - 1].end
        and (spans[i].node != spans[i - 1].node
          or spans[i].first == left_end
          or spans[i].first == right_start)
    }
}

pub spec fn Layout.frozen_fits(self, room: Int) -> Bool {
  @left_end <= @right_start <= @drawn.size < @edges.size
    and @edges[@left_end] + @edges[@drawn.size] - @edges[@right_start] <= room
}

pub fn Layout.total_width(self) -> Int { @edges[@drawn.size] }
pub fn Layout.left_width(self) -> Int { @edges[@left_end] }
pub fn Layout.right_width(self) -> Int { @total_width() - @edges[@right_start] }

// Returns the region that a column is drawn in, which is its own unless there's too little room.
pub fn Layout.region_at(self, position: Size) -> Region {
  if position < @left_end { :left } else if position < @right_start { :scrolling } else { :right }
}

// Returns the positions first..end of the columns that are drawn in a region.
pub fn Layout.positions_of(self, region: Region) -> (Size, Size) {
  match region {
    :left => (0, @left_end)
    :scrolling => (@left_end, @right_start)
    :right => (@right_start, @drawn.size)
  }
}

// Returns the spans of a row that cover any of the positions first..end.
pub fn Layout.spans_over(self, row: Size, first: Size, end: Size) -> [Span] {
  spans = @rows[row]
  rest = spans[spans.partition_point(span => span.end <= first)..]
  rest[..rest.partition_point(span => span.first < end)]
}

pub fn Layout.span_at(self, row: Size, position: Size) -> Span {
  @spans_over(row, position, position + 1)[0]
}

// The column has to be drawn.
pub fn Layout.position_of(self, column: Size) -> Size { index_of(@drawn, column) }
