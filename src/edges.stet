// Cuts a field at the edges that a plan lists. A number on an edge belongs to the band above.

import ./points { Edge, Point }

// Band 0 is below the first edge, and the last band is from the last edge up.
pub type Edges { pub readonly list: List<Edge> }
  claim @list.size >= 1 and every at in 1..@list.size { is_rise(@list[at - 1], @list[at]) }

// Returns none unless the edges strictly rise.
pub fn Edges.of(take list: List<Edge>) -> Edges? {
  require not list.is_empty()

  for at in 1..list.size {
    if not is_rise(list[at - 1], list[at]) { return none }
  }

  Edges { list }
}

fn is_rise(lower: Edge, upper: Edge) -> Bool { lower.point.is_below(upper.point) }

pub fn Edges.band_of(self, value: Point) -> Int {
  claim 0 <= result <= @list.size
  claim result == 0 or not value.is_below(@list[result - 1].point)
  claim result == @list.size or value.is_below(@list[result].point)

  @list.partition_point(edge => not value.is_below(edge.point))
}

pub fn Edges.describe(self, field: Str, band: Int) -> Text {
  from = if band == 0 { "" } else { "{@list[band - 1].text} <= " }
  to = if band == @list.size { "" } else { " < {@list[band].text}" }
  "{from}{field}{to}"
}
