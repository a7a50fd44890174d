// Cuts a field at the edges that a plan lists. A number on an edge belongs to the band above.

import ./points { Edge, Point }

// Band 0 is below the first edge, and the last band is from the last edge up.
pub type Edges { pub readonly list: List<Edge> }
  claim @list.size >= 1 and every at in 1..@list.size { is_rise(@list[at - 1], @list[at]) }

// Returns none unless the edges strictly rise.
pub fn Edges.of(take list: List<Edge>) -> Edges? {
  require not list.is_empty()
  claim (result is not none) == every at in 1..list.size { is_rise(list[at - 1], list[at]) }

  for at in 1..list.size {
    if not is_rise(list[at - 1], list[at]) { return none }
  }

  Edges { list }
}

fn is_rise(lower: Edge, upper: Edge) -> Bool { lower.point.is_below(upper.point) }

// Whether a value is at or above the band's lower edge and below its upper one, where it has them.
pub spec fn Edges.is_in_band(self, value: Point, band: Int) -> Bool {
  0 <= band <= @list.size
    and (band == 0 or not value.is_below(@list[band - 1].point))
    and (band == @list.size or value.is_below(@list[band].point))
}

pub fn Edges.band_of(self, value: Point) -> Int {
  claim @is_in_band(value, result)

  @list.partition_point(edge => not value.is_below(edge.point))
}

pub fn Edges.describe(self, field: Str, band: Int) -> Text {
  from = if band == 0 { "" } else { "{@list[band - 1].text} <= " }
  to = if band == @list.size { "" } else { " < {@list[band].text}" }
  "{from}{field}{to}"
}
