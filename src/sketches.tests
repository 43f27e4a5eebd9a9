// Generated surveys of six cells, and a plain count of their viewpoints.
import ./coverage { Availability, Coverage, Shot }
import ./grid { Span }
import ./spots { Viewpoint }

pub type Few = Int where 0 <= it <= 4
pub type Needed = Int where 2 <= it <= 3

pub data Sketch {
  availability: Availability,
  is_sharp: Bool,
  size: Few,
  viewpoint: Few,
  shows: [Bool; 6],
}

fn spans_of(cells: [Bool]) -> List<Span> {
  var spans = List<Span>()
  for cell, is_in in cells {
    if not is_in { continue }
    start = if cell > 0 and cells[cell - 1] { spans.remove(spans.size - 1).start } else { cell }
    spans.push(Span { start, end: cell + 1 })
  }

  spans
}

pub fn survey_of(area: [Bool; 6], views: Needed, sketches: [Sketch]) -> Coverage {
  shots = sketches.map(sketch => Shot {
    availability: sketch.availability,
    size: sketch.size + 1,
    sharpness: if sketch.is_sharp { 51 } else { 50 },
    viewpoint: Viewpoint(sketch.viewpoint),
    footprint: spans_of(sketch.shows),
  })

  Coverage { cell_count: 6, area: spans_of(area), views, sharpness_limit: 50, shots }
}

pub fn views_of(cell: Int, sketches: [Sketch], allowed: [Availability]) -> Int {
  showing = sketches.filter(it => it.is_sharp and it.shows[cell] and allowed.has(it.availability))
  Set.of(showing.map(it => it.viewpoint)).size
}
