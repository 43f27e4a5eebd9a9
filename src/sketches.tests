// Generated surveys of six cells, and a plain count of their viewpoints.
import ./coverage { Availability, Coverage, Shot }
import ./grid { Span }
import ./spots { Viewpoint }

pub type Few = Int where 0 <= it <= 4
pub type Needed = Int where 2 <= it <= 3

pub data Sketch {
  availability: Availability,
  has_copy: Bool,  // one that's still listed
  is_sharp: Bool,
  size: Few,
  viewpoint: Few,
  shows: [Bool; 6],
}

fn Sketch.listed_files(self) -> Size {
  if @availability is :gone { 0 } else { Int(@availability is :pending) + Int(@has_copy) }
}

fn spans_of(cells: [Bool]) -> List<Span> {
  var spans = List<Span>()
  for cell, is_in in cells {
    if not is_in { continue }
    start = if cell > 0 and cells[cell - 1] { spans.remove(spans.size - 1).start } else { cell }
    spans.push(Span { start, end: cell + 1 })
  }

  spans
}

pub fn coverage_of(area: [Bool; 6], views: Needed, sketches: [Sketch]) -> Coverage {
  shots = sketches.map(sketch => Shot {
    availability: sketch.availability,
    listed_files: sketch.listed_files(),
    size: sketch.size + 1,
    sharpness: if sketch.is_sharp { 51 } else { 50 },
    viewpoint: Viewpoint(sketch.viewpoint),
    footprint: spans_of(sketch.shows),
  })

  Coverage { cell_count: 6, area: spans_of(area), views, sharpness_limit: 50, shots }
}

pub fn views_of(cell: Int, sketches: [Sketch], allowed: [Availability]) -> Int {
  showing = sketches.filter(it => it.is_sharp and it.shows[cell] and allowed.has(it.availability))
  Set.of(showing.map(it => it.viewpoint)).size
}

// Tries failing every listed file of the cell from each set of the five viewpoints.
pub fn is_at_risk(cell: Int, sketches: [Sketch], views: Int, margin: Int) -> Bool {
  if views_of(cell, sketches, [:verified, :pending]) < views { return false }
  for set in 0..32 {
    var failed = 0, left = List<Sketch>()
    for it in sketches {
      if not it.is_sharp or not it.shows[cell] { continue }
      is_failed = it.availability is :pending and ((set >> it.viewpoint) & 1) == 1
      if is_failed { failed += it.listed_files() } else { left.push(it) }
    }

    if failed <= margin and views_of(cell, left, [:verified, :pending]) < views { return true }
  }

  false
}
