// Counts the viewpoints that each cell has been seen from, and those that it still could be.
import ./grid { CellNumber, Span }
import ./photos { FileSize }
import ./spots { Viewpoint }
import ./surveys { Sharpness, ViewCount, max_views }

pub type Availability =
  | verified  // The server has all of it, and it matches its checksum.
  | pending   // The crew still has a file of it to send.
  | gone      // Every file of it is corrupt or lost.

// What coverage and planning depend on in a photo.
pub data Shot {
  availability: Availability,
  size: FileSize,
  sharpness: Sharpness,
  viewpoint: Viewpoint,
  footprint: List<Span>,
}

// A survey at one moment. Every span is within `cell_count`.
pub data Coverage {
  cell_count: CellNumber,
  area: List<Span>,
  views: ViewCount,
  sharpness_limit: Sharpness,
  shots: List<Shot>,
}

// Which photos to count: those that count today, or all that still could.
pub type Pool = counted | usable

pub fn Coverage.includes(self, pool: Pool, shot: Shot) -> Bool {
  photos.is_sharp(shot.sharpness, @sharpness_limit) and match shot.availability {
    :verified => true
    :pending => pool is :usable
    :gone => false
  }
}

// The different viewpoints that one cell has been seen from. It's an array so that a million cells
// don't take a million allocations.
pub type Seen { pub readonly size: u8 = 0, viewpoints: [Viewpoint; max_views] = [0; max_views] }
  where size <= max_views

pub fn Seen.gains_from(self, viewpoint: Viewpoint, needed: ViewCount) -> Bool {
  @size < needed and not @viewpoints[..@size].has(viewpoint)
}

fn Seen.add(edit self, viewpoint: Viewpoint, needed: ViewCount) {
  if not @gains_from(viewpoint, needed) { return }
  @viewpoints[@size] = viewpoint
  @size += 1
}

// Returns each cell's viewpoints, up to the number that it needs.
pub fn Coverage.tally(self, pool: Pool) -> List<Seen> {
  var cells = List.filled(@cell_count, Seen {})
  for shot in @shots {
    if not @includes(pool, shot) { continue }
    for span in shot.footprint {
      for cell in span.start..span.end { cells[cell].add(shot.viewpoint, @views) }
    }
  }

  cells
}

// Returns whether each cell is part of the survey.
pub fn Coverage.area_mask(self) -> List<Bool> {
  var in_area = List.filled(@cell_count, false)
  for span in @area {
    for cell in span.start..span.end { in_area[cell] = true }
  }

  in_area
}

pub type CellState =
  | outside  // It isn't part of the survey.
  | covered  // Verified photos show it from enough viewpoints.
  | waiting  // They will, if the crew's other photos arrive intact.
  | hole     // It needs another flight.

pub fn Coverage.assess(self) -> List<CellState> {
  counted = @tally(:counted)
  usable = @tally(:usable)
  in_area = @area_mask()
  List.filled_by(@cell_count, cell => {
    state_of(in_area[cell], counted[cell].size >= @views, usable[cell].size >= @views)
  })
}

table state_of(in_area: Bool, has_enough: Bool, could_have_enough: Bool) -> CellState {
  false | _     | _     => :outside
  true  | true  | _     => :covered
  true  | false | true  => :waiting
  true  | false | false => :hole
}
