import ./coverage { Availability }
import ./grid { Span }
import ./sketches { Needed, Sketch, coverage_of }
import ./spots { Viewpoint }

fn listed(viewpoint: Viewpoint, files: Size = 1) -> Shot {
  footprint = [Span { start: 0, end: 1 }]
  Shot { availability: :pending, listed_files: files, size: 1, sharpness: 51, viewpoint, footprint }
}

fn verified(viewpoint: Viewpoint) -> Shot { Shot { ..listed(viewpoint), availability: :verified } }

// The smallest margin at which a survey's only cell is at risk.
fn first_margin(shots: [Shot], views: ViewCount = 2) -> Int? {
  area = [Span { start: 0, end: 1 }]
  coverage = Coverage { cell_count: 1, area, views, sharpness_limit: 50, shots }
  [1, 2, 3, 4, 5, 6, 7, 8].first_where(margin => cells_at_risk(coverage, margin)[0])
}

test "a covered cell or a hole is never at risk" {
  expect first_margin([verified(1), verified(2), listed(3)]) == none
  expect first_margin([listed(1), listed(1)]) == none
  expect first_margin([]) == none
}

test "a copy, or another photo from the viewpoint, is one more file that would have to fail" {
  expect first_margin([verified(1), listed(2)]) == 1
  expect first_margin([verified(1), listed(2, files: 2)]) == 2
  expect first_margin([listed(2, files: 2), verified(1), listed(2)]) == 3
  expect first_margin([verified(1), listed(1), listed(2), Shot { ..listed(2), sharpness: 50 }]) == 1
}

test "the viewpoints with the fewest files fail first, in whatever order they come" {
  files = each([5, 1, 2], [1, 2, 5], [2, 5, 1])
  expect first_margin([listed(1, files[0]), listed(2, files[1]), listed(3, files[2])]) == 3
}

test "the largest margin, number of views and number of copies are counted exactly" {
  expect first_margin(List.filled_by(15, i => listed(Viewpoint(i))), views: 8) == 8
  expect first_margin(List.filled_by(16, i => listed(Viewpoint(i))), views: 8) == none
  expect first_margin([listed(0, files: 8), listed(19_999, files: 19_992)]) == 8
  expect first_margin([listed(0, files: each(9, 256, 257)), verified(1)]) == none
  expect first_margin(List.filled(257, listed(0)) + [verified(1)]) == none
}

test "the cells at risk agree with a trial of each set of viewpoints" (
  area: [Bool; 6],
  views: Needed,
  photos: List<Sketch>,
  margin: Margin,
) {
  expect cells_at_risk(coverage_of(area, views, photos), margin)
    == List.filled_by(6, cell => area[cell] and sketches.is_at_risk(cell, photos, views, margin))
}
