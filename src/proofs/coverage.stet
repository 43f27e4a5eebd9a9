// Why a tally, which stops at the viewpoints that a cell needs, agrees with a full count.
part of coverage

pub spec fn is_from(survey: Coverage, pool: Pool, viewpoint: Int, at: Int) -> Bool {
  survey.shots.get(at) is some(shot)
    and is_in_pool(survey, pool, shot)
    and shot.viewpoint == viewpoint
}

pub spec fn group_of(survey: Coverage, pool: Pool, viewpoint: Int, end: Int) -> [Int] {
  range_list(0, end).filter(at => is_from(survey, pool, viewpoint, at))
}

spec fn with_viewpoint(seen: [Viewpoint], viewpoint: Viewpoint, needed: Int) -> [Viewpoint] {
  if seen.size < needed and not seen.has(viewpoint) { seen + [viewpoint] } else { seen }
}

// Whether the shot's viewpoint has been added to the cells that `is_done`, and to no others.
spec fn is_added(
  before: [Seen],
  after: [Seen],
  shot: Shot,
  needed: Int,
  is_done: fn(Int) -> Bool,
) -> Bool {
  after.size == before.size and every cell, seen in after {
    seen.list()
      == if is_done(cell) {
        with_viewpoint(before[cell].list(), shot.viewpoint, needed)
      } else {
        before[cell].list()
      }
  }
}

// A cell's tally after the first `count` shots.
spec fn first_viewpoints(survey: Coverage, pool: Pool, cell: Int, count: Int) -> [Viewpoint] {
  if count <= 0 or count > survey.shots.size { return [] }
  earlier = first_viewpoints(survey, pool, cell, count - 1)
  shot = survey.shots[count - 1]
  if is_in_pool(survey, pool, shot) and has_cell(shot.footprint, cell) {
    with_viewpoint(earlier, shot.viewpoint, survey.views)
  } else {
    earlier
  }
}

proof fn first_viewpoints_are_real(survey: Coverage, pool: Pool, cell: Int, count: Int) {
  require 0 <= count <= survey.shots.size

  spec found = first_viewpoints(survey, pool, cell, count)
  claim found.size <= survey.views
  claim found.all_distinct(viewpoint => viewpoint)
  claim every viewpoint in found { is_seen_from(survey, pool, cell, viewpoint) }
  claim found.size == survey.views or every at in 0..count {
    if is_in_pool(survey, pool, survey.shots[at]) and has_cell(survey.shots[at].footprint, cell) {
      found.has(survey.shots[at].viewpoint)
    }
  }

  if count > 0 { first_viewpoints_are_real(survey, pool, cell, count - 1) }
}

proof fn distinct_viewpoints_count(found: [Viewpoint]) {
  require found.all_distinct(viewpoint => viewpoint)
  claim range_list(0, 1 << 16).count(number => is_among(found, number)) == found.size

  if found.last() is some(last) {
    earlier = found[..found.size - 1]
    distinct_viewpoints_count(earlier)
    count_differs_at(
      range_list(0, 1 << 16),
      last,
      number => is_among(found, number),
      number => is_among(earlier, number),
    )
  }
}

spec fn is_among(found: [Viewpoint], number: Int) -> Bool {
  any viewpoint in found { viewpoint == number }
}

proof fn tally_is_right(survey: Coverage, pool: Pool, cell: Int, seen: Seen) {
  require seen.list() == first_viewpoints(survey, pool, cell, survey.shots.size)
  claim is_tally_of(survey, pool, cell, seen)

  first_viewpoints_are_real(survey, pool, cell, survey.shots.size)
  distinct_viewpoints_count(seen.list())
}
