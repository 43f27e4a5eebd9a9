// Why taking the photos one viewpoint at a time finds all that each cell is seen from.
part of coverage

pub spec fn is_from(survey: Coverage, pool: Pool, viewpoint: Int, at: Int) -> Bool {
  survey.shots.get(at) is some(shot)
    and is_in_pool(survey, pool, shot)
    and shot.viewpoint == viewpoint
}

pub spec fn group_of(survey: Coverage, pool: Pool, viewpoint: Int, end: Int) -> [Int] {
  range_list(0, end).filter(at => is_from(survey, pool, viewpoint, at))
}
