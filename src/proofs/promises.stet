// Why counting a snapshot's shots is the same as counting all of the survey's saved files.
part of promises

proof fn same_viewpoints(saved: Saved, survey: Snapshot, pool: Pool, cell: Int, viewpoint: Int) {
  require saved.is_read_as(survey)
  claim coverage.is_seen_from(survey.coverage, pool, cell, viewpoint)
    == saved.is_seen_from(pool, cell, viewpoint)
  claim saved.is_seen_from(pool, cell, viewpoint)
    == any file in survey.files { is_in(pool, file) and saved.shows(file, cell, viewpoint) }

  prove every at, file in survey.files {
    (is_in(pool, file) and saved.shows(file, cell, viewpoint))
      == (coverage.is_in_pool(survey.coverage, pool, survey.coverage.shots[at])
        and has_cell(survey.coverage.shots[at].footprint, cell)
        and survey.coverage.shots[at].viewpoint == viewpoint)
  }
}

proof fn same_count(saved: Saved, survey: Snapshot, pool: Pool, cell: Int) {
  require saved.is_read_as(survey) and 0 <= cell < survey.coverage.cell_count
  claim saved.is_short(pool, cell)
    == (has_cell(survey.coverage.area, cell)
      and coverage.view_count(survey.coverage, pool, cell) < survey.coverage.views)

  prove every viewpoint in 0..1 << 16 {
    coverage.is_seen_from(survey.coverage, pool, cell, viewpoint)
      == saved.is_seen_from(pool, cell, viewpoint)
  } by {
    same_viewpoints(saved, survey, pool, cell, viewpoint)
  }
}

proof fn same_coverage(saved: Saved, survey: Snapshot) {
  require saved.is_read_as(survey)
  claim every pool: Pool {
    every cell in 0..survey.coverage.cell_count {
      saved.is_short(pool, cell) == report.is_short(survey.coverage, pool, cell)
    }
  } by {
    same_count(saved, survey, pool, cell)
  }

  claim every cell in 0..survey.coverage.cell_count {
    every viewpoint in 0..1 << 16 {
      saved.is_seen_from(:counted, cell, viewpoint) == any file in survey.files {
        file.status is :verified and saved.shows(file, cell, viewpoint)
      }
    }
  } by {
    same_viewpoints(saved, survey, :counted, cell, viewpoint)
  }
}
