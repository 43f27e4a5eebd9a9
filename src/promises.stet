// What a report and a plan say about a survey, in terms of its saved files and its outline. Nothing
// calls this code. It joins the claims on `snapshots.read` to those on the report and the planner.
part proofs/promises

import ./coverage { Coverage, Pool, Shot, is_seen_from, is_short, view_count }
import ./grid { has_cell }
import ./ground
import ./photos { File, Photo }
import ./planner
import ./report
import ./risk { Margin }
import ./snapshots { Snapshot }
import ./state { State }
import ./strips
import ./surveys { Requirements, SurveyId }

// One survey, as it's saved.
pub spec data Saved { state: State, id: SurveyId, requirements: Requirements, layout: grid.Grid }

spec fn Saved.is_read_as(self, snapshot: Snapshot) -> Bool {
  snapshot.is_of(@state, @id)
    and @state.saved_survey(@id) == @requirements
    and snapshot.layout == @layout
}

spec fn Saved.is_current(self) -> Bool {
  @state.saved_survey(@id) == @requirements and @layout == grid.of(@requirements)
}

spec fn Saved.needs(self, cell: Int) -> Bool {
  0 <= cell < @layout.columns * @layout.rows
    and ground.holds_some_of(ground.edges(@requirements.area), @layout.square_of(cell))
}

spec fn Saved.shows(self, file: File, cell: Int, viewpoint: Int) -> Bool {
  @state.has_file(@id, file)
    and @state.saved_photo(@id, file.checksum) is some(photo)
    and photo.description.sharpness > @requirements.sharpness_limit
    and has_cell(photo.footprint, cell)
    and photo.viewpoint == viewpoint
}

spec fn is_in(pool: Pool, file: File) -> Bool {
  file.status is :verified or (pool is :usable and file.status is :listed)
}

spec fn Saved.is_seen_from(self, pool: Pool, cell: Int, viewpoint: Int) -> Bool {
  any file: File { is_in(pool, file) and @shows(file, cell, viewpoint) }
}

spec fn Saved.is_short(self, pool: Pool, cell: Int) -> Bool {
  @needs(cell)
    and range_list(0, 1 << 16).count(viewpoint => @is_seen_from(pool, cell, viewpoint))
      < @requirements.views
}

pub proof fn report_is_true(saved: Saved, snapshot: Snapshot) {
  require saved.is_read_as(snapshot)

  spec columns = saved.layout.columns
  spec cells = columns * saved.layout.rows

  // **The verdict.**
  claim if report.of(snapshot) returns told {
    (told.verdict is :sufficient) == (every cell in 0..cells { not saved.is_short(:counted, cell) })
      and (told.verdict is :refly) == any cell in 0..cells { saved.is_short(:usable, cell) }
  }

  // **The strips.** They're the cells that all the usable files couldn't cover enough.
  claim if report.of(snapshot) returns told {
    every row: Size {
      every column: Size {
        strips.has_square(told.strips, column, row)
          == (column < columns and saved.is_short(:usable, row * columns + column))
      }
    }
  }

  // **The set.** It has only verified files, and by itself it has every view that was counted.
  claim if report.of(snapshot) returns told {
    every name in told.set {
      any file: File {
        saved.state.has_file(saved.id, file) and file.name == name and file.status is :verified
      }
    }
  }

  claim if report.of(snapshot) returns told {
    every cell in 0..cells {
      every viewpoint in 0..1 << 16 {
        if told.verdict is :sufficient and saved.is_seen_from(:counted, cell, viewpoint) {
          any file: File {
            told.set.has(file.name)
              and file.status is :verified
              and saved.shows(file, cell, viewpoint)
          }
        }
      }
    }
  }

  same_coverage(saved, snapshot)
}

spec fn Saved.can_be_sent(self, file: File) -> Bool {
  @state.has_file(@id, file)
    and file.status is :listed
    and @state.saved_photo(@id, file.checksum) is some(photo)
    and photo.description.sharpness > @requirements.sharpness_limit
}

spec fn Saved.gains_from(self, photo: Photo, cell: Int) -> Bool {
  has_cell(photo.footprint, cell)
    and @is_short(:counted, cell)
    and not @is_seen_from(:counted, cell, photo.viewpoint)
}

// The missing coverage that a file would add.
spec fn Saved.worth(self, file: File) -> Int {
  photo = @state.saved_photo(@id, file.checksum) else return 0
  range_list(0, @layout.columns * @layout.rows).count(cell => @gains_from(photo, cell))
}

pub proof fn choice_is_best(saved: Saved, snapshot: Snapshot, margin: Margin?) {
  require saved.is_read_as(snapshot)

  // **The best file.** It adds something. Without a margin, no other that the crew could send would
  // add more.
  claim if planner.choose(snapshot.coverage, margin) returns some(at) {
    at < snapshot.files.size
      and saved.can_be_sent(snapshot.files[at])
      and saved.worth(snapshot.files[at]) > 0
      and every file: File {
        if margin is none and saved.can_be_sent(file) {
          saved.worth(file) <= saved.worth(snapshot.files[at])
        }
      }
  }

  // **No early stop.** Once nothing is asked for, every cell is covered or a hole.
  claim if planner.choose(snapshot.coverage, margin) returns none {
    every cell in 0..saved.layout.columns * saved.layout.rows {
      if saved.is_short(:counted, cell) { saved.is_short(:usable, cell) }
    }
  }

  prove every at in 0..snapshot.files.size {
    saved.worth(snapshot.files[at]) == planner.worth(snapshot.coverage, snapshot.coverage.shots[at])
      and saved.can_be_sent(snapshot.files[at])
        == planner.can_be_sent(snapshot.coverage, snapshot.coverage.shots[at])
  } by {
    same_worth(saved, snapshot, at)
  }

  prove every file: File {
    if saved.can_be_sent(file) and saved.worth(file) > 0 {
      any at in 0..snapshot.files.size {
        saved.can_be_sent(snapshot.files[at])
          and saved.worth(snapshot.files[at]) == saved.worth(file)
      }
    }
  } by {
    a_copy_stands_in(saved, snapshot, file)
  }
}

// **A lower limit does no harm.** It opens no hole, and a cell that was covered still is.
// `State.lower_limit` claims what this requires of the two states.
pub proof fn lower_limit_opens_no_hole(before: Saved, after: Saved, pool: Pool, cell: Int) {
  require after.state.keeps_files_of(before.state) and after.id == before.id
  require before.is_current() and after.is_current()
  claim if after.is_short(pool, cell) { before.is_short(pool, cell) }

  prove every viewpoint in 0..1 << 16 {
    if before.is_seen_from(pool, cell, viewpoint) { after.is_seen_from(pool, cell, viewpoint) }
  }
}

// ## Why a wait ends

// **A helper comes next.** While any cell is at risk, the planner asks for a photo that helps.
pub proof fn choice_helps(coverage: Coverage, margin: Margin, cell: Int) {
  require 0 <= cell < coverage.cell_count and risk.is_at_risk(coverage, margin, cell)
  claim if planner.choose(coverage, margin) returns choice {
    choice is some(at) and planner.helps(coverage, margin, coverage.shots[at])
  }

  some_photo_helps(coverage, margin, cell)
}

// Whether one file of the photo at `at` has been verified, and nothing else has changed.
spec fn has_arrived(before: Coverage, after: Coverage, at: Int) -> Bool {
  identical(after, Coverage { ..before, shots: after.shots })
    and after.shots.size == before.shots.size
    and before.shots.get(at) is some(sent)
    and sent.availability is :pending
    and every other, shot in before.shots {
      after.shots[other]
        == if other == at {
          Shot { ..sent, availability: :verified, listed_files: sent.listed_files - 1 }
        } else {
          shot
        }
    }
}

// **The helpers run out.** A photo that arrives no longer helps, and no other starts to.
pub proof fn arrival_needs_no_more(before: Coverage, after: Coverage, margin: Margin, at: Int) {
  require has_arrived(before, after, at)
  claim every other, shot in after.shots {
    if planner.helps(after, margin, shot) {
      other != at and planner.helps(before, margin, before.shots[other])
    }
  }

  prove every cell in 0..after.cell_count {
    if risk.is_at_risk(after, margin, cell) { risk.is_at_risk(before, margin, cell) }
  } by {
    arrival_adds_no_risk(before, after, margin, at, cell)
  }

  prove every shot in after.shots {
    planner.cells_helped(after, margin, shot) <= planner.cells_helped(before, margin, shot)
  }
}
