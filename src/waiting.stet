// What a request waits for before it's carried out: its survey's lock, and then a turn.
//
// The *lock* keeps one survey from changing while `NEXT` plans. A plan is made again if its survey
// has changed, so a run of changes could otherwise keep `NEXT` from ever answering.
//
// A *turn* shares the server fairly, by limiting how many of one crew's requests run at once,
// whichever surveys they're for.
import server/slots
import ./protocol { Command }
import ./surveys { SurveyId }

// The lock comes first, so that a request that's waiting for it leaves its turn to another. `run`
// mustn't wait for the network, or a slow or dead link could keep both.
pub fn with_lock_and_turn<E>(
  id: SurveyId,
  command: Command,
  run: fn() -> Text fails E | NoAnswer,
) -> Text {
  with_lock(id, hold_for(command), () => with_turn(id.crew, run))
}

// ## A survey's lock

// How a request holds the lock, which is a readers-writer lock with `NEXT` as its writer.
type Hold =
  | alone     // It waits for all the other holders, and they wait for it.
  | together  // Any number of these may hold it at once.
  | not_held

// A piece needs no lock, since none is accepted between uploads, which is when plans are made.
table hold_for(command: Command) -> Hold {
  :next(_)                                        => :alone
  :photo(_) or :limit(_) or :lost(_) or :retry(_) => :together
  :survey(_) or :listed(_) or :piece(_)           => :not_held
  :files or :report or :risk(_)                   => :not_held
}

// The lock is a semaphore with more permits than there could be requests. To hold it alone is to
// take them all.
const all_permits = 1 << 30

fn with_lock<E>(id: SurveyId, hold: Hold, run: fn() -> Text fails E | NoAnswer) -> Text {
  permits = match hold {
    :alone => all_permits
    :together => 1
    :not_held => return run()
  }

  slots.run_when_free_by_size("survey {id.crew}/{id.name}", permits, all_permits, forever, run)
    else fail NoAnswer {}
}

// ## A crew's turns

// With two, a report needn't wait for a photo's save.
const turns_per_crew = 2

fn with_turn<E>(crew: Str, run: fn() -> Text fails E | NoAnswer) -> Text {
  slots.run_when_free("crew {crew}", () => turns_per_crew, forever, run) else fail NoAnswer {}
}
