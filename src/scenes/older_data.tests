// A survey that was saved before `ERR ambiguous` existed (see src/state_older.stet).
import tasks
import server/scenarios { start }
import ../main
import ./helpers { cell_sample, send, sign_in }

with scenarios

// A store that was saved by a build that had no ERR ambiguous. Ann's survey of one cell has a at
// 0,0 and b at 200,0 as one viewpoint, and c at 201,0 as another, and its list is complete.
const old_data = embed "../../test/old-data/"

fn with_old_data(scenario: fn()) {
  main.run_scene(helpers.settings, autostart: false, () => {
    for (name, bytes) in old_data { scenarios.write_file("data/{name}", bytes) }
    start([])
    sign_in("ann")
    scenario()
  })
}

test "an older survey keeps its viewpoints, and new photos are checked against all of them" {
  with_old_data(() => {
    expect send("REPORT s") == "OK uploading 0 1 0 0"
    expect send(cell_sample("d", east: 100).line()) == "ERR ambiguous"
    expect send(cell_sample("e", east: -100).line()) == "ERR ambiguous"
    expect send("REPORT s") == "OK uploading 0 1 0 0"
    expect send(cell_sample("f", east: 401).line()) == "OK sharp"
  })
}

test "an older survey's photo keeps its viewpoint when its size is corrected" {
  with_old_data(() => {
    expect send("LOST s a\nLOST s c") == "OK\nOK"
    expect send(cell_sample("c", east: 201).with_size(2).line()) == "OK sharp"
    expect send("RETRY s c\nRISK s 1") == "OK\nOK wait 1 2 3 1\nwatch 0,0 100,100"
  })
}

test "an older survey's risk goes by the viewpoints that it was saved with" {
  with_old_data(() => {
    expect send("RISK s 1") == "OK wait 1 3 3 1\nwatch 0,0 100,100"
    expect send("NEXT s 1") == "SEND a 0 1"
    expect send("LOST s c\nRISK s 1") == "OK\nOK fly 0 0 0 0"
  })
}

test "an older survey's limit can be lowered, and its photos keep their viewpoints" {
  with_old_data(() => {
    expect send("LIMIT s 45\nREPORT s") == "OK 0\nOK uploading 0 1 0 0"
    expect send(cell_sample("d", east: 401, sharpness: 45).line()) == "OK blurry"
    expect send(cell_sample("e", east: 100, sharpness: 40).line()) == "OK blurry"
    expect send("LIMIT s 39\nLIMIT s 40") == "ERR ambiguous\nOK 1"
    expect send("LISTED s 5\nLOST s c\nREPORT s") == "OK\nOK\nOK uploading 0 1 0 0"
    expect send("LOST s a\nLOST s b\nRETRY s c") == "OK\nOK\nOK"
    expect send("REPORT s") == "OK refly 0 0 1 1\nstrip 0,0 100,100"
  })
}

test "whatever fails as two photos are added to an older survey, its old photos still take part" {
  set_time_limit(120s)
  with_old_data(() => {
    sign_in("other")
    replies = simulate(
      () => tasks.all(
        () => send(cell_sample("e", east: -100).line()),
        () => send(cell_sample("f", east: 401).line(), "other"),
      )
    )
    scenarios.wait(10s)  // A request may still be saving after its connection has gone.
    expect not replies.0.starts_with("OK") and replies.1 != "ERR ambiguous"

    sign_in("again")
    expect send(cell_sample("e", east: -100).line(), "again") == "ERR ambiguous"
    expect send(cell_sample("f", east: 401).line(), "again") == "OK sharp"
    expect send(cell_sample("g", east: 402).line(), "again") == "ERR ambiguous"
    expect send("LISTED s 4\nREPORT s", "again") == "OK\nOK uploading 0 1 0 0"
  })
}
