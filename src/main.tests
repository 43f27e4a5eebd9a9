// A scene runs the real main on a simulated network, disk and clock. These are about whether it
// starts. The others are in scenes/, with a file for each subject.
import file_details
import io
import server/scenarios { close, send_sigterm, start }
import ./scenes/helpers {
  Sample, field_line, sample, send, send_bytes, sign_in, upload_each, with_list,
}

with scenarios

// Only this file can name `main`, so the scenes in other files run it through this.
pub fn run_scene(settings: [Str], autostart: Bool = true, scene: fn()) {
  scenarios.run(main, autostart: autostart, settings: settings, scene)
}

// ## Crews

test "the server doesn't start if a crew's name can't be a folder's" {
  tokens = "TOKENS={each("a/b", "Ann")}:0123456789abcdef"
  scenarios.run(main, autostart: false, settings: [tokens], () => {
    expect scenarios.run_command("--listen 127.0.0.1:8090").exit_code == 2
  })
}

test "the server doesn't start if two crews have the same token" {
  tokens = "TOKENS=ann:0123456789abcdef,bo:0123456789abcdef"
  scenarios.run(main, autostart: false, settings: [tokens], () => {
    expect scenarios.run_command("--listen 127.0.0.1:8090").exit_code == 2
  })
}

// ## Links in the data folder

// Stops a server that has a sufficient set for the field, and then runs `scenario`.
fn with_saved_photos(scenario: fn() fails io.Error) {
  photos = [sample("a", 0), sample("b", 900)]
  with_list(photos, () => {
    upload_each("NEXT field", photos)
    send_sigterm()
    close("ann")
    scenario()
  })
}

// Moves a folder, and leaves a link to it. `to` is absolute, and the server runs in /here.
fn move_and_link(folder: Path, to: Path) {
  io.rename(folder, to)
  file_details.make_symlink(to, folder)
}

fn expect_refusal_to_start() {
  ended = scenarios.start_command("--listen 127.0.0.1:8090")
  expect ended.wait_for_exit(10s) == 2
  expect ended.stdout() == ""
  expect ended.stderr().contains("data/photos")
  expect ended.stderr().contains("move or link the whole data folder")
}

fn expect_to_keep_photos() {
  start([])
  sign_in("ann")
  expect send("NEXT field") == "DONE sufficient"
  c = Sample { ..sample("c", 0), survey: "new" }
  expect send_bytes("{field_line("new")}\n{c.line()}\nLISTED new 1\nNEXT new\n{c.piece()}")
    == "OK 4\nOK sharp\nOK\nSEND c 0 1\nOK verified"
}

test "the server doesn't start with its photo folder linked elsewhere, but does with all its data" {
  with_saved_photos(() => {
    move_and_link("data/photos", "/here/elsewhere")
    expect_refusal_to_start()

    io.remove("data/photos")
    io.rename("/here/elsewhere", "data/photos")
    move_and_link("data", "/here/elsewhere")
    expect_to_keep_photos()
  })
}

test "the server doesn't start if any folder of photos is a link out of the data folder" {
  folder: Path = each("data/photos", "data/photos/ann", "data/photos/ann/field")
  with_saved_photos(() => {
    move_and_link(folder, "/here/data2")
    if each(false, true) { io.remove_tree("data2") }  // as when its disk isn't mounted
    expect_refusal_to_start()
  })
}

test "a folder of photos may be a link to another beside it" {
  (folder, beside): (Path, Path) = each(
    ("data/photos", "/here/data/moved"),
    ("data/photos/ann", "/here/data/photos/moved"),
    ("data/photos/ann/field", "/here/data/photos/ann/moved"),
  )

  (a, b) = (sample("a", 0), sample("b", 900))
  with_list([a, b], () => {
    upload_each("NEXT field", [a])
    send_sigterm()
    move_and_link(folder, beside)
    start([])
    close("ann")
    sign_in("ann")
    upload_each("NEXT field", [b])
    expect io.read_text("data/photos/ann/field/b") == "b"  // `read_file` follows no links.
  })
}

test "a finished survey's folder may be a link to anywhere in the data folder" {
  with_saved_photos(() => {
    move_and_link("data/photos/ann/field", "/here/data/moved")
    expect_to_keep_photos()
  })
}
