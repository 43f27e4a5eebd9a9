// Crews that take random steps, beside the plain model in model.tests.
import random
import server/scenarios { close, power_loss, read_file, start }
import ./helpers { Sample, number_in, send, send_bytes, sign_in, with_field, with_server }
import ./model { Model }

with scenarios

type Step = list | lower | lose | find | ask | ask_with_margin | upload | misread | lose_power

// Most steps move a survey on, so that a run gets as far as a sufficient set.
const steps: List<Step> = [
  :list,
  :list,
  :list,
  :list,
  :ask,
  :ask,
  :ask,
  :ask,
  :ask_with_margin,
  :ask_with_margin,
  :upload,
  :upload,
  :upload,
  :upload,
  :lower,
  :lose,
  :find,
  :find,
  :misread,
  :lose_power,
]

// There are few names and contents, so that surveys share them, and some files are copies.
fn draw_photo(edit rng: random.Rng, model: Model) -> Sample {
  name = "{rng.below(10)}.jpg"
  if rng.below(4) == 0 and rng.choice(model.files) is some(original) {
    return Sample { ..original.photo, name }
  }

  Sample {
    survey: model.name,
    name,
    contents: "{rng.below(10)}".repeat([1, 1, 2, 2, 3, 65_537][rng.below(6)]),
    north: rng.below(12) * 100,
    first: rng.below(3) / 2,
    last: 3 - rng.below(5) / 2,
    sharpness: [38, 40, 45, 50, 51, 51, 90, 90, 90, 90, 90, 90][rng.below(12)],
  }
}

// Sends a line as the crew whose survey this is.
fn Model.ask(self, line: Str) -> Text { send(line, @crew) }

fn take_step(edit model: Model, step: Step, photo: Sample, margin: Int, is_complete: Bool) {
  match step {
    :list => {
      expect model.ask(photo.line()) == model.add(photo)
      count = model.files.size + if is_complete { 0 } else { 1 }
      expect model.ask("LISTED {model.name} {count}") == model.finish_list(count)
    }
    :lower => {
      limit = min(photo.sharpness, model.limit + 1)  // It's often a tie, or just too high.
      expect model.ask("LIMIT {model.name} {limit}") == model.lower_limit(limit)
      expect model.ask(model.line()) == "OK 4"
    }
    :lose =>
      expect model.ask("LOST {model.name} {photo.name}") == model.set_status(photo.name, "lost")
    :find =>
      expect model.ask("RETRY {model.name} {photo.name}") == model.set_status(photo.name, "listed")
    :ask => expect model.ask("NEXT {model.name}") == model.next()
    :ask_with_margin => expect model.ask("NEXT {model.name} {margin}") == model.next(margin)
    :upload | :misread => {
      var sent = copy model.upload?.photo else photo
      if step is :misread { sent.contents = "?".repeat(sent.contents.size) }
      piece = sent.piece(model.upload?.received.size else 0)
      expect send_bytes(piece, model.crew) == model.receive(sent)
    }
    :lose_power => {
      power_loss()
      start([])
      for crew in ["ann", "bo"] {
        close(crew)
        sign_in(crew, crew)
      }
    }
  }
}

// Each survey's model knows nothing of the others, so this also fails if a reply depends on one.
test "every reply and every saved photo agrees with a plain model of its survey" (seed: u64) {
  set_time_limit(120s)
  with_server(() => {
    sign_in("bo", "bo")
    var rng = random.new(seed)
    var models = [
      Model { crew: "ann", name: "field", views: 2, limit: 50 },
      Model { crew: "bo", name: "field", views: 2, limit: 40 },
      Model { crew: "ann", name: "field2", views: 3, limit: 39 },
    ]
    for model in models { expect model.ask(model.line()) == "OK 4" }

    for _ in 0..150 {
      edit model = models[rng.below(5) / 2]
      photo = draw_photo(edit rng, model)
      margin = [1, 1, 2, 2, 3, 8][rng.below(6)]
      take_step(
        edit model,
        steps[rng.below(steps.size)],
        photo,
        margin,
        is_complete: rng.below(8) > 0,
      )
      expect model.ask("FILES {model.name}\nREPORT {model.name}")
        == "{model.list_files()}\n{model.report()}"
      expect model.ask("RISK {model.name} {margin}") == model.risk(margin)
    }

    power_loss()
    for model in models {
      for file in model.files {
        kept = read_file("data/photos/{model.crew}/{model.name}/{file.photo.name}")
        expect kept == if file.status == "verified" { file.photo.contents } else { none }
      }
    }
  })
}

// Returns the piece that a `SEND` reply asks for.
fn Model.piece_for(self, reply: Str) -> Text {
  ["SEND", name, _, _] = reply.words().list() else panic("nothing was asked for")
  file = @files.first_where(file => file.photo.name == name) else panic("it isn't listed")
  file.photo.piece(number_in(reply, 2))
}

// This goes only by what the server itself says, and not by the model's idea of risk.
test "a wait ends within RISK's files and bytes, and then the margin opens no hole" (seed: u64) {
  set_time_limit(120s)
  with_field([], () => {
    var rng = random.new(seed), model = Model { crew: "ann", name: "field", views: 2, limit: 50 }
    margin = 1 + rng.below(3)
    for _ in 0..12 {
      take_step(edit model, :list, draw_photo(edit rng, model), margin, is_complete: true)
    }

    for _ in 0..rng.below(3) {
      request = send("NEXT field")
      if request.starts_with("SEND") { _ = send_bytes(model.piece_for(request)) }
    }

    advice = send("RISK field {margin}")
    var files = number_in(advice, 3), bytes = number_in(advice, 4)
    while send("RISK field {margin}").starts_with("OK wait") {
      request = send("NEXT field {margin}")
      files -= Int(send_bytes(model.piece_for(request)) == "OK verified")
      bytes -= number_in(request, 3)
      expect files >= 0 and bytes >= 0
    }

    holes = number_in(send("REPORT field"), 4)
    var listed = send("FILES field")
      .lines()
      .filter_map(line => line.strip_suffix(" listed").map(name => "{name}"))
    rng.shuffle(edit listed)
    for name in listed.first_items(margin) { expect send("LOST field {name}") == "OK" }
    expect number_in(send("REPORT field"), 4) == holes
  })
}

// This goes only by what the server itself says, and not by the model's idea of a viewpoint.
test "lowering the limit opens no hole, uncovers no cell, and leaves every file as it was" (
  seed: u64,
) {
  set_time_limit(120s)
  with_field([], () => {
    var rng = random.new(seed), model = Model { crew: "ann", name: "field", views: 2, limit: 50 }
    for _ in 0..8 {
      take_step(edit model, :list, draw_photo(edit rng, model), 1, is_complete: true)
    }

    for limit in [49, 44, 39, 0] {
      for step in [Step.ask, :upload] {
        take_step(edit model, step, draw_photo(edit rng, model), 1, is_complete: true)
      }

      (before, files) = (send("REPORT field"), send("FILES field"))
      expect send("LIMIT field {limit}") == model.lower_limit(limit)
      after = send("REPORT field")
      expect number_in(after, 2) == number_in(before, 2)
      expect number_in(after, 4) <= number_in(before, 4)
      expect send("FILES field") == files
    }
  })
}

// A few files of three photos, each listed with its true size or a wrong one. Now and then another
// detail is wrong too.
fn draw_mislisted_photo(edit rng: random.Rng) -> Sample {
  number = rng.below(3)
  Sample {
    name: "{(2 * number + rng.below(3)) % 6}.jpg",
    contents: "{number}".repeat([2, 3, 65_537][number]),
    north: [0, 100, 900][number],
    sharpness: if rng.below(10) == 0 { 45 } else { 90 },
    size_error: rng.below(3) - 1,
  }
}

test "no wrong size costs a photo that the crew has, and no correction a verified one" (seed: u64) {
  set_time_limit(120s)
  with_field([], () => {
    sign_in("bo", "bo")
    var rng = random.new(seed), model = Model { crew: "ann", name: "field", views: 2, limit: 50 }
    choices = [Step.list, :list, :list, :lose, :lose, :find, :ask, :upload, :upload, :lose_power]
    for _ in 0..60 {
      step = choices[rng.below(choices.size)]
      take_step(edit model, step, draw_mislisted_photo(edit rng), 1, is_complete: true)
      expect send("FILES field\nRISK field 1") == "{model.list_files()}\n{model.risk(1)}"
    }

    // The crew now puts each size right, and sends what it's asked for.
    (photos, verified) = (model.files.map(file => file.photo), copy model.verified())
    unsent = photos.filter(photo => not verified.any(file => file.photo.contents == photo.contents))
    for photo in unsent { expect send("LOST field {photo.name}") == "OK" }
    for edit file in model.files { file.photo.size_error = 0 }
    for photo in unsent {
      expect send(Sample { ..photo, size_error: 0 }.line()).starts_with("OK")
      expect send("RETRY field {photo.name}") == "OK"
    }

    expect send("LISTED field {photos.size}\nLIMIT field 0").starts_with("OK\nOK")
    while send("NEXT field").starts_with("SEND") {
      expect send_bytes(model.piece_for(send("NEXT field"))) is "OK more" | "OK verified"
    }

    has_both = photos.any(photo => photo.north < 900) and photos.any(photo => photo.north == 900)
    expect send("NEXT field") == if has_both { "DONE sufficient" } else { "DONE refly" }
    for file in verified {
      expect send("FILES field").contains("\n{file.photo.name} verified")
      expect read_file("data/photos/ann/field/{file.photo.name}") == file.photo.contents
    }
  })
}
