import random
import system { FakeStdout }

test "the report names each doubtful answer, and the branches behind it" {
  var stdout = FakeStdout.new()
  with Console = edit stdout { main() }
  expect stdout.out.utf8_lossy().lines() == [
    "name: always answered, as text",
    "id: its kind differs between adult and not adult",
    "income: may be missing (if not employed)",
    "species: may be missing (if no pet)",
    "phone: never answered",
  ]
}

test "a loop's body is reported once, with what earlier passes may have done" {
  var answers = Answers.new()
  steps: List<Step> = [:repeat("pet", [:show("species"), :ask("species", :text)])]
  expect check(steps, edit answers) == ["species: may be missing (if no pet)"]
}

test "an answer that's given just before leaving a loop is known after it" {
  var answers = Answers.new()
  steps: List<Step> = [
    :repeat("pet", [:choose("dangerous", [:ask("permit", :text), :leave], []), :show("permit")]),
    :show("permit"),
  ]

  expect check(steps, edit answers)
    == ["permit: never answered", "permit: may be missing (if every pet listed)"]
}

test "a report inside a loop names a question that's asked later in its body" {
  var answers = Answers.new()
  steps: List<Step> = [
    :choose("adult", [:ask("id", :number)], [:ask("id", :text)]),
    :repeat("pet", [:show("id"), :ask("id", :text)]),
  ]

  expect check(steps, edit answers)
    == ["id: its kind differs between adult and not adult and each pet"]
}

fn draw_steps(edit rng: random.Rng, levels: Size) -> List<Step> {
  List.filled_by(rng.below(5), _ => {
    name = "q{rng.below(2)}"
    match rng.below(if levels > 0 { 16 } else { 12 }) {
      0..=4 => Step.ask(name, Kind.all[rng.below(2)])
      5..=9 => :show(name)
      10 => :stop
      11 => :leave
      12..=14 => :choose(
        "c{rng.below(1000)}",
        draw_steps(edit rng, levels - 1),
        draw_steps(edit rng, levels - 1),
      )
      else => :repeat("item {rng.below(1000)}", draw_steps(edit rng, levels - 1))
    }
  })
}

test "a loop's report is the one that many more passes would give" (seed: u32) {
  var rng = random.new(seed)
  for _ in 0..100 {
    var answers = Answers.new()
    for _ in 0..3 { _ = check(draw_steps(edit rng, 2), edit answers) }
    body = draw_steps(edit rng, 2)

    var patient = copy answers, expected = List<Text>()
    patient.fork("every pet listed")
    for _ in 0..6 {
      patient.fork("each pet")
      expected = check(body, edit patient, 1)
      _ = patient.join_pass("no pet", common_kind)
    }

    expect check([:repeat("pet", body)], edit answers) == expected
  }
}
