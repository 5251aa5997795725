import system { FakeStdout }

test "the report names each doubtful answer, and the branches behind it" {
  var stdout = FakeStdout.new()
  with Console = edit stdout { main() }
  expect stdout.out.utf8_lossy().lines() == [
    "name: always answered, as text",
    "id: its kind differs between adult and not adult",
    "income: may be missing (if not employed)",
    "species: may be missing (if no pet)",
    "phone: never answered",
  ]
}

test "a loop's body is reported once, with what earlier passes may have done" {
  var answers = Answers.new()
  steps: List<Step> = [:repeat("pet", [:show("species"), :ask("species", :text)])]
  expect check(steps, edit answers) == ["species: may be missing (if no pet)"]
}

test "an answer that's given just before leaving a loop is known after it" {
  var answers = Answers.new()
  steps: List<Step> = [
    :repeat("pet", [:choose("dangerous", [:ask("permit", :text), :leave], []), :show("permit")]),
    :show("permit"),
  ]

  expect check(steps, edit answers)
    == ["permit: never answered", "permit: may be missing (if every pet listed)"]
}

test "a report inside a loop names a question that's asked later in its body" {
  var answers = Answers.new()
  steps: List<Step> = [
    :choose("adult", [:ask("id", :number)], [:ask("id", :text)]),
    :repeat("pet", [:show("id"), :ask("id", :text)]),
  ]

  expect check(steps, edit answers)
    == ["id: its kind differs between adult and not adult and each pet"]
}
