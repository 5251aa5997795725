import ./forkmap { ForkMap }

type Answers = ForkMap<Text, Int, Text>

fn larger(_key: Text, a: Int, b: Int) -> Int { max(a, b) }

// Walks an if-else that sets "age" only in its first branch.
fn ask_age_if(edit map: Answers, condition: Str) {
  map.fork("{condition}")
  map.set("age", 1)
  map.next_branch("not {condition}")
  map.join(larger)
}

test "the innermost branches are blamed, and a dead one isn't" {
  var map = Answers.new()
  map.fork("member")
  ask_age_if(edit map, "willing")
  map.next_branch("guest")
  map.set("age", 2)
  map.next_branch("banned")
  map.mark_dead()
  map.join(larger)
  expect map.blame("age") == Blame { set_by: ["willing", "guest"], missing_in: ["not willing"] }
}

test "blame lasts through later decisions, until the key is set again" {
  var map = Answers.new()
  ask_age_if(edit map, "driver")
  ask_age_if(edit map, "voter")
  expect map.blame("age")
    == Blame { set_by: ["driver", "voter"], missing_in: ["not driver", "not voter"] }

  map.set("age", 3)
  expect map.blame("age") == Blame { set_by: [], missing_in: [] }
}

test "a branch that unsets a key is blamed, and one that keeps it isn't" {
  var map = Answers.new()
  map.set("age", 1)
  map.fork("keeps")
  map.next_branch("withdraws")
  map.unset("age")
  map.join(larger)
  expect map.blame("age") == Blame { set_by: [], missing_in: ["withdraws"] }
  expect map.blame("never mentioned") == Blame { set_by: [], missing_in: [] }
}

test "a label that several branches have is given once" {
  var map = Answers.new()
  for _ in 0..3 { ask_age_if(edit map, "driver") }
  expect map.blame("age") == Blame { set_by: ["driver"], missing_in: ["not driver"] }
}

// Each round doubles the number of ways to reach the first join.
test "a history that several branches share is only read once" {
  var map = Answers.new()
  for _ in 0..100 {
    map.fork("left")
    ask_age_if(edit map, "driver")
    map.next_branch("right")
    ask_age_if(edit map, "voter")
    map.join(larger)
  }

  expect map.blame("age").set_by == ["driver", "voter"]
}

test "skipping a loop isn't blamed for a key that was set before it, and that its body unsets" {
  var map = Answers.new()
  map.set("age", 1)
  loop {
    map.fork("body")
    map.unset("age")
    if not map.join_pass("skipped", larger) { break }
  }

  expect map.get("age") == :possibly_set(1)
  expect map.blame("age").missing_in == ["body"]
}

test "skipping a loop is blamed for a key that may have been missing before it" {
  var map = Answers.new()
  ask_age_if(edit map, "driver")
  loop {
    map.fork("body")
    map.set("age", 2)
    if not map.join_pass("skipped", larger) { break }
  }

  expect map.blame("age").missing_in == ["not driver", "skipped"]
}
