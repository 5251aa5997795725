test "rolling back restores old values, drops new keys, and returns what it undid" {
  var map = UndoMap<Text, Int>.new()
  map.put("kept", 1)
  map.put("changed", 2)
  map.add_checkpoint()
  map.put("added", 3)
  map.put("changed", 4)
  map.put("changed", 5)
  expect map.roll_back().into_list() == [("added", 3), ("changed", 5)]
  expect map.entries == Map.of_pairs([("kept", 1), ("changed", 2)])
}

type Name = a | b | c | d
type Step = put(Name, u8) | add_checkpoint | roll_back

test "it matches a stack of whole copies, down to the order of the keys" (steps: List<Step>) {
  var map = UndoMap<Name, u8>.new(), model = Map<Name, u8>(), saved = List<Map<Name, u8>>()
  for step in steps {
    match step {
      :put(name, value) => {
        map.put(name, value)
        model[name] = value
      }
      :add_checkpoint => {
        map.add_checkpoint()
        saved.push(model)
      }
      :roll_back => if saved.pop() is some(earlier) {
        undone = map.roll_back()
        expect Name.all.all(name => (undone.get(name) else earlier.get(name)) == model.get(name))
        model = earlier
      }
    }

    expect map.entries.entry_list() == model.entry_list()
    expect map.depth() == saved.size
  }
}

test "a watch reports what has changed since it last caught up, in the order of the edits" {
  var map = UndoMap<Text, Int>.new()
  map.put("before", 1)
  map.add_checkpoint()
  var watch = map.watch()
  map.put("kept", 2)
  map.add_checkpoint()
  map.put("before", 3)
  map.put("kept", 4)
  expect map.catch_up(edit watch).into_list() == [("kept", some(4)), ("before", some(3))]
  expect map.catch_up(edit watch).is_empty()

  map.put("never seen", 5)
  _ = map.roll_back()
  expect map.catch_up(edit watch) == Map.of_pairs([("kept", some(2)), ("before", none)])

  _ = map.restart()
  expect map.catch_up(edit watch).into_list() == [("kept", none)]
  expect map.depth() == 1 and map.entries == Map.of_pairs([("before", 1)])
}

test "the log is dropped with the last checkpoint that's watched" {
  var map = UndoMap<Text, Int>.new()
  for _ in 0..2 {
    map.add_checkpoint()
    _ = map.watch()
    map.put("key", 1)
  }

  _ = map.roll_back()
  expect map.log.version == 1
  _ = map.roll_back()
  map.put("key", 2)
  expect map.log.version == 0
}
