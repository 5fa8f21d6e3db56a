fn pairs(whistles: [Size], incidents: [Size], fair: [Size] = []) -> List<(Int, Int)> {
  match_whistles(whistles, incidents, fair)
    .map(answer => (Int(answer.whistle), Int(answer.incident)))
}

test "a whistle counts from the incident until three seconds after it" {
  expect pairs([99], [100]) == []
  expect pairs([100], [100]) == [(0, 0)]
  expect pairs([160], [100]) == [(0, 0)]
  expect pairs([161], [100]) == []
}

test "a fair challenge ends the wait for an earlier incident, and for no other" {
  expect pairs([139], [100], fair: [140]) == [(0, 0)]
  expect pairs([140], [100], fair: [140]) == []
  expect pairs([150], [100], fair: [170, 140]) == []
  expect pairs([161], [100], fair: [170]) == []
  expect pairs([110], [100], fair: [99, 100]) == [(0, 0)]
  expect pairs([150, 160], [100, 145], fair: [140]) == [(0, 1)]
}

test "one whistle after two incidents answers only the later one" {
  expect pairs([130], [100, 120]) == [(0, 1)]
}

test "one whistle answers only one of two incidents that came together" {
  expect pairs([110], [100, 100]) == [(0, 1)]
}

test "a second whistle for the same incident is left over" {
  expect pairs([110, 125, 310], [100, 300]) == [(0, 0), (2, 1)]
}

test "there may be no whistles, or no incidents" {
  expect pairs([], [100]) == []
  expect pairs([100], []) == []
}
