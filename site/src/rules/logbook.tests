import ./review { Finding }

const played = Drill { level: :club, number: 7 }

fn add_unguided(edit book: Logbook, marked: Review) { book.add(played, marked, 50, false) }

test "only the latest fifty plays are kept" {
  var book = Logbook {}
  for _ in 0..52 { add_unguided(edit book, Review { findings: [], strays: [] }) }

  expect book.entries.size == 50 and book.entries[0].serial == 3 and book.entries[49].serial == 52
  expect book.commonest_fault() is none
}

test "the commonest fault is counted over every play" {
  var book = Logbook {}
  add_unguided(edit book, Review {
    findings: [Finding { sight: :facing_away, reaction: none }],
    strays: [5],
  })

  expect book.commonest_fault() == :position
  add_unguided(edit book, Review {
    findings: [Finding { sight: :clear, reaction: none }],
    strays: [5],
  })

  expect book.commonest_fault() == :guess
}

test "a tie for the commonest fault goes to position, and then to reactions" {
  missed = Finding { sight: :clear, reaction: none }
  var book = Logbook {}
  add_unguided(edit book, Review { findings: [missed], strays: [5] })
  expect book.commonest_fault() == :reaction
  add_unguided(edit book, Review {
    findings: [Finding { ..missed, sight: :facing_away }],
    strays: [],
  })

  expect book.commonest_fault() == :position
}

test "a guided play's faults are left out of the unguided ones" {
  var book = Logbook {}
  book.add(played, Review { findings: [], strays: [5, 50] }, 90, true)
  expect book.unguided().entries.is_empty()
  add_unguided(edit book, Review {
    findings: [Finding { sight: :clear, reaction: none }],
    strays: [],
  })

  expect book.unguided().entries.map(entry => entry.serial) == [2]
  expect book.unguided().commonest_fault() == :reaction
}
