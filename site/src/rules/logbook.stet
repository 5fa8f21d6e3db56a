// A record of the trainee's latest plays.
import json { Json }
import ./drill { Drill }
import ./keeping_up { Percent }
import ./review { Lesson, Review }

const entries_kept = 50

pub data Entry {
  serial: u32,
  drill: Drill,
  incidents: u16,
  seen: u16,
  good: u16,
  position: u16,
  reaction: u16,
  guess: u16,

  // An entry from before there was a guide has neither of these.
  kept_up: Percent? = none,
  is_guided: Bool = false,
}

// The oldest entry is first.
pub data Logbook { entries: List<Entry> = [] }

pub Entry is Json
pub Logbook is Json

pub fn Logbook.add(edit self, played: Drill, marked: Review, kept_up: Percent, is_guided: Bool) {
  // The new entry has the debrief's own figures.
  claim @entries.last() is some(entry)
    and entry.drill == played
    and entry.incidents == marked.findings.size
    and entry.seen == marked.seen()
    and entry.good == marked.count(:good)
    and entry.position == marked.count(:position)
    and entry.reaction == marked.count(:reaction)
    and entry.guess == marked.count(:guess)
    and entry.kept_up == kept_up
    and entry.is_guided == is_guided

  // The 49 before it stay as they were.
  spec before = old @entries
  claim @entries[..@entries.size - 1] == before[max(before.size - 49, 0)..]

  @entries.push(Entry {
    serial: (@entries.last()?.serial else 0) + 1,
    drill: played,
    incidents: u16(marked.findings.size),
    seen: u16(marked.seen()),
    good: u16(marked.count(:good)),
    position: u16(marked.count(:position)),
    reaction: u16(marked.count(:reaction)),
    guess: u16(marked.count(:guess)),
    kept_up,
    is_guided,
  })

  @entries.remove_range(0, max(@entries.size - entries_kept, 0))
}

// The trainee carries on from where they left off.
pub fn Logbook.next_drill(self) -> Drill {
  if @entries.last() is some(entry) {
    entry.drill.next()
  } else {
    Drill { level: :schools, number: 1 }
  }
}

// Only these plays show what a trainee does by herself.
pub fn Logbook.unguided(self) -> Logbook {
  claim every entry in @entries { result.entries.has(entry) == not entry.is_guided }
  claim result.entries.size == @entries.count(entry => not entry.is_guided)

  Logbook { entries: @entries.filter(entry => not entry.is_guided) }
}

// This is none if there were no faults. Position wins a tie, since the rest depend on it.
pub fn Logbook.commonest_fault(self) -> Lesson? {
  position = @entries.sum(entry => Int(entry.position))
  reaction = @entries.sum(entry => Int(entry.reaction))
  guess = @entries.sum(entry => Int(entry.guess))
  if position + reaction + guess == 0 { return none }
  if position >= max(reaction, guess) {
    :position
  } else if reaction >= guess {
    :reaction
  } else {
    :guess
  }
}
