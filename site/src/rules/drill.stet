// A drill names one play. The same drill always unfolds in the same way, so a class can share it.
import json { Json }

// A beat is one pass, and `beat_ticks` is how long it takes from one catch to the next. `flash` is
// the radius of the burst that marks an incident, in centimetres.
pub table Level | title: Str | beats: Size | beat_ticks: Size | fouls: Size | fair_challenges: Size
    | flash: F64 {
  schools  | "Schools"  | 10 | 56 | 4 | 1 | 42.0
  club     | "Club"     | 13 | 48 | 5 | 3 | 22.0
  national | "National" | 16 | 42 | 6 | 5 | 0.0
}

pub const last_play_number = 999
pub type PlayNumber = Int where 1 <= it <= last_play_number

pub data Drill { level: Level, number: PlayNumber }

pub Level is Json
pub Drill is Json

pub fn Drill.next(self) -> Drill {
  Drill { level: @level, number: @number % last_play_number + 1 }
}

expect Drill { level: :club, number: 999 }.next() == Drill { level: :club, number: 1 }
