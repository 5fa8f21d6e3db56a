// Writes the plan of an attack: who passes to whom, where everyone runs, and who challenges whom.
import random { Rng }
import ./court { Point }
import ./drill { Drill, Level }
import ./players { Pair, Player, attacker, defender }

// The ball is in the air for the last ticks of each beat.
pub const flight_ticks = 10

// Nobody challenges earlier in a beat than this, so that defenders have time to get there.
const earliest_challenge = 20

// `gap` is how close the two players come, from the middle of one to the middle of the other.
pub table Foul | title: Str    | gap: Int {
  contact      | "Contact"     | 85
  obstruction  | "Obstruction" | 75
}

// A fair challenge is the same move as its foul, made from a legal distance.
pub data Challenge { tick: Size, by: Player, foul: Foul, is_fair: Bool }

const fair_gap = 135

// From closer than this the move would be a foul. If the two come so close after a fair challenge,
// the challenger has her arms down by then.
pub const closest_fair_gap = 90

pub fn Challenge.gap(self) -> Int {
  if @is_fair { fair_gap } else { @foul.gap }
}

// The two hold their ground from a little before a challenge until a little after it. A fair
// challenger stays at full stretch for all of `holding_ticks`, which is fair only because they do.
pub const closing_in_ticks = 16
pub const holding_ticks = 6

// Where an attacker runs, and how many degrees round from her goal side she's marked.
pub data Lead { target: Point, marking_angle: Int }

// The last beat has no receiver, since it's the shot. There's a lead for each pair.
pub data Beat { holder: Pair, receiver: Pair?, leads: List<Lead> }

pub data Script { beats: List<Beat>, challenges: List<Challenge> }

type Stage = centre_pass | build_up | circle_edge

// Each draft is a different script for the same drill.
pub fn write(drill: Drill, draft: Int = 0) -> Script {
  var rng = random.stream(drill.number, draft * Level.all.size + Int(drill.level))
  beats = plan_beats(edit rng, drill.level)
  challenges = plan_challenges(edit rng, drill.level, beats)
  Script { beats, challenges }
}

fn plan_beats(edit rng: Rng, level: Level) -> List<Beat> {
  is_mirrored = rng.chance(0.5)
  var beats = List<Beat>(), holder = Pair.centre
  for number in 0..level.beats {
    stage = stage_of(number, level)
    receiver = rng.choice(receivers(stage, level.beats - 1 - number).filter(pair => pair != holder))
    leads = Pair.all.map(pair => plan_lead(edit rng, pair, stage, is_mirrored))
    beats.push(Beat { holder, receiver, leads })
    holder = receiver else holder
  }

  beats
}

fn stage_of(beat: Int, level: Level) -> Stage {
  if beat == 0 { :centre_pass } else if beat * 3 < level.beats { :build_up } else { :circle_edge }
}

fn receivers(stage: Stage, passes_left: Int) -> List<Pair> {
  match passes_left {
    0 => []
    1 => [:goal_shooter]
    2 => [:goal_attack, :wing_attack, :centre]
    _ if stage == :circle_edge => [:goal_shooter, :goal_attack, :wing_attack, :centre]
    else => [:goal_attack, :wing_attack, :centre, :wing_defence, :goal_defence]
  }
}

// The ground that an attacker works in: its least and greatest x, and then its least and greatest
// y.
table ground(pair: Pair, stage: Stage) -> (Int, Int, Int, Int) {
  :goal_shooter | _                         => (2690, 2890, 540, 980)
  :goal_attack  | :centre_pass              => (1750, 1900, 1000, 1300)
  :goal_attack  | :build_up                 => (1950, 2450, 800, 1350)
  :goal_attack  | :circle_edge              => (2500, 2880, 400, 1200)
  :wing_attack  | :centre_pass              => (1750, 1900, 220, 520)
  :wing_attack  | :build_up                 => (1950, 2400, 200, 750)
  :wing_attack  | :circle_edge              => (2350, 2800, 180, 700)
  :centre       | :centre_pass or :build_up => (1700, 2200, 450, 1100)
  :centre       | :circle_edge              => (2300, 2800, 850, 1350)
  :wing_defence | :centre_pass or :build_up => (1600, 1800, 250, 700)
  :wing_defence | :circle_edge              => (1780, 1880, 250, 700)
  :goal_defence | :centre_pass or :build_up => (1600, 1800, 850, 1250)
  :goal_defence | :circle_edge              => (1780, 1880, 850, 1250)
  :goal_keeper  | _                         => (450, 650, 600, 900)
}

fn plan_lead(edit rng: Rng, pair: Pair, stage: Stage, is_mirrored: Bool) -> Lead {
  (left, right, top, bottom) = ground(pair, stage)
  (x, y) = (rng.between(left, right), rng.between(top, bottom))
  target = Point { x, y: if is_mirrored { court.width - y } else { y } }
  Lead { target, marking_angle: rng.between(-45, 45) }
}

// The centre pass is left clean, to give the trainee a moment to settle.
fn plan_challenges(edit rng: Rng, level: Level, beats: [Beat]) -> List<Challenge> {
  fouled = fouled_beats(edit rng, level)
  unfouled = List.filled_by(level.beats - 1, i => i + 1).filter(number => not fouled.has(number))
  contested = fouled + rng.sample(unfouled, level.fair_challenges)
  contested.sorted().map(number => {
    tick = number * level.beat_ticks
      + rng.between(earliest_challenge, level.beat_ticks - flight_ticks - 6)
    (challenger, foul) = pick_challenger(edit rng, beats[number])
    Challenge { tick, by: challenger, foul, is_fair: not fouled.has(number) }
  })
}

// Two beats in a row never both have a foul, so it's always plain which one a whistle was for.
fn fouled_beats(edit rng: Rng, level: Level) -> List<Int> {
  packed = rng.sample(List.filled_by(level.beats - level.fouls, i => i + 1), level.fouls).sorted()
  List.filled_by(packed.size, i => packed[i] + i)
}

fn pick_challenger(edit rng: Rng, beat: Beat) -> (Player, Foul) {
  forwards: List<Pair> = [:goal_shooter, :goal_attack, :wing_attack, :centre]
  off_the_ball = forwards.filter(pair => pair != beat.holder and pair != beat.receiver)
  pair = off_the_ball[rng.below(off_the_ball.size)]
  match rng.below(10) {
    0..=2 => (defender(beat.holder), :obstruction)
    3..=5 => (defender(beat.holder), :contact)
    6..=8 => (defender(pair), :contact)
    else => (attacker(pair), :contact)
  }
}
