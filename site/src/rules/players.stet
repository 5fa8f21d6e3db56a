// The fourteen players, who come in seven pairs: an attacker, and the defender who marks her.
import ./court { centre_third_start, goal_third_start, length }

// A pair is named for its attacker. Both of its players are allowed in the same part of the court.
pub table Pair | attacker: Str | defender: Str | from_x: Int        | to_x: Int          | may_enter_circle: Bool {
  goal_shooter | "GS"          | "GK"          | goal_third_start   | length             | true
  goal_attack  | "GA"          | "GD"          | centre_third_start | length             | true
  wing_attack  | "WA"          | "WD"          | centre_third_start | length             | false
  centre       | "C"           | "C"           | 0                  | length             | false
  wing_defence | "WD"          | "WA"          | 0                  | goal_third_start   | false
  goal_defence | "GD"          | "GA"          | 0                  | goal_third_start   | false
  goal_keeper  | "GK"          | "GS"          | 0                  | centre_third_start | false
}

// Gold attacks, and Green defends.
pub table Team | title: Str {
  gold         | "Gold"
  green        | "Green"
}

pub data Player { pair: Pair, team: Team }

// Any list with an entry for each player is in this order.
pub const everyone: List<Player> = Pair.all.map(attacker) + Pair.all.map(defender)

pub fn attacker(pair: Pair) -> Player { Player { pair, team: :gold } }
pub fn defender(pair: Pair) -> Player { Player { pair, team: :green } }

pub fn Player.index(self) -> Size { Int(@team) * Pair.all.size + Int(@pair) }

pub fn Player.opponent(self) -> Player {
  if @team == :gold { defender(@pair) } else { attacker(@pair) }
}

pub fn Player.bib(self) -> Text {
  if @team == :gold { @pair.attacker } else { @pair.defender }
}

pub fn Player.title(self) -> Text { "{@team.title} {@bib()}" }

expect attacker(:goal_shooter).opponent().title() == "Green GK"

test "a player's index finds her" (player: Player) { expect everyone[player.index()] == player }
