// The crowd appeals for fouls and for fair challenges alike, which tempts a trainee to guess.
import ./play { Play }

const shouts: List<Text> = [
  "Umpire! Yuh nuh see dat?",
  "Blow di whistle!",
  "Foul, ump!",
  "Call it nuh, ump!",
]

// These are the ticks after a challenge during which a shout is heard.
const shout_from = 8
const shout_until = 36

// About one challenge in three gets no shout, so silence says nothing either.
pub fn shout_at(attack: Play, tick: Size) -> Text? {
  challenge =
    try attack.plan.challenges.last_where(it => shout_from <= tick - it.tick < shout_until)
  if challenge.tick % 3 == 0 { none } else { shouts[challenge.tick % shouts.size] }
}
