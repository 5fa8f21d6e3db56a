import ../helpers { totals }
import ./controls { Controls }
import ./drill { Drill }
import ./guide

test "a finished play has the trainee's marks and Kept up, beside the guide and the suggestion" {
  attack = Play(Drill { level: :schools, number: 1 })
  var trainee = Attempt()
  trainee.advance(attack, Controls(), 149.0)
  _ = trainee.whistle()
  trainee.advance(attack, Controls(), F64(attack.last_tick()))

  played = FinishedPlay(attack, trainee, guide.route_for(attack))
  expect totals(played.marked) == [1, 1, 2, 0] and played.kept_up == 34
  expect played.seen_only_by_guide() == 1
  expect played.better is some(better) and count_seen(attack.incidents, better) == 4
}
