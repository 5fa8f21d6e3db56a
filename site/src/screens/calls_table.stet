// Every incident and every whistle of a play, in order.
import fields
import extra/data_table { column }
import ../rules/advice
import ../rules/finished_play { FinishedPlay }
import ../rules/review { Lesson }
import ../rules/sight { Sight }

data Call {
  id: Text,
  tick: Int,
  event: Text,
  seen: Text,
  reaction: Int?,
  verdict: Text,
  lesson: Lesson,
}

Call is fields.Fields

pub view CallsTable(played: FinishedPlay) {
  live columns = [
    column("event", "What happened", cell_class: "wrap"),
    column("tick", "Time", numeric: true),
    column("seen", "Your view"),
    column("reaction", "Whistle after", numeric: true),
    column("verdict", "Verdict"),
  ]
  live calls = data_table.table(
    list_calls(played),
    call => call.id,
    @columns,
    default_sort: "tick",
    is_paged: false,
  )

  <data_table.Table table={@calls} label="Incidents and whistles" class="calls">
    view cell(call, field) {
      match field {
        "tick" => "{advice.seconds(call.tick)}"
        "reaction" => "{call.reaction.map(advice.seconds) else "–"}"
        "verdict" => <span class="verdict lesson-{call.lesson.name}">{call.verdict}</span>
        else => "{@calls.cell_text(call, field)}"
      }
    }
  </data_table.Table>
}

table describe(sight: Sight) -> Str {
  :clear       => "Clear"
  :facing_away => "Facing away"
  :blocked(_)  => "Blocked"
}

fn list_calls(played: FinishedPlay) -> List<Call> {
  var calls = played.marked.strays.map(tick => Call {
    id: "stray {tick}",
    tick,
    event: advice.about_stray(played.attack, tick),
    seen: "–",
    reaction: none,
    verdict: "Wrong guess",
    lesson: :guess,
  })

  for index, incident in played.attack.incidents {
    finding = played.marked.findings[index]
    calls.push(Call {
      id: "incident {index}",
      tick: incident.tick,
      event: "{index + 1}. {advice.what_happened(incident)}",
      seen: describe(finding.sight),
      reaction: finding.reaction.map(ticks => Int(ticks)),
      verdict: finding.verdict().title,
      lesson: finding.verdict().main_lesson(),
    })
  }

  calls
}
