// The trainee's earlier plays, below the choice of the next one.
import fields
import extra/data_table { column }
import widgets/dialog
import ../rules/logbook { Entry, Logbook }
import ../session

data Line {
  serial: Int,
  play: Text,
  seen: Text,
  good: Int,
  position: Int,
  reaction: Int,
  guess: Int,
  kept_up: Int?,
  guide: Text,
}

Line is fields.Fields

pub view Progress(book: Logbook) {
  live columns = [
    column("serial", "Attempt"),
    column("play", "Play"),
    column("seen", "Could see", numeric: true),
    column("good", "Good calls", numeric: true),
    column("position", "Poor position", numeric: true),
    column("reaction", "Slow reactions", numeric: true),
    column("guess", "Guesses", numeric: true),
    column("kept_up", "Kept up", numeric: true),
    column("guide", "Guide"),
  ]
  live lines = data_table.table(
    book.entries.map(line_for),
    line => "{line.serial}",
    @columns,
    default_sort: "-serial",
    is_paged: false,
  )
  live unguided = book.unguided()
  live seen = @unguided.entries.sum(entry => Int(entry.seen))
  live incidents = @unguided.entries.sum(entry => Int(entry.incidents))

  fn clear() {
    if await dialog.confirm("Clear your logbook?", accept: "Clear", is_destructive: true) {
      session.clear_logbook()
    }
  }

  <section class="progress stack">
    <header class="row">
      <hgroup>
        <h2>"Your logbook"</h2>
        <p>
          if @unguided.entries.is_empty() {
            "There are no unguided plays to sum up. Try one without the guide."
          } else {
            "In {@unguided.entries.size.with_noun("unguided play")} you could see {@seen} of {@incidents} incidents."
          }
          if @unguided.commonest_fault() is some(fault) {
            " Your commonest fault: {fault.title.lower_ascii()}."
          }
        </p>
      </hgroup>
      <button class="ghost end" on.click={await clear()}>"Clear the logbook"</button>
    </header>
    <data_table.Table table={@lines} label="Your plays">
      view cell(line, field) {
        match field {
          "kept_up" => "{line.kept_up.map(share => "{share}%") else "–"}"
          else => "{@lines.cell_text(line, field)}"
        }
      }
    </data_table.Table>
  </section>
}

fn line_for(entry: Entry) -> Line {
  Line {
    serial: entry.serial,
    play: "{entry.drill.level.title} {entry.drill.number}",
    seen: "{entry.seen} of {entry.incidents}",
    good: entry.good,
    position: entry.position,
    reaction: entry.reaction,
    guess: entry.guess,
    kept_up: entry.kept_up.map(share => Int(share)),
    guide: if entry.is_guided { "Guided" } else { "Unguided" },
  }
}
