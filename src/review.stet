// What a reviewer gets: one page with the drawing and all of the figures, and the table of pauses
// and the cycle for a spreadsheet.
import csv
import markup
import ./cycle { Green }
import ./pause
import ./plan { Plan }
import ./svg

const style: Html = embed "review_style.html"

// The first row has the columns' headings, and each row begins with its own.
type Rows = List<List<Text>>

fn square(corner: Str, names: [Text], cell: fn(Size, Size) -> Text) -> Rows {
  var rows: Rows = [[Text(corner)] + copy names]
  for row, name in names {
    rows.push([name] + List.filled_by(names.size, column => cell(row, column)))
  }

  rows
}

// Its cells are plain numbers, with no marks for yielding.
pub fn pauses_csv(shown: Plan) -> Text {
  rows = square("ending / starting", shown.junction.movement_names(), (ending, starting) => {
    if shown.seconds(ending, starting) is some(seconds) { "{seconds}" } else { "" }
  })

  csv_text(rows)
}

pub fn cycle_csv(shown: Plan) -> Text {
  var rows: Rows = [["movement", "start", "end", "seconds", "cycle"]]
  if shown.cycle is some(timed) {
    for green in timed.greens {
      rows.push([
        shown.junction.movements[green.movement].name,
        "{green.start}",
        "{green.end}",
        "{green.seconds(timed.times.length)}",
        "{timed.times.length}",
      ])
    }
  }

  csv_text(rows)
}

fn csv_text(rows: Rows) -> Text {
  var writer = csv.Writer.for_people(',')
  for row in rows { writer.write_row(row) }

  // Excel needs this mark to read UTF-8.
  "\u{feff}{writer.take_text()}"
}

fn working_rows(shown: Plan) -> Rows {
  var rows: Rows = [
    [
      "Ending",
      "Starting",
      "Distance to clear (m)",
      "Time to clear (s)",
      "Distance to arrive (m)",
      "Time to arrive (s)",
      "Needed (s)",
      "Pause (s)",
    ],
  ]

  for i, ending in shown.junction.movements {
    for j, starting in shown.junction.movements {
      found = shown.conflicts[i][j]?.pause else continue
      sum = pause.working(ending.timing, starting.timing, found.worst)
      rows.push([
        ending.name,
        starting.name,
        "{found.worst.clearing}",
        sum.to_clear.to_fixed(2),
        "{found.worst.arriving}",
        sum.to_arrive.to_fixed(2),
        "{sum.needed}",
        "{found.seconds}",
      ])
    }
  }

  rows
}

fn stage_rows(shown: Plan) -> Rows {
  var rows: Rows = [["Stage", "Green", "Yielding"]]
  for i, stage in shown.junction.stages {
    marks = shown.junction.yields.filter(
      mark => stage.members.has(mark.movement) and stage.members.has(mark.to)
    )
    rows.push([
      "{i + 1}",
      stage.members.join(", "),
      marks.map(mark => "{mark.movement} yields to {mark.to}").join(", "),
    ])
  }

  rows
}

fn movement_rows(shown: Plan) -> Rows {
  var rows: Rows = [
    [
      "Name",
      "Kind",
      "Stop line",
      "Path (m)",
      "Width (m)",
      "Clearing speed (m/s)",
      "Arriving speed (m/s)",
      "Overrun (s)",
      "Length of a user (m)",
    ],
  ]

  for i, movement in shown.junction.movements {
    timing = movement.timing
    rows.push([
      movement.name,
      movement.user.title,
      movement.stop_line else "",
      shown.routes[i].band.length.to_fixed(2),
      "{movement.width}",
      "{timing.clearing_speed}",
      "{timing.arriving_speed}",
      "{timing.overrun}",
      "{timing.length}",
    ])
  }

  rows
}

fn html_table(rows: Rows) -> Html {
  var lines = List<Html>()
  for i, row in rows {
    var cells = List<Html>()
    for j, text in row {
      cells.push(if i == 0 or j == 0 { "<th>{text}</th>" } else { "<td>{text}</td>" })
    }

    lines.push("<tr>{cells}</tr>\n")
  }

  "<table>\n{lines}</table>"
}

// Each green has an outline, so that even a very short one shows.
fn bar(greens: [Green], length: Int) -> Html {
  var parts = List<Html>()
  for (from, to) in greens.flat_map(green => green.spans(length)) {
    parts.push(
      "<rect x='{percent(from, length)}' width='{percent(to - from, length)}' height='100%'/>"
    )
  }

  "<svg class='bar' aria-hidden='true'>{parts}</svg>"
}

fn percent(seconds: Int, length: Int) -> Text {
  "{(100.0 * F64(seconds) / F64(length)).to_fixed(3)}%"
}

fn set_length_note(shown: Plan) -> Html {
  text = shown.length_text() else return ""
  if shown.shortfall() is none { "\n<p>{text}</p>" } else { "\n<p class='warning'>{text}</p>" }
}

fn cycle_section(shown: Plan) -> Html {
  set_length = set_length_note(shown)
  timed = shown.cycle else return "<p>There's no cycle, since there are no stages.</p>{set_length}"
  figures = timed.stage_figures(shown.junction)
  var rows: Rows = [[Text("Stage")] + figures.map(figure => figure.heading)]
  for i in 0..shown.junction.stages.size {
    rows.push(["{i + 1}"] + figures.map(figure => "{figure.by_stage[i]}"))
  }

  var bars = List<Html>()
  for i, movement in shown.junction.movements {
    greens = timed.greens_of(i)
    bars.push(
      "<tr><th>{movement.name}</th><td>{bar(greens, timed.times.length)}</td><td>{cycle.figures(greens)}</td></tr>\n"
    )
  }

  """
    <p>The cycle is {timed.times.length} s. It has no amber time or legal minimum green.</p>{set_length}
    {html_table(rows)}
    <p>Each green's start and end, in seconds. One whose end is before its start runs on into the next cycle.</p>
    <table>
    <tr><th>Movement</th><th>From 0 to {timed.times.length} s</th><th>Green</th></tr>
    {bars}</table>
    """
}

pub fn page(shown: Plan) -> Html {
  pauses = square(
    "Ending / starting",
    shown.junction.movement_names(),
    (ending, starting) => shown.cell_text(ending, starting),
  )
  changes = square(
    "From / to",
    List.filled_by(shown.junction.stages.size, i => "{i + 1}"),
    (from, to) => {
      if from == to { "" } else { "{shown.stage_change_seconds(from, to)}" }
    },
  )

  left_out = shown.junction.in_no_stage()
  warning: Html = if left_out.is_empty() {
    ""
  } else {
    "<p class='warning'>In no stage: {left_out.join(", ")}</p>"
  }

  """
    <!doctype html>
    <html lang="en">
    <meta charset="utf-8">
    <title>Pauses between greens</title>
    {style}
    <h1>Pauses between greens</h1>
    {svg.drawing(shown)}
    <h2>Pauses</h2>
    <p>Seconds from the end of a row's green to the start of a column's. A cell with no number has no conflict, and a y marks a row that yields to its column.</p>
    {html_table(pauses)}
    <h2>Stages</h2>
    {warning}
    {html_table(stage_rows(shown))}
    <p>Seconds from one stage to the next. If a stage is short, the pauses above still apply across it.</p>
    {html_table(changes)}
    <h2>Cycle</h2>
    {cycle_section(shown)}
    <h2>The worst meeting point of each conflict</h2>
    <p>Time to clear is overrun + (distance + length of a user) / clearing speed. Time to arrive is distance / arriving speed. The pause is their difference, rounded up, and at least 0.</p>
    {html_table(working_rows(shown))}
    <h2>Movements</h2>
    {html_table(movement_rows(shown))}
    </html>

    """
}
