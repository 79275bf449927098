// The finished experiments.
import fields
import icons { Icon }
import locale
import time { Date }
import extra/data_table
import ../advice
import ../plot
import ../rules/doubts { Doubt }
import ../rules/likely { Ends }
import ../rules/split
import ../rules/verdict { Verdict }
import ../store { Listed }
import ../words
import ./backup { Backup }
import ./warnings { Marks }

type Row {
  id: Text,
  name: Text,
  takeaway: Text,
  outcome: Verdict,
  is_out_of_time: Bool,
  doubts: List<Doubt>,
  measured: F64?,
  ends: Ends?,
  planned: Int,
  days: Int,
  finished: Date?,
}
  // A flagged split's figures can't be trusted, so its row has no gain or loss to show or sort by.
  claim @outcome != :check_split or (@measured is none and @ends is none)

Row is fields.Fields

fn Row.of(listed: Listed) -> Row {
  spec ended = listed.experiment
  spec is_flagged = split.is_flagged(ended.counted_days(), ended.plan.share_b)

  claim result.outcome == ended.verdict() and result.is_out_of_time == ended.is_out_of_time()
  claim is_flagged or identical(result.measured, ended.totals().lift())
  claim result.ends == ended.likely_range().ends()

  // Whatever the outcome, the row has a mark for each warning that the experiment's screen has.
  claim result.doubts == doubts.about(ended.plan, ended.days)

  experiment = listed.experiment
  outcome = experiment.verdict()
  Row {
    id: listed.id,
    name: experiment.labels.name,
    takeaway: experiment.takeaway,
    outcome,
    is_out_of_time: experiment.is_out_of_time(),
    doubts: experiment.doubts(),
    measured: if outcome == :check_split { none } else { experiment.totals().lift() },
    ends: experiment.likely_range().ends(),
    planned: experiment.plan.lift,
    days: experiment.counted_days().size,
    finished: experiment.finished_on,
  }
}

pub view History() {
  live rows = store.finished.reversed().map(it => Row.of(it))
  live columns = [
    data_table.column("name", "Experiment"),
    data_table.column("outcome", "Outcome"),
    data_table.column("path", "Path", sortable: false, has_data: false),
    data_table.column("measured", "B against A", numeric: true),
    data_table.column("planned", "Looked for", numeric: true),
    data_table.column("days", "Days", numeric: true),
    data_table.column("finished", "Finished", numeric: true),
  ]
  live table = data_table.table(@rows, row => row.id, @columns, default_sort: "-finished")

  <title>"History · Test Diary"</title>
  <hgroup>
    <h1>"History"</h1>
    if not @rows.is_empty() { <p>{tally(@rows)}</p> }
  </hgroup>
  if @rows.is_empty() {
    <div class="empty">
      <Icon name={icons.library}/>
      <h2>"Nothing has finished yet"</h2>
      <p>"Each experiment that you finish is kept here, with its path and what you learned."</p>
    </div>
  } else {
    <section class="card">
      <data_table.Table table={@table} label="Finished experiments">
        view cell(row, field) { <Cell row={row} field={field}/> }
      </data_table.Table>
      if @table.page_count > 1 { <data_table.Footer table={@table}/> }
    </section>
  }
  <Backup/>
}

fn tally(rows: [Row]) -> Text {
  won = rows.count(row => row.outcome == :switch_to_b)
  kept = rows.count(row => row.outcome == :keep_a)
  undecided = rows.size - won - kept

  var parts = List<Text>()
  if won > 0 { parts.push("{won} won by B") }
  if kept > 0 { parts.push("{kept} that kept A") }
  if undecided > 0 { parts.push("{undecided} with no verdict") }
  "{rows.size.with_noun("finished experiment", "finished experiments")}: {locale.list(parts)}."
}

view Cell(row: Row, field: Str) {
  match field {
    "name" => <span class="name">
      <a class="row-link" href="?experiment={row.id}">{row.name}</a>
      if not row.takeaway.is_empty() { <small>{row.takeaway}</small> }
    </span>
    "outcome" => <span class="ending">
      <span class="outcome" data-verdict={row.outcome.name}>
        {advice.outcome(row.outcome, row.is_out_of_time)}
      </span>
      <Marks doubts={row.doubts}/>
    </span>
    "path" => for it in store.finished if it.id == row.id { <Sparkline listed={it}/> }
    "measured" => <span class="against">
      <span class="measured">
        if row.outcome == :check_split { "split flagged" } else { {words.lift(row.measured)} }
      </span>
      if row.ends is some(ends) { " " <small class="ends">{words.ends(ends)}</small> }
    </span>
    "planned" => <span class="planned">"+{row.planned}%"</span>
    "days" => <span class="days">"{row.days}"</span>
    else => if row.finished is some(date) { <span class="finished">{locale.date(date)}</span> }
  }
}

view Sparkline(listed: Listed) {
  drawn = plot.of(listed.experiment.plan, listed.experiment.days)

  <svg viewBox="0 0 100 100" preserveAspectRatio="none" aria-hidden="true">
    <rect class="version-b" width="100" height={drawn.upper_y}/>
    <rect class="version-a" y={drawn.lower_y} width="100" height={100.0 - drawn.lower_y}/>
    <polyline points={drawn.polyline()}/>
  </svg>
}
