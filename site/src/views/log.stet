// The diary's days, newest first, with the means to correct or exclude one.
import fields
import icons { Icon }
import time { Date }
import extra/data_table
import ../rules/day { Day, Tally }
import ../rules/evidence { Step }
import ../rules/experiment { Experiment }
import ../rules/plan { Share }
import ../rules/split
import ../store
import ../words
import ./day_dialogs { CorrectDialog, ExcludeDialog }
import ./notices

data Row { date: Date, a: Tally, b: Tally, so_far: F64, is_lopsided: Bool, excluded_for: Text? }

Row is fields.Fields

fn Row.of(step: Step, share_b: Share) -> Row {
  day = step.day
  Row {
    date: day.date,
    a: day.a,
    b: day.b,
    so_far: step.so_far,
    is_lopsided: split.is_lopsided(day, share_b),
    excluded_for: day.excluded_for,
  }
}

fn Row.day(self) -> Day {
  Day { date: @date, a: @a, b: @b, excluded_for: @excluded_for }
}

fn columns(is_running: Bool) -> List<data_table.Column> {
  var all: List<data_table.Column> = [
    data_table.column("date", "Day"),
    figure_column("tally_a", "A signed up"),
    figure_column("tally_b", "B signed up"),
    figure_column("share", "Saw B"),
    figure_column("so_far", "Evidence so far"),
  ]
  if is_running { all.push(data_table.actions_column("Changes", width: 150)) }
  all
}

fn figure_column(field: Str, label: Str) -> data_table.Column {
  data_table.column(field, label, sortable: false, numeric: true, has_data: false)
}

// The day is as it was when its dialog opened, so the dialog stays if another tab moves it.
type Editing = nothing | correcting(Day) | excluding(Day)

pub view Log(id: Str, experiment: Experiment) {
  var editing = Editing.nothing

  live rows =
    evidence.steps(experiment.plan, experiment.days).map(it => Row.of(it, experiment.plan.share_b))
  live table = data_table.table(
    @rows,
    row => "{row.date}",
    columns(experiment.is_running()),
    default_sort: "-date",
  )

  fn count_again(date: Date) {
    store.apply(id, :count_day(date)) catch refusal { notices.refuse(refusal) }
  }

  <data_table.Table table={@table} label="Days" empty="No days have been entered yet." class="log">
    view cell(row, field) {
      if field == "actions" {
        <Buttons
          row={row}
          on.correct={@editing = :correcting(row.day())}
          on.toggle={
            if row.excluded_for is none {
              @editing = :excluding(row.day())
            } else {
              count_again(row.date)
            }
          }
        />
      } else {
        <Cell row={row} field={field}/>
      }
    }
  </data_table.Table>
  if @table.page_count > 1 { <data_table.Footer table={@table}/> }
  if @editing is :correcting(day) {
    <CorrectDialog id={id} labels={experiment.labels} day={day} on.close={@editing = :nothing}/>
  } else if @editing is :excluding(day) {
    <ExcludeDialog id={id} day={day} on.close={@editing = :nothing}/>
  }
}

view Cell(row: Row, field: Str) {
  is_excluded = row.excluded_for is not none

  match field {
    "date" => <span class="day">
      <b>{words.diary_date(row.date, store.today)}</b>
      if row.excluded_for is some(reason) { <small class="reason">"Excluded: {reason}"</small> }
    </span>
    "tally_a" => <span class="version-a" class.struck={is_excluded}>
      <TallyText tally={row.a}/>
    </span>
    "tally_b" => <span class="version-b" class.struck={is_excluded}>
      <TallyText tally={row.b}/>
    </span>
    "share" => <span class="share" class.struck={is_excluded}>
      if row.is_lopsided and not is_excluded { <span class="badge warning">"lopsided"</span>" " }
      {words.share(row.a.visitors, row.b.visitors)}
    </span>
    else => <span class="so-far">
      if is_excluded { "–" } else { {words.odds(row.so_far)} }
    </span>
  }
}

view TallyText(tally: Tally) {
  rate = day.Total { visitors: tally.visitors, signups: tally.signups }.rate()

  "{words.tally(tally)} "
  <span class="rate">{words.rate(rate)}</span>
}

view Buttons(row: Row, on.correct, on.toggle) {
  date = words.short_date(row.date)
  verb = if row.excluded_for is none { "Exclude" } else { "Include" }

  <span class="buttons">
    <button class="ghost small" aria-label="{verb} {date}" on.click={on.toggle()}>{verb}</button>
    <button
      class="ghost small icon"
      aria-label="Correct {date}"
      data-tip="Correct"
      on.click={on.correct()}
    >
      <Icon name={icons.pencil}/>
    </button>
  </span>
}
