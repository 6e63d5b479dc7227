// Every closed round, and how the team's ranges have held up.
import icons { Icon }
import locale
import extra/data_table { DataTable }
import ../../share/days { in_days }
import ../../share/planning
import ../../src/results { ClosedRound }
import ./layout { Shell }
import ./outcome_words { LandingBadge, backing, headline, span_words }

view HistoryScreen() at "/history" in Shell {
  live closed = await Server.results.history()

  <title>"History"</title>
  <header>
    <hgroup>
      <h1>"History"</h1>
      <p>"What the team expected, and what happened."</p>
    </hgroup>
  </header>
  if @closed.is_empty() {
    <div class="empty">
      <Icon name={icons.target}/>
      <h2>"No round has closed yet"</h2>
      <p>"Each result will be kept here, beside the days that the task really took."</p>
    </div>
  } else {
    <TrackRecord closed={@closed}/>
    <HistoryTable closed={@closed}/>
  }
}

view TrackRecord(closed: List<ClosedRound>) {
  live landings = closed.filter_map(round => round.found.landing(round.took))
  live planning_landings =
    closed.filter_map(round => planning.landing(round.planning_range, round.took))

  <dl class="stats">
    <div><dt>"Rounds closed"</dt><dd>"{closed.size}"</dd></div>
    if not @landings.is_empty() {
      <div>
        <dt>"Finished in the agreed range"</dt>
        <dd>"{@landings.count(it => it is :within)} of {@landings.size}"</dd>
      </div>
      <div>
        <dt>"Took longer than the agreed range"</dt>
        <dd>"{@landings.count(it => it is :longer)}"</dd>
      </div>
      <div>
        <dt>"Took less than the agreed range"</dt><dd>"{@landings.count(it => it is :shorter)}"</dd>
      </div>
    }
    if not @planning_landings.is_empty() {
      <div>
        <dt>"In the planning range"</dt>
        <dd>"{@planning_landings.count(it => it is :within)} of {@planning_landings.size}"</dd>
      </div>
    }
  </dl>
}

view HistoryTable(closed: List<ClosedRound>) {
  live columns = [
    data_table.column("title", "Task", cell_class: "wrap"),
    data_table.column("outcome", "Estimate", cell_class: "wrap", has_data: false),
    data_table.column("planning", "Planning range", has_data: false),
    data_table.column("closed_at", "Closed"),
    data_table.column("took", "Took"),
  ]
  live table = data_table.table(closed, round => round.id, @columns, default_sort: "-closed_at")

  <DataTable table={@table} label="Closed rounds" cell={HistoryCell}/>
}

view HistoryCell(round: ClosedRound, field: Text) {
  match field {
    "title" => <a class="row-link" href="/rounds/{round.id}">{round.title}</a>
    "outcome" => <div class="titled">
      <strong>{headline(round.found)}</strong>
      <small>{backing(round.found)}</small>
    </div>
    "planning" => <span class="planning">{span_words(round.planning_range)}</span>
    "closed_at" => if locale.local_date(round.closed_at) is some(day) { {locale.date(day)} }
    else => if round.took is some(days) {
      <div class="titled">
        <span class="took">{in_days(days)}</span>
        <span><LandingBadge landing={round.found.landing(days)}/></span>
      </div>
    } else {
      <span class="muted">"Not finished"</span>
    }
  }
}
