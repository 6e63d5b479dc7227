// The first screen, which has the open rounds and the latest results, or what a search finds.
import icons { Icon }
import widgets/relative_time { RelativeTime }
import ../../src/account
import ../../src/results { ClosedRound }
import ../../src/rounds { OpenRound }
import ../../src/search
import ../../src/shelf
import ./layout { Shell }
import ./outcome_words { backing, headline }
import ./round_forms { NewRoundDialog }
import ./round_search { FoundRounds, SearchBox, count_words }

view RoundsScreen(edit q: Text = "") at "/" in Shell {
  live last_found = await Server.search.find(@q)
  live found = if @q.is_blank() { none } else { @last_found }  // even if the server is out of reach
  live open = await Server.rounds.list_open()
  live latest = await Server.results.latest()
  live tasks = await Server.shelf.list()
  live is_lead = await Server.account.is_lead()
  var is_posting = false

  <title>"Rounds"</title>
  <SearchBox phrase={edit @q}/>
  <header>
    <hgroup>
      if @found is some(found) {
        <h1>"Search results"</h1>
        <p role="status">{count_words(found)}</p>
      } else {
        <h1>"Open rounds"</h1>
        <p>"Each takes a few comparisons. Nobody sees your range until the round closes."</p>
      }
    </hgroup>
    if @is_lead and not @tasks.is_empty() {
      <button class="primary" on.click={@is_posting = true}>
        <Icon name={icons.plus}/>"Post a task"
      </button>
    }
  </header>
  if @found is some(found) {
    <FoundRounds found={found}/>
  } else if @open.is_empty() {
    <NoRounds is_lead={@is_lead} has_shelf={not @tasks.is_empty()}/>
  } else {
    <div class="round-cards">
      for listed in @open key listed.round.id { <RoundCard listed={listed}/> }
    </div>
  }
  if @found is none and not @latest.is_empty() { <LatestResults closed={@latest}/> }

  if @is_posting { <NewRoundDialog on.close={@is_posting = false}/> }
}

view NoRounds(is_lead: Bool, has_shelf: Bool) {
  <div class="empty">
    <Icon name={icons.scale}/>
    <h2>"Nothing to estimate"</h2>
    if not is_lead {
      <p>"When a lead posts a task, it will appear here."</p>
    } else if has_shelf {
      <p>"Post a task, and the team can start comparing."</p>
    } else {
      <p>"New work is compared with finished work, so begin with some tasks that are done."</p>
      <a class="button primary" href="/shelf">"Stock the shelf"</a>
    }
  </div>
}

view RoundCard(listed: OpenRound) {
  live round = listed.round

  <a class="card round-card" href="/rounds/{@round.id}">
    <div class="titled">
      <h2>{@round.brief.title}</h2>
      <small>{@round.brief.details}</small>
    </div>
    <div class="row">
      match listed.my_progress {
        :not_started => <span class="badge primary">"Your turn"</span>
        :comparing => <span class="badge warning">"Finish yours"</span>
        :done => <span class="badge">"You: {listed.my_range.words()}"</span>
      }
      <small class="muted end">
        "{listed.done_count} done · " <RelativeTime at={@round.posted_at} is_past={true}/>
      </small>
    </div>
  </a>
}

view LatestResults(closed: List<ClosedRound>) {
  <section>
    <header><h2>"Latest results"</h2><a href="/history">"See them all"</a></header>
    <ul class="list latest">
      for round in closed {
        <li>
          <div class="titled">
            <a href="/rounds/{round.id}">{round.title}</a>
            <small>{backing(round.found)}</small>
          </div>
          <strong>{headline(round.found)}</strong>
        </li>
      }
    </ul>
  </section>
}
