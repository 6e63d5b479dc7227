// One round. It asks for comparisons while it's open, and shows everyone's ranges once it's closed.
import calls
import icons { Icon }
import router
import widgets/dialog
import widgets/menus
import widgets/relative_time { RelativeTime }
import ../../src/account
import ../../src/estimates
import ../../src/results
import ../../src/rounds { PostedRound }
import ./comparisons { Comparisons }
import ./layout { Shell }
import ./round_forms { RecordDaysDialog, RewordDialog }
import ./round_results { RoundResults }
import ./team_progress { TeamProgress }

view RoundScreen(id: Text) at "/rounds/{id}" in Shell {
  live round = await Server.rounds.one(id)
  live estimate = await Server.estimates.mine(id)
  live revealed = await Server.results.of_round(id)
  live is_lead = await Server.account.is_lead()

  <title>{@round.brief.title}</title>
  <header>
    <hgroup>
      <h1>{@round.brief.title}</h1>
      <p>
        "Posted by {@round.posted_by} " <RelativeTime at={@round.posted_at} is_past={true}/>
        if @round.closed_at is some(at) { " · Closed " <RelativeTime at={at} is_past={true}/> }
      </p>
    </hgroup>
    if @is_lead { <LeadButtons round={@round}/> }
  </header>

  // A question has the details in it.
  if @estimate?.question is none and not @round.brief.details.is_blank() {
    <p class="written">{@round.brief.details}</p>
  }
  if @estimate is some(estimate) {
    <Comparisons round_id={id} estimate={estimate}/>
    <TeamProgress round_id={id}/>
  }
  if @revealed is some(people) {
    <RoundResults people={people} took={@round.took}/>
  }
}

view LeadButtons(round: PostedRound) {
  live decision = calls.deciding_on(round)
  live can_reword = Server.rounds.can_reword(round.id)
  var is_recording = false
  var is_rewording = false

  action close() {
    skip if running

    detail = "Everyone will see each other's ranges, and no more answers will be taken. It can't be reopened."
    if await dialog.confirm("Close this round?", detail: detail, accept: "Close and reveal") {
      await Server.rounds.close(@decision.seen)
    }
  }

  action delete() {
    skip if running

    detail = "Everyone's answers go with it, and this can't be undone."
    if await dialog.confirm(
      "Delete this round?",
      detail: detail,
      accept: "Delete",
      is_destructive: true,
    ) {
      await Server.rounds.delete(@decision.seen)
      router.push("/")
    }
  }

  if round.closed_at is none {
    <button on.click={close()}><Icon name={icons.eye}/>"Close the round"</button>
  } else {
    <button on.click={@is_recording = true}>
      <Icon name={icons.calendar_check}/>
      if round.took is none { "Record how long it took" } else { "Correct the days" }
    </button>
  }
  <menus.Menu class="ghost icon" aria-label="More">
    view label() { <Icon name={icons.ellipsis}/> }
    if @can_reword == true {
      <menus.MenuItem on.click={@is_rewording = true}>"Reword the task"</menus.MenuItem>
    }
    <menus.MenuItem on.click={delete()}>"Delete the round"</menus.MenuItem>
  </menus.Menu>

  if @is_rewording {
    <RewordDialog round={round} on.close={@is_rewording = false}/>
  }
  if @is_recording {
    <RecordDaysDialog round={round} on.close={@is_recording = false}/>
  }
}
