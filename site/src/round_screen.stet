// One round.
import calls
import icons { Icon }
import router
import widgets/dialog
import widgets/menus
import widgets/relative_time { RelativeTime }
import ../../src/account
import ../../src/estimates
import ../../src/rounds { PostedRound }
import ./comparisons { Comparisons }
import ./layout { Shell }

view RoundScreen(id: Text) at "/rounds/{id}" in Shell {
  live round = await Server.rounds.one(id)
  live estimate = await Server.estimates.mine(id)
  live is_lead = await Server.account.is_lead()

  <title>{@round.brief.title}</title>
  <header>
    <hgroup>
      <h1>{@round.brief.title}</h1>
      <p>
        "Posted by {@round.posted_by} " <RelativeTime at={@round.posted_at} is_past={true}/>
        if @round.closed_at is some(at) { " · Closed " <RelativeTime at={at} is_past={true}/> }
      </p>
    </hgroup>
    if @is_lead { <LeadButtons round={@round}/> }
  </header>
  if @estimate is some(estimate) { <Comparisons round_id={id} estimate={estimate}/> }
}

view LeadButtons(round: PostedRound) {
  live decision = calls.deciding_on(round)

  action delete() {
    skip if running

    detail = "Everyone's answers go with it, and this can't be undone."
    if await dialog.confirm(
      "Delete this round?",
      detail: detail,
      accept: "Delete",
      is_destructive: true,
    ) {
      await Server.rounds.delete(@decision.seen)
      router.push("/")
    }
  }

  <menus.Menu class="ghost icon" aria-label="More">
    view label() { <Icon name={icons.ellipsis}/> }
    <menus.MenuItem on.click={delete()}>"Delete the round"</menus.MenuItem>
  </menus.Menu>
}
