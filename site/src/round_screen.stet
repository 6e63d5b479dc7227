// One round. It asks for comparisons while it's open, and shows everyone's ranges once it's closed.
import widgets/relative_time { RelativeTime }
import ../../src/account
import ../../src/estimates
import ../../src/plans
import ../../src/results
import ../../src/rounds { PostedRound }
import ./comparisons { Comparisons }
import ./layout { Shell }
import ./lead_buttons { LeadButtons }
import ./round_results { RoundResults }
import ./team_progress { TeamProgress }

view RoundScreen(id: Text) at "/rounds/{id}" in Shell {
  live round = await Server.rounds.one(id)
  live estimate = await Server.estimates.mine(id)
  live revealed = await Server.results.of_round(id)
  live plan = await Server.plans.of_round(id)
  live is_lead = await Server.account.is_lead()

  <title>{@round.brief.title}</title>
  <header>
    <hgroup>
      <h1>{@round.brief.title}</h1>
      <p>
        "Posted by {@round.posted_by} " <RelativeTime at={@round.posted_at} is_past={true}/>
        if @round.closed_at is some(at) { " · Closed " <RelativeTime at={at} is_past={true}/> }
        if @plan is some(plan) { " · In " <a href="/plans/{plan.id}">{plan.name}</a> }
      </p>
    </hgroup>
    if @is_lead { <LeadButtons round={@round}/> }
  </header>

  // A question has the details in it.
  if @estimate?.question is none and not @round.brief.details.is_blank() {
    <p class="written">{@round.brief.details}</p>
  }
  if @estimate is some(estimate) {
    <Comparisons round_id={id} estimate={estimate}/>
    <TeamProgress round_id={id}/>
  }
  if @revealed is some(people) {
    <RoundResults people={people} took={@round.took}/>
  }
}
