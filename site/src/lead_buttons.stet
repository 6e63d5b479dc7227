// What a lead can do to a round.
import calls
import icons { Icon }
import router
import widgets/dialog
import widgets/menus
import ../../src/rounds { PostedRound }
import ../../src/team
import ./round_forms { RecordDaysDialog, RewordDialog }

pub view LeadButtons(round: PostedRound) {
  live decision = calls.deciding_on(round)
  live can_reword = Server.rounds.can_reword(round.id)
  var is_recording = false
  var is_rewording = false

  action close() {
    skip if running

    teammates = await Server.team.progress(round.id)
    not_done = teammates.filter(it => it.progress is not :done)
    detail = closing_warning(not_done.map(it => it.name))
    if await dialog.confirm("Close this round?", detail: detail, accept: "Close and reveal") {
      await Server.rounds.close(@decision.seen, not_done.map(it => it.id))
    }
  }

  action delete() {
    skip if running

    detail = "Everyone's answers go with it, and this can't be undone."
    if await dialog.confirm(
      "Delete this round?",
      detail: detail,
      accept: "Delete",
      is_destructive: true,
    ) {
      await Server.rounds.delete(@decision.seen)
      router.push("/")
    }
  }

  if round.closed_at is none {
    <button on.click={close()}><Icon name={icons.eye}/>"Close the round"</button>
  } else {
    <button on.click={@is_recording = true}>
      <Icon name={icons.calendar_check}/>
      if round.took is none { "Record how long it took" } else { "Correct the days" }
    </button>
  }
  <menus.Menu class="ghost icon" aria-label="More">
    view label() { <Icon name={icons.ellipsis}/> }
    if @can_reword == true {
      <menus.MenuItem on.click={@is_rewording = true}>"Reword the task"</menus.MenuItem>
    }
    <menus.MenuItem on.click={delete()}>"Delete the round"</menus.MenuItem>
  </menus.Menu>

  if @is_rewording {
    <RewordDialog round={round} on.close={@is_rewording = false}/>
  }
  if @is_recording {
    <RecordDaysDialog round={round} on.close={@is_recording = false}/>
  }
}

fn closing_warning(names: [Text]) -> Text {
  waiting: Text = if names.is_empty() {
    "Everyone is done."
  } else {
    "Not done yet: {names.join(", ")}."
  }

  "{waiting} Closing shows everyone's range and stops further answers. It can't be undone."
}
