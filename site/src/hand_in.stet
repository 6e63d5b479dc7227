// The end of someone's comparisons: their range, a note, and telling the team that they're done.
import calls { Seen }
import editing { Draft }
import icons { Icon }
import router
import ../../share/ranges { Range }
import ../../share/refusals { range_changed }
import ../../src/estimates { MyEstimate }
import ../../src/rounds
import ./layout { LongField }

pub view HandIn(round_id: Text, estimate: MyEstimate) {
  var draft = Draft.of(estimate.note)

  // The server refuses a press if the range has changed since, and says so. But in a long outage
  // the page gives up sending, so that refusal never comes. This keeps the range of such a press.
  // If `estimate` has another once the page is back in touch, the form shows the refusal itself.
  var unsent_for: Range? = none

  // This takes the focus from the buttons that it replaces.
  <div class="card hand-in" tabindex="-1" autofocus>
    <div class="stack">
      <h2 class="eyebrow">"Your range"</h2>
      <p class="big-range">{estimate.range.words()}</p>
      <p class="muted">
        "Only you can see it until the round closes. Until then you can redo any answer."
      </p>
    </div>
    <form
      edits={edit @draft}
      key={round_id}
      on.submit={
        shown = copy estimate.range
        @unsent_for = none

        // allow(unchecked-edit): only they change their range, and it's in large type just above.
        await Server.estimates.hand_in(round_id, Seen.of(shown), form) catch e {
          if e.kind is :unreachable { @unsent_for = shown }
          fail e
        }
      }
    >
      <LongField
        label="Anything the team should know?"
        hint="Optional. It's shared only if you're done when the round closes."
        value={edit @draft}
      />
      if @unsent_for is some(range) and range != estimate.range {
        <p class="form-error" role="alert">{range_changed}</p>
      }
      <div class="row">
        if not estimate.is_done {
          <button class="primary"><Icon name={icons.check}/>"I'm done"</button>
        } else if @draft.text() != estimate.note {
          <button class="primary">"Save the note"</button>
        } else {
          <NextRound/>
          <span class="status success" role="status">"The team knows you're done"</span>
        }
      </div>
    </form>
  </div>
}

view NextRound() {
  live open = Server.rounds.list_open()

  listed = @open else return

  if listed.first_where(it => it.my_progress is not :done) is some(next) {
    <a class="button primary" href="/rounds/{next.round.id}">
      "Next task"<Icon name={icons.arrow_right}/>
    </a>
  } else {
    // If they came from a search, this goes back to it.
    <a
      class="button"
      href="/"
      on.click={
        event.prevent_default()
        router.return_to("/")
      }
    >
      "Back to the rounds"
    </a>
  }
}
