// Where a lead finds a task to add to a plan.
import widgets/combobox
import widgets/dialog
import ../../share/phrases { Phrase }
import ../../src/plans { Candidate }
import ./form_dialog { FormDialog }
import ./plan_tasks { effort_words }

// Every option is drawn, so any beyond these are left to be searched for.
const most_listed = 100

pub view TaskPicker(plan_id: Text, on.close) {
  live candidates = Server.plans.candidates(plan_id)
  var search = ""
  live phrase = Phrase(@search)
  live matches = (@candidates else []).filter(it => @phrase.is_in(it.task.title))

  action add(picked: Candidate) {
    skip if running

    if picked.leaving is some(plan) {
      question: Text = "Move “{picked.task.title}” to this plan?"
      if not await dialog.confirm(
        question,
        detail: "It will leave “{plan.name}”.",
        accept: "Move it",
      ) {
        return
      }
    }

    await Server.plans.add_task(plan_id, picked.task.id, picked.leaving?.id)
    await on.close()
  }

  <FormDialog title="Add a task" on.close={on.close()}>
    <div class="picker">
      <combobox.Combobox
        aria-label="Find a task"
        placeholder="Find a task"
        autofocus
        mode={:always_open}
        text={@search}
        options={@matches[..min(@matches.size, most_listed)]}
        on.input={@search = value}
        on.pick={add(value)}
      >
        view row(candidate) { <CandidateRow candidate={candidate}/> }
      </combobox.Combobox>
      if @candidates?.is_empty() == true {
        <small class="muted">"There's no task to add. Post one from Rounds first."</small>
      } else if @matches.size > most_listed {
        <small class="muted">
          "These are the latest {most_listed}. Type a title to find another."
        </small>
      }
    </div>
    <footer><button type="button" on.click={on.close()}>"Cancel"</button></footer>
  </FormDialog>
}

view CandidateRow(candidate: Candidate) {
  <div class="titled">
    <strong>{candidate.task.title}</strong>
    <small>
      {effort_words(candidate.task.effort)}
      if candidate.leaving is some(plan) { " · In {plan.name}" }
    </small>
  </div>
}
