// One comparison, which can be answered by a button or a key.
import calls
import widgets/shortcuts { Command, KeyCaps }
import ../../share/comparing { Verdict }
import ../../src/estimates { Question }

const commands: List<Command<Verdict>> = [
  Command { id: Verdict.smaller, label: "Smaller", keys: "left" },
  Command { id: Verdict.bigger, label: "Bigger", keys: "right" },
  Command { id: Verdict.skipped, label: "Can't tell", keys: "x" },
]

// A key that's held down would answer the next question unread, so it counts once.
pub view QuestionPanel(question: Question) {
  live decision = calls.deciding_on(question)
  var listener = shortcuts.Listener()

  action answer(verdict: Verdict) {
    skip if running

    await Server.estimates.answer(@decision.seen, verdict)
  }

  <div
    class="question"
    role="group"
    aria-label="Comparison"
    tabindex="-1"
    autofocus
    on.keydown={
      if @listener.press(event, commands) is some(verdict) and not event.repeat { answer(verdict) }
    }
  >
    <div class="card task new">
      <p class="eyebrow">"The new task"</p>
      <h2>{question.new_task.title}</h2>
      <p class="written">{question.new_task.details}</p>
    </div>
    <div class="card task finished" aria-live="polite">
      <p class="eyebrow">"A finished task"</p>
      <h2>{question.finished_task.title}</h2>
      <p class="written">{question.finished_task.note}</p>
    </div>
    <p class="prompt">"Is " <b>"the new task"</b> " bigger or smaller than the finished one?"</p>
    <div class="choices">
      for command in commands key command.id {
        <button
          class="choose-{command.id.name}"
          class.ghost={command.id is :skipped}
          aria-label={command.label}
          on.click={answer(command.id)}
        >
          {command.label}
          <span class="wide-only key"><KeyCaps keys={command.keys}/></span>
        </button>
      }
    </div>
  </div>
}
