// What one person does in an open round.
import ../../share/comparing { Answer, Verdict }
import ../../share/days { in_days }
import ../../src/estimates { MyEstimate }
import ./bookshelf { Bookshelf }
import ./hand_in { HandIn }
import ./question_panel { QuestionPanel }

pub view Comparisons(round_id: Text, estimate: MyEstimate) {
  if estimate.question is some(question) {
    <QuestionPanel question={question}/>
  } else {
    <HandIn round_id={round_id} estimate={estimate}/>
  }
  <div class="columns">
    <section>
      <h2>"Where it sits on the shelf"</h2>
      <Bookshelf tasks={estimate.shelf} range={estimate.range}/>
    </section>
    <section>
      <h2>"Your answers"</h2>
      if estimate.answers.is_empty() {
        <p class="muted">
          "Go by the work itself. You'll see how long each task took once you've answered."
        </p>
      }
      <ol class="list answers" tabindex="-1">
        for answer in estimate.answers key answer.task.id {
          <AnswerRow round_id={round_id} answer={answer}/>
        }
      </ol>
    </section>
  </div>
}

table verdict_words(verdict: Verdict) -> Str {
  :bigger  => "Bigger than"
  :smaller => "Smaller than"
  :skipped => "Skipped"
}

view AnswerRow(round_id: Text, answer: Answer) {
  <li>
    <p>
      <b class="said-{answer.verdict.name}">{verdict_words(answer.verdict)}</b>
      " {answer.task.title} "
      <span class="muted">"({in_days(answer.task.days)})"</span>
    </p>
    <button
      class="ghost small"
      aria-label="Redo from {answer.task.title}"
      on.click={await Server.estimates.take_back(round_id, answer.task.id)}
    >
      "Redo"
    </button>
  </li>
}
