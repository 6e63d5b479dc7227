// The finished tasks that people judged both ways, which is where a discussion should begin.
import ../../share/comparing { Answer, Reference, Verdict }
import ../../share/days { in_days }
import ../../share/revealed { Revealed }

pub view Disputes(people: List<Revealed>) {
  live tasks = disputed_tasks(people)

  if @tasks.is_empty() { return }
  <section>
    <h2>"Where people differ"</h2>
    <ul class="list">
      for task in @tasks key task.id {
        <li>
          <div class="titled dispute">
            <strong>"Compared with {task.title} ({in_days(task.days)})"</strong>
            <p><b class="said-smaller">"Smaller: "</b>{who_said(people, task, :smaller)}</p>
            <p><b class="said-bigger">"Bigger: "</b>{who_said(people, task, :bigger)}</p>
          </div>
        </li>
      }
    </ul>
  </section>
}

fn disputed_tasks(people: [Revealed]) -> List<Reference> {
  answers = people.flat_map(person => person.answers)
  var disputed = List<Reference>()
  for Answer { task, verdict } in answers {
    is_opposed = verdict is :bigger and answers.has(Answer { task, verdict: :smaller })
    if is_opposed and not disputed.has(task) { disputed.push(task) }
  }

  disputed.sorted_by(task => task.days)
}

fn who_said(people: [Revealed], task: Reference, verdict: Verdict) -> Text {
  people
    .filter(person => person.answers.has(Answer { task, verdict }))
    .map(it => it.name)
    .join(", ")
}
