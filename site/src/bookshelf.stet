// Draws the finished tasks as books in order of size, which fade as the answers rule them out.
import ../../share/days { figure }
import ../../share/ranges { Range }
import ../../src/estimates { Placed }

// With more books than this, a spine is too thin for its days.
const most_labeled = 16

pub view Bookshelf(tasks: List<Placed>, range: Range) {
  live left = tasks.count(task => task.standing is :current | :undecided)

  <figure>
    <div class="books" aria-hidden="true">
      for position, task in tasks {
        <div
          class="book is-{task.standing.name}"
          style.height="{30 + 70 * (position + 1) / tasks.size}%"
        >
          if tasks.size <= most_labeled { {spine(task)} }
        </div>
      }
    </div>
    <figcaption role="status">
      <strong>
        if range.has_an_end() { {range.words()} } else { "It could be anywhere" }
      </strong>
      <span class="muted">"{@left} of {tasks.size.with_noun("task", "tasks")} left in play"</span>
    </figcaption>
  </figure>
}

// The days stay off a task that may still come up, so that they don't sway the answer.
fn spine(task: Placed) -> Text {
  match task.standing {
    :current => "?"
    :undecided => ""
    :shorter | :longer | :skipped => figure(task.days)
  }
}
