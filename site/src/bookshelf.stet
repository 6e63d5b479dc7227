// Draws the finished tasks as books in order of size, which fade as the answers rule them out.
import ../../share/days { figure }
import ../../share/ranges { Range }
import ../../src/estimates { Placed }

// With more books than this, a spine is too thin for its days.
const most_labeled = 16

pub view Bookshelf(tasks: List<Placed>, range: Range) {
  live left = tasks.count(task => task.standing is :current | :undecided)

  // The new task goes just before those that took longer, even if they were skipped.
  live slot =
    tasks.find_where(task => range.high is some(high) and task.days >= high) else tasks.size

  <figure>
    <div class="books" aria-hidden="true">
      for position, task in tasks if position < @slot {
        <Book task={task} position={position} count={tasks.size}/>
      }
      if @left == 0 and range.has_an_end() {
        <div class="book is-new" style.height="{height_of(@slot, tasks.size)}%">"New"</div>
      }
      for position, task in tasks if position >= @slot {
        <Book task={task} position={position} count={tasks.size}/>
      }
    </div>
    <figcaption role="status">
      <strong>
        if range.has_an_end() { {range.words()} } else { "It could be anywhere" }
      </strong>
      <span class="muted">"{@left} of {tasks.size.with_noun("task", "tasks")} left in play"</span>
    </figcaption>
  </figure>
}

view Book(task: Placed, position: Size, count: Size) {
  <div class="book is-{task.standing.name}" style.height="{height_of(position + 1, count)}%">
    if count <= most_labeled { {spine(task)} }
  </div>
}

// A book's height is a percentage, which goes by its rank and not by its days.
fn height_of(rank: Size, count: Size) -> F64 { 30.0 + 70.0 * F64(rank) / F64(count) }

// The days stay off a task that may still come up, so that they don't sway the answer.
fn spine(task: Placed) -> Text {
  match task.standing {
    :current => "?"
    :undecided => ""
    :shorter | :longer | :skipped => figure(task.days)
  }
}
