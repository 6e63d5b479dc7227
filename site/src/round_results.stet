// A closed round: where the ranges agree, and what's left to talk about.
import avatar { Avatar }
import ../../share/agreement { Agreement }
import ../../share/days { Days, in_days }
import ../../share/planning
import ../../share/revealed { Revealed }
import ./disputes { Disputes }
import ./outcome_words { LandingBadge, backing, headline, span_words }
import ./range_chart { RangeChart }

pub view RoundResults(people: List<Revealed>, took: Days?) {
  live ranges = people.map(person => person.range)

  <Summary people={people} took={took}/>
  if not people.is_empty() {
    <RangeChart people={people} best={Agreement(@ranges).best()}/>
  }
  <div class="columns"><Disputes people={people}/><Notes people={people}/></div>
}

view Summary(people: List<Revealed>, took: Days?) {
  live ranges = people.map(person => person.range)
  live found = Agreement(@ranges)
  live full_span = agreement.full_span_of(@ranges)
  live planning_range = planning.range_of(people)

  <div class="card summary">
    <div class="agreed">
      <h2 class="eyebrow">"Where the ranges agree"</h2>
      <p class="big-range">{headline(@found)}</p>
      <p>{backing(@found)}</p>
    </div>
    if @planning_range is some(range) {
      <div class="planning">
        <h2 class="eyebrow">"Planning range"</h2>
        <p class="figure">{span_words(range)}</p>
        <small class="muted">
          "From the lowest low end to the highest high end, after setting aside one of each for every full five ranges."
          if people.any(person => not person.is_complete) {
            " An unfinished range is first cut down to the stretch that the finished ones span, if it overlaps that."
          }
        </small>
      </div>
    }
    if @found.total > 1 {
      <div class="spread">
        <h2 class="eyebrow">"All ranges together"</h2>
        <p class="figure">{span_words(@full_span)}</p>
        if agreement.meeting_point(@ranges) is some(point) {
          <p>"They all touch at {in_days(point)}"</p>
        }
      </div>
    }
    if took is some(days) {
      <div class="actual">
        <h2 class="eyebrow">"It really took"</h2>
        <p class="figure">{in_days(days)}</p>
        <LandingBadge landing={@found.landing(days)}/>
      </div>
    }
  </div>
}

view Notes(people: List<Revealed>) {
  live writers = people.filter(person => not person.note.is_blank())

  if @writers.is_empty() { return }
  <section>
    <h2>"Notes"</h2>
    <ul class="list">
      for person in @writers {
        <li class="note">
          <Avatar name={person.name}/>
          <div class="titled">
            <strong>{person.name}</strong><p class="written">{person.note}</p>
          </div>
        </li>
      }
    </ul>
  </section>
}
