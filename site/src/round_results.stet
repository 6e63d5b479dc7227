// A closed round: where the ranges agree, and what's left to talk about.
import ../../share/agreement { Agreement }
import ../../share/days { in_days }
import ../../share/ranges { Range }
import ../../src/results { Revealed }
import ./disputes { Disputes }
import ./outcome_words { backing, headline }
import ./range_chart { RangeChart }

pub view RoundResults(people: List<Revealed>) {
  live ranges = people.map(person => person.range)

  <Summary ranges={@ranges}/>
  if not people.is_empty() {
    <RangeChart people={people} best={Agreement(@ranges).best()}/>
  }
  <div class="columns"><Disputes people={people}/></div>
}

view Summary(ranges: List<Range>) {
  live found = Agreement(ranges)
  live spread = agreement.spread_of(ranges)

  <div class="card summary">
    <div class="agreed">
      <h2 class="eyebrow">"Where the ranges agree"</h2>
      <p class="big-range">{headline(@found)}</p>
      <p>{backing(@found)}</p>
    </div>
    if @found.total > 1 {
      <div class="spread">
        <h2 class="eyebrow">"Lowest to highest"</h2>
        <p class="figure">
          if @spread.has_an_end() { {@spread.words()} } else { "Open at both ends" }
        </p>
        if agreement.meeting_point(ranges) is some(point) {
          <p>"They all touch at {in_days(point)}"</p>
        }
      </div>
    }
  </div>
}
