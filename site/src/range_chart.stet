// Draws each person's range as a bar. The ranges' ends are evenly spaced and not to scale, so that
// half a day and half a year are both readable.
import avatar { Avatar }
import ../../share/agreement { Band }
import ../../share/days { Days, figure }
import ../../share/ranges { Range }
import ../../share/revealed { Revealed }

// `best` has the stretches to highlight.
pub view RangeChart(people: List<Revealed>, best: List<Range>) {
  live ranges = people.map(person => person.range)
  live ends = agreement.ends_of(@ranges)
  live bands = agreement.bands_of(@ranges)

  <div class="chart" style.--ends="{@ends.size}">
    <div class="line" aria-hidden="true">
      <span class="caption">"Ranges that overlap"</span>
      <Overlaps bands={@bands} best={best}/>
    </div>
    for person in people {
      <div class="line lane">
        <Who person={person}/>
        <div class="track" aria-hidden="true">
          for i, band in @bands key i { <div class="band" class.best={best.has(band.range)}></div> }
          if person.range.has_an_end() { <Bar range={person.range} ends={@ends}/> }
        </div>
      </div>
    }
    <div class="line" aria-hidden="true">
      <span class="caption">"Days, not to scale"</span>
      <div class="axis">
        for end in @ends key end.units {
          <span style.left="{percent_at(end, @ends)}%">{figure(end)}</span>
        }
      </div>
    </div>
  </div>
}

// How far along the chart one of the ends is.
fn percent_at(days: Days, ends: [Days]) -> F64 {
  100.0 * F64(ends.count(end => end <= days)) / F64(ends.size + 1)
}

view Overlaps(bands: List<Band>, best: List<Range>) {
  live tallest = bands.map(band => band.support).max() else 0

  <div class="track overlaps">
    for i, band in bands key i {
      <div class="band" class.best={best.has(band.range)}>
        if band.support > 0 {
          <div class="support" style.height="{90.0 * F64(band.support) / F64(@tallest)}%">
            "{band.support}"
          </div>
        }
      </div>
    }
  </div>
}

view Who(person: Revealed) {
  <div class="who">
    <Avatar name={person.name}/>
    <div class="titled">
      <strong>{person.name}</strong>
      <small>
        {person.range.words()} if not person.is_complete { " (unfinished)" }
      </small>
    </div>
  </div>
}

view Bar(range: Range, ends: List<Days>) {
  live start = range.low.map(low => percent_at(low, ends)) else 0.0
  live stop = range.high.map(high => percent_at(high, ends)) else 100.0

  <div
    class="bar"
    class.open-low={range.low is none}
    class.open-high={range.high is none}
    style.left="{@start}%"
    style.width="{@stop - @start}%"
  ></div>
}
