// The search box on the first screen, and the rounds that it finds.
import icons { Icon }
import ../../src/search { Found, FoundRound }

pub view SearchBox(edit typed: Text) {
  <div class="input" role="search">
    <Icon name={icons.search}/>
    <input
      type="search"
      aria-label="Search rounds"
      placeholder="Search titles, descriptions and notes"
      value={edit @typed}
    />
  </div>
}

pub fn count_words(found: Found) -> Text {
  match found.count {
    0 => "No round matches"
    1 => "1 round matches"
    count if count == found.rounds.size => "{count} rounds match"
    count => "{count.with_commas()} rounds match. These are the latest {found.rounds.size}."
  }
}

pub view FoundRounds(found: Found) {
  if found.rounds.is_empty() { return }
  <ul class="list found">
    for round in found.rounds { <FoundRow round={round}/> }
  </ul>
}

view FoundRow(round: FoundRound) {
  <li>
    <div class="titled">
      <a href="/rounds/{round.id}">{round.title}</a>
      if round.details is some(details) { <p class="written details">{details}</p> }
      for note in round.notes {
        <div class="note">
          <strong>{note.name}</strong>
          if round.is_open { <small class="muted">"Only you can see this until the round closes."</small> }
          <p class="written">{note.text}</p>
        </div>
      }
    </div>
    <span class="badge" class.primary={round.is_open}>
      if round.is_open { "Open" } else { "Closed" }
    </span>
  </li>
}
