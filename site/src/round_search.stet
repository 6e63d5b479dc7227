// The search box on the first screen, and the rounds that it finds.
import ../../src/search { Found, FoundRound }
import ./marked { Marked }

pub view SearchBox(edit phrase: Text) {
  var typed = @phrase

  // This waits for a pause, since a first letter would match nearly everything, many times over.
  task search_for_typed {
    restart on @typed

    if not @typed.is_blank() { await sleep(200ms) }
    @phrase = @typed
  }

  // A link or Back can change the phrase too.
  task show_phrase {
    restart on @phrase

    @typed = @phrase
  }

  <div role="search">
    <input
      type="search"
      aria-label="Search rounds"
      placeholder="Search titles, descriptions and notes"
      value={edit @typed}
    />
  </div>
}

pub fn count_words(found: Found) -> Text {
  match found.count {
    0 => "No round matches"
    1 => "1 round matches"
    count if count == found.rounds.size => "{count} rounds match"
    count => "{count.with_commas()} rounds match. These are the latest {found.rounds.size}."
  }
}

pub view FoundRounds(found: Found) {
  if found.rounds.is_empty() { return }
  <ul class="list found">
    for round in found.rounds { <FoundRow round={round} phrase={found.phrase}/> }
  </ul>
}

view FoundRow(round: FoundRound, phrase: Str) {
  <li>
    <div class="titled">
      <a href="/rounds/{round.id}"><Marked text={round.title} phrase={phrase}/></a>
      if round.details is some(details) {
        <p class="written"><Marked text={details} phrase={phrase}/></p>
      }
      for note in round.notes {
        <div class="note">
          <strong>{note.name}</strong>
          if round.is_open {
            <small class="muted">"Only you can see this until the round closes."</small>
          }
          <p class="written"><Marked text={note.text} phrase={phrase}/></p>
        </div>
      }
    </div>
    <span class="badge" class.primary={round.is_open}>
      if round.is_open { "Open" } else { "Closed" }
    </span>
  </li>
}
