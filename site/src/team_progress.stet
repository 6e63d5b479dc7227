// Who is done, and whom the round is waiting for.
import avatar { Avatar }
import ../../src/team

pub view TeamProgress(round_id: Text) {
  live loaded = Server.team.progress(round_id)

  teammates = @loaded else return
  done = teammates.count(teammate => teammate.progress is :done)

  <section class="team">
    <h2>"The team: {done} of {teammates.size} done"</h2>
    <ul>
      for teammate in teammates {
        <li>
          <Avatar name={teammate.name}/>
          <div class="titled">
            <strong>{teammate.name}</strong>
            match teammate.progress {
              :not_started => <span class="status muted">"Not started"</span>
              :comparing => <span class="status warning">"Comparing"</span>
              :done => <span class="status success">"Done"</span>
            }
          </div>
        </li>
      }
    </ul>
  </section>
}
