// How far everyone has got in a round, so that a lead knows when to close it.
import server/backend { User }
import ./access { Progress }
import ./account
import ./state { database }

pub data Teammate { key id: Text, name: Text, progress: Progress }

// Nobody waits for someone who can't sign in, so they're left out unless they've begun.
export query progress(_: User, round_id: Text) -> List<Teammate> {
  (members, db) = (database.members().list().items, database.state())
  members.filter_map(member => {
    so_far = access.progress(db, round_id, member.id)
    if so_far is :not_started and (member.disabled or member.invited) { return none }
    Teammate { id: member.id, name: account.name_of(db, member.id), progress: so_far }
  })
}
