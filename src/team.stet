// How far everyone has got in a round, so that a lead knows when to close it.
import server/backend { User }
import server/members { Member }
import ./access { Progress }
import ./account
import ./state { database, State }

pub data Teammate { key id: Text, name: Text, progress: Progress }

export query progress(_: User, round_id: Text) -> List<Teammate> {
  teammates(database.state(), database.members().list().items, round_id)
}

pub fn teammates(db: State, accounts: [Member], round_id: Str) -> List<Teammate> {
  accounts.map(member => teammate(db, member, round_id)).filter_map(it => it)
}

// Nobody waits for someone who can't sign in, so they're left out unless they've begun.
fn teammate(db: State, member: Member, round_id: Str) -> Teammate? {
  so_far = access.progress(db, round_id, member.id)
  if so_far is :not_started and (member.disabled or member.invited) { return none }
  Teammate { id: member.id, name: account.name_of(db, member.id), progress: so_far }
}
