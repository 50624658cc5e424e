// What the server saves, and the rules that it follows. Rows are held in memory, and each change is
// synced to a log on disk before the reply is sent.
import server/members
import server/saved_state
import server/store
import ./clock { Minute }
import ./promises
import ./roles
import ./roles { Role }
import ./story { Story }
import ./suite { Suite }

// A form shows the message that follows each `where`.
pub type UserName = Text
  where not it.is_blank() and it.char_count() <= 100, "Enter a name of up to 100 characters."

pub type NewscastName = Text
  where not it.is_blank() and it.char_count() <= 40, "Name the newscast, in up to 40 characters."

pub data Newscast { name: NewscastName, airs_at: Minute }

pub data NewscastIndexes { airtime: store.Index<Minute> }

pub NewscastIndexes is store.Indexes<Text, Newscast> {
  fn add_keys(edit self, _id: Text, newscast: Newscast) { @airtime.add_unique(newscast.airs_at) }
}

// The whole newsroom may see all of this.
pub type State {
  // By user id. Show these to others, and not email addresses.
  pub names: store.Table<Text, UserName> = store.Table(),
  pub newscasts: store.Table<Text, Newscast, store.InMemory, NewscastIndexes> = store.Table(),
  pub suite: Suite = Suite {},
}

pub State is store.Tables

pub fn State.newscast_of(self, story: Story) -> Newscast {
  @newscasts.get(story.newscast_id) else panic("a story's newscast is always listed")
}

pub const database = saved_state.Database<State>.new()

// Users sign in with an email address that they've shown is theirs. Their session is in a cookie.
pub const store_options: saved_state.Options = saved_state.Options {
  members: members.Options {
    token_transport: :cookie,
    names: :confirmed_emails,
    // So that an admin who leaves can be removed by another. Any admin can then demote or disable
    // the rest.
    top_role: Role.admin.rank(),
  },
}

pub State is saved_state.Stored {
  keeps_members = true
  keeps_jobs = true
  staff_role = Role.producer.rank()  // The lowest rank for an export that takes `Staff`.

  // This runs after every change, whichever mutation, job or sign-up made it. If a rule is broken,
  // nothing is saved. state.tests breaks each one on purpose.
  fn rules(before: State, after: State, edit tx: saved_state.Tx) {
    State { names, newscasts, suite } = after
    role = roles.with_rank(tx.role)

    only_own_name = names.all_changes(before.names, (member_id, _, _) => member_id == tx.user_id)
    tx.guard_rule(
      "only a producer can set someone else's name",
      only_own_name or role.has_duty(:plan_day),
    )

    same_newscasts = newscasts.all_changes(before.newscasts, (_, _, _) => false)
    same_plan = same_newscasts and suite.hours == before.suite.hours
    tx.guard_rule("only a producer plans the day", same_plan or role.has_duty(:plan_day))

    nothing_late = promises.makes_nothing_late(before.suite, suite, clock.round_up(tx.now))
    tx.guard_rule("no change makes a story late", nothing_late)

    in_order = promises.keeps_request_order(before.suite, suite)
    tx.guard_rule("a story keeps its turn, and a new one goes last", in_order)
  }

  // These hold of all that's saved, and a new release tests them before it starts.
  fn invariants(_before: State, after: State, edit checks: saved_state.Checks) {
    airtimes_agree = after.suite.stories().all(story => {
      after.newscasts.get(story.newscast_id)?.airs_at == story.airs_at
    })

    checks.guard_rule("a story is planned by its newscast's airtime", airtimes_agree)
  }
}
