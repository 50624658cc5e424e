// What the server saves, and the rules that it follows. Rows are held in memory, and each change is
// synced to a log on disk before the reply is sent.
import server/members
import server/saved_state
import server/store
import ./break_time
import ./clock
import ./clock { Minute }
import ./harms
import ./logbook
import ./moves
import ./promises
import ./roles { Role }
import ./rules
import ./story { Story, Ticket }
import ./suite { Suite }

// A form shows the message that follows each `where`.
pub type UserName = Text
  where not it.is_blank() and it.char_count() <= 100, "Enter a name of up to 100 characters."

pub type NewscastName = Text
  where not it.is_blank() and it.char_count() <= 40, "Name the newscast, in up to 40 characters."

pub data Newscast { name: NewscastName, airs_at: Minute }

pub data NewscastIndexes { airtime: store.Index<Minute> }

pub NewscastIndexes is store.Indexes<Text, Newscast> {
  fn add_keys(edit self, _id: Text, newscast: Newscast) { @airtime.add_unique(newscast.airs_at) }
}

pub type Outcome = finished(started_at: Moment) | dropped | moved(to: NewscastName)

// How a story left the suite or its line. This keeps the newscast's name, which may later be
// removed. `paused` is how long a job spent in breaks, which aren't kept either.
pub data LogEntry {
  story: Story,
  newscast: NewscastName,
  outcome: Outcome,
  at: Moment,
  by_id: Text,
  paused: Duration = 0s,
}

pub data LogIndexes { time: store.Index<Moment> }

pub LogIndexes is store.Indexes<Ticket, LogEntry> {
  fn add_keys(edit self, _ticket: Ticket, entry: LogEntry) { @time.add(entry.at) }
}

// The whole newsroom may see all of this.
pub type State {
  // By user id. Show these to others, and not email addresses.
  pub names: store.Table<Text, UserName> = store.Table(),
  pub newscasts: store.Table<Text, Newscast, store.InMemory, NewscastIndexes> = store.Table(),
  pub suite: Suite = Suite {},
  pub log: store.Table<Ticket, LogEntry, store.InMemory, LogIndexes> = store.Table(),
}

pub State is store.Tables

pub fn State.newscast_of(self, story: Story) -> Newscast {
  @newscasts.get(story.newscast_id) else panic("a story's newscast is always listed")
}

// Every story is for a listed newscast, and its copy of the airtime is right.
pub spec fn State.is_valid(self) -> Bool {
  every story in @suite.waiting { @newscasts.row(story.newscast_id)?.airs_at == story.airs_at }
    and if @suite.job is some(job) {
      @newscasts.row(job.story.newscast_id)?.airs_at == job.story.airs_at
    }
}

pub proof fn new_state_is_valid() { claim State {}.is_valid() }

pub fn State.record(edit self, tx: saved_state.Tx, story: Story, outcome: Outcome) {
  newscast = @newscast_of(story).name
  paused = match outcome {
    :finished(started_at) => break_time.time_spent(@suite.breaks, started_at, tx.now)
    :dropped | :moved(_) => 0s
  }

  entry = LogEntry { story, newscast, outcome, at: tx.now, by_id: tx.user_id, paused }
  @log.insert(story.ticket, entry)
}

pub const database = saved_state.Database<State>.new()

// Users sign in with an email address that they've shown is theirs. Their session is in a cookie.
pub const store_options: saved_state.Options = saved_state.Options {
  members: members.Options {
    token_transport: :cookie,
    names: :confirmed_emails,
    // So that an admin who leaves can be removed by another. Any admin can then demote or disable
    // the rest.
    top_role: Role.admin.rank(),
  },
}

pub State is saved_state.Stored {
  keeps_members = true
  keeps_jobs = true
  staff_role = Role.producer.rank()  // The lowest rank for an export that takes `Staff`.

  // This runs after every change, whichever mutation, job or sign-up made it. If a rule is broken,
  // nothing is saved. state.tests breaks each one on purpose.
  //
  // A rule takes three lines: its test, `keeps_rule`, which checks it as the server runs, and
  // `proved require`, which never runs but has it proved of every change. Stet wants those two
  // apart, with a new name each time. A helper would make them all one claim, and then neither
  // `stet prove` nor `stet review` would list them by rule.
  fn rules(before: State, after: State, edit tx: saved_state.Tx) {
    // A new table won't compile until it's listed here, so that it isn't left without rules.
    State { names: _, newscasts: _, suite: _, log } = after

    // Who may change what.
    own_name = rules.may_set_names(before, after, tx)
    kept_own_name = tx.keeps_rule("only a producer can set someone else's name", own_name)
    proved require kept_own_name

    // This one is checked but not proved, since the prover can't tell which roles a change sets.
    tx.guard_rule("only an admin sets someone's role", rules.may_set_roles(tx))

    may_plan = rules.may_set_plan(before, after, tx)
    kept_may_plan = tx.keeps_rule("only a producer plans the day", may_plan)
    proved require kept_may_plan

    may_pause = rules.may_set_breaks(before.suite, after.suite, tx)
    kept_may_pause = tx.keeps_rule("only the editor or a producer plans breaks", may_pause)
    proved require kept_may_pause

    may_run = rules.may_set_job(before.suite, after.suite, tx)
    kept_may_run = tx.keeps_rule("only the editor runs the suite", may_run)
    proved require kept_may_run

    may_extend = rules.may_set_extra_time(before.suite, after.suite, tx)
    kept_may_extend =
      tx.keeps_rule("only its reporter or the editor adds time to a job", may_extend)
    proved require kept_may_extend

    may_write = rules.may_write_stories(before.suite, after.suite, tx)
    kept_may_write =
      tx.keeps_rule("only its reporter or a producer books or changes a story", may_write)
    proved require kept_may_write

    may_remove = rules.may_remove_stories(before.suite, after.suite, tx)
    kept_may_remove = tx.keeps_rule("a reporter can't take another's story out of line", may_remove)
    proved require kept_may_remove

    may_add = rules.may_add_stories(before, after, tx)
    kept_may_add = tx.keeps_rule("only a reporter asks for time, in their own name", may_add)
    proved require kept_may_add

    // What a move has to do.
    one_for_one = moves.books_each_move_once(before, after, tx)
    kept_one_for_one = tx.keeps_rule("one story moved is one story booked", one_for_one)
    proved require kept_one_for_one

    // What the suite has promised.
    now = clock.round_up(tx.now)
    is_excused = rules.is_editors_extra_time(before.suite, after.suite, tx)
    nothing_late = promises.makes_nothing_late(before.suite, after.suite, now) or is_excused
    kept_nothing_late = tx.keeps_rule("no change makes a story late", nothing_late)
    proved require kept_nothing_late

    in_order = promises.keeps_request_order(before.suite, after.suite)
    kept_in_order = tx.keeps_rule("a story keeps its turn, and a new one goes last", in_order)
    proved require kept_in_order

    in_place = promises.leaves_job_in_place(before.suite, after.suite)
    kept_in_place = tx.keeps_rule("a job that has started is never moved", in_place)
    proved require kept_in_place

    on_time = promises.breaks_leave_job_on_time(before.suite, after.suite, now)
    kept_on_time = tx.keeps_rule("no break puts back a job that has started", on_time)
    proved require kept_on_time

    in_turn = promises.starts_in_turn(before.suite, after.suite, tx.now)
    kept_in_turn = tx.keeps_rule("only the next story can start", in_turn)
    proved require kept_in_turn

    is_open = promises.waits_for_opening(before.suite, after.suite)
    kept_is_open = tx.keeps_rule("no job starts before opening time", is_open)
    proved require kept_is_open

    is_back = promises.waits_for_breaks(before.suite, after.suite)
    kept_is_back = tx.keeps_rule("no job starts during a break", is_back)
    proved require kept_is_back

    // What the log has to say.
    log_is_fixed = log.all_old_rows(before.log, _ => false)
    kept_log_is_fixed = tx.keeps_rule("the log is never rewritten", log_is_fixed)
    proved require kept_log_is_fixed

    is_finished = logbook.job_leaves_finished(before, after)
    kept_is_finished = tx.keeps_rule("a job leaves the suite only by being finished", is_finished)
    proved require kept_is_finished

    none_lost = logbook.loses_no_story(before, after)
    kept_none_lost = tx.keeps_rule("a story that leaves the line goes in the log", none_lost)
    proved require kept_none_lost

    log_is_true = logbook.tells_the_truth(before, after, tx)
    kept_log_is_true = tx.keeps_rule("the log says just what happened", log_is_true)
    proved require kept_log_is_true

    // These never run. The first shows that no change relies on the guard in `invariants`.
    if not tx.skips_proof {
      proved require if before.is_valid() { after.is_valid() }
      proved require if before.is_valid() { harms.plans_in_request_order(after, now) }
      proved require if before.is_valid() { harms.starts_in_request_order(before, after) }
      proved require if before.is_valid() and not is_excused {
        harms.costs_no_story_its_newscast(before, after, now)
      }
    }
  }

  // These hold of all that's saved, and a new release tests them before it starts.
  fn invariants(before: State, after: State, edit checks: saved_state.Checks) {
    airtimes_agree = after.suite.stories().all(story => {
      after.newscasts.get(story.newscast_id)?.airs_at == story.airs_at
    })

    checks.guard_rule("a story is planned by its newscast's airtime", airtimes_agree)
    proved require if before.is_valid() and checks.have_passed() { after.is_valid() }
  }
}
