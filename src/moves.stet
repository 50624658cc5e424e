// That one story moved is one story booked, as a test on a change from one State to the next.
import server/saved_state { Tx }
import ./logbook
import ./rules
import ./state { State }
import ./story { Story }

// A moved story gets a new ticket, and two stories can be alike, so they're matched by counting.
// Any that are left over have to be the user's own requests.
pub fn books_each_move_once(before: State, after: State, tx: Tx) -> Bool {
  (booked, moved) = (newly_booked(before, after), newly_moved(before, after))
  booked.all(story => {
    left_over = booked.count(it => it.is_alike(story)) - moved.count(it => it.is_alike(story))
    left_over == 0 or (left_over > 0 and rules.is_own_request(story, tx))
  })
}

fn newly_booked(before: State, after: State) -> List<Story> {
  after.suite.waiting.filter(story => story.ticket >= before.suite.next_ticket)
}

fn newly_moved(before: State, after: State) -> List<Story> {
  before.suite.waiting.filter(story => is_newly_moved(before, after, story))
}

fn is_newly_moved(before: State, after: State, story: Story) -> Bool {
  logbook.new_entry(before, after, story)?.outcome is some(:moved(_))
}

// Moving just the story at this position keeps that rule.
pub proof fn one_move_is_booked_once(
  before: State,
  after: State,
  tx: Tx,
  position: Size,
  successor: Story,
) {
  require position < before.suite.waiting.size
  require every i, story in before.suite.waiting {
    is_newly_moved(before, after, story) == (i == position)
  }

  require after.suite.waiting == before.suite.without(position).waiting + [successor]
  require successor.ticket >= before.suite.next_ticket
    and successor.is_alike(before.suite.waiting[position])
  claim books_each_move_once(before, after, tx)

  waiting = before.suite.waiting
  prove newly_booked(before, after) == [successor]
  prove waiting == waiting[..position] + [waiting[position]] + waiting[position + 1..]
  prove waiting[..position].filter(story => is_newly_moved(before, after, story)).size == 0
  prove waiting[position + 1..].filter(story => is_newly_moved(before, after, story)).size == 0
  prove newly_moved(before, after) == [waiting[position]]
}
