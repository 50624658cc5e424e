// The waiting stories in the order of work, under the newscasts that they're for.
import ../../share/shown_break { Pause }
import ../../src/board { Board, Listing, Newscast, Outlook, Slot }
import ./pauses
import ./story_menu { StoryMenu }
import ./times

// A story with less than this to spare is marked, so that its reporter stays close to the suite.
const tight_minutes = 10

pub view Line(board: Board, may_plan: Bool) {
  <div class="line">
    if board.newscasts.is_empty() {
      <div class="empty">
        <p>"No newscasts are listed for the next 24 hours."</p>
        if may_plan { <a class="button primary" href="/plan">"Plan the day"</a> }
      </div>
    }
    for newscast in board.newscasts { <NewscastCard newscast={newscast} board={board}/> }
  </div>
}

view NewscastCard(newscast: Newscast, board: Board) {
  live stories = (board.missed + board.line.map(slot => slot.story)).filter(
    story => story.airs_at == newscast.airs_at
  )
  live until_air = (newscast.airs_at - board.now) / 1m

  <div class="card newscast">
    <header>
      <h2>{newscast.name}</h2>
      <p class="airtime">
        if @until_air > 0 {
          "{times.on_day(newscast.airs_at, board.now)}, in {times.length(@until_air)}"
        } else {
          "Aired at {times.on_day(newscast.airs_at, board.now)}"
        }
      </p>
      if @until_air > 0 and board.hours is not none {
        <p class="room">{room_text(newscast.room)}</p>
      }
    </header>
    if not @stories.is_empty() {
      <ol>
        for story in @stories key story.booking.ticket { <StoryRow story={story} board={board}/> }
      </ol>
    }
  </div>
}

pub fn room_text(minutes: Int) -> Text {
  if minutes == 0 { "Full" } else { "Room for {minutes} min" }
}

// This goes after a story's other times, and is empty if it has no break to wait through.
pub fn pause_text(slot: Slot, breaks: [Pause]) -> Text {
  names = pauses.pausing(breaks, slot.starts_at, slot.ready_at) else return ""
  " · pauses for {names}"
}

// A story keeps its row when it misses its newscast, so that a dialog which is open on it stays.
view StoryRow(story: Listing, board: Board) {
  live slot = board.line.first_where(it => it.story.booking.ticket == story.booking.ticket)

  <li class="story" class.mine={story.is_mine}>
    if @slot is some(slot) {
      <time class="starts">{times.on_day(slot.starts_at, board.now)}</time>
    }
    <div class="about">
      <strong>{story.booking.slug}</strong>
      <small>
        "{if story.is_mine { "You" } else { story.reporter }} · {story.booking.minutes} min"
        if @slot is some(slot) {
          " · ready {times.on_day(slot.ready_at, board.now)}{pause_text(slot, board.breaks)}"
        }
      </small>
    </div>
    if @slot is some(slot) { <OutlookBadge outlook={slot.outlook}/> } else { <MissedBadge/> }
    <div class="options">
      if story.may_drop { <StoryMenu story={story} board={board}/> }
    </div>
  </li>
}

pub view MissedBadge() { <span class="badge danger">"Missed its newscast"</span> }

pub view OutlookBadge(outlook: Outlook) {
  match outlook {
    :spare(0) => <span class="badge warning">"No time to spare"</span>
    :spare(minutes) => {
      <span class="badge" class.warning={minutes < tight_minutes}>
        "{times.length(minutes)} to spare"
      </span>
    }
    :misses_air(minutes) => <span class="badge danger">"{times.length(minutes)} late"</span>
    :past_closing => <span class="badge danger">"Runs past closing"</span>
  }
}
