// The station's one edit suite, and the plan that follows from it. No start time is ever saved.
// Each is worked out from the time now, so the plan can't fall out of step with the clock.
import ./break_time { Break, Breaks, done_at, real_time, work_clock, working_minutes }
import ./clock { Minute }
import ./story { Job, Story, Ticket, max_minutes }

// Every change to the store copies the line, so it's kept far shorter than would be slow.
pub const max_waiting = 100

pub data Hours { opens_at: Minute = 0, closes_at: Minute = 0 }

// `waiting` is in the order of the requests, and `line` gives the order of work. A story that has
// missed its newscast is still waiting, but isn't in line.
pub data Suite {
  hours: Hours = Hours {},
  job: Job? = none,
  waiting: List<Story> = [],
  next_ticket: Ticket = 1,
  breaks: Breaks = [],
} where @waiting.size <= max_waiting and has_tickets_in_order(@waiting, @next_ticket)

fn has_tickets_in_order(stories: [Story], next_ticket: Ticket) -> Bool {
  every later in 0..stories.size {
    stories[later].ticket < next_ticket
      and every earlier in 0..later { stories[earlier].ticket < stories[later].ticket }
  }
}

// Requests are taken before opening time too, so a suite that's due to open isn't closed.
pub fn Suite.is_closed(self, now: Minute) -> Bool { @hours.closes_at < now }

pub fn Suite.is_full(self) -> Bool { @waiting.size >= max_waiting }

// Every story that's waiting or being edited.
pub fn Suite.stories(self) -> List<Story> {
  if @job is some(job) { [job.story] + @waiting } else { @waiting }
}

// Where a story is in `waiting`.
pub fn Suite.position_of(self, ticket: Ticket) -> Size? {
  @waiting.find_where(story => story.ticket == ticket)
}

// The suite with the story at this position gone.
pub fn Suite.without(self, position: Size) -> Suite {
  require position < @waiting.size
  claim identical(result, Suite {
    ..self,
    waiting: @waiting[..position] + @waiting[position + 1..],
  })

  var rest = copy self
  _ = rest.waiting.remove(position)
  rest
}

// The breaks that aren't over, and those that have paused the job in the suite. The rest no longer
// affect anything, and are forgotten when a break is next added or changed.
pub fn Suite.current_breaks(self, now: Moment) -> List<Break> {
  since = min(now, @job?.started_at else now)
  @breaks.filter(pause => not pause.is_over(since))
}

// The first minute at which a waiting story could start, unless that's in a break.
pub fn Suite.free_at(self, now: Minute) -> Int {
  claim result >= now and result >= @hours.opens_at
  claim if @job is some(job) { result >= job.ready_at(@breaks, now) }
  claim result == now or result == @hours.opens_at or @job?.ready_at(@breaks, now) == result
  claim result == @spec_free_at(now)
  claim never panics

  max(@hours.opens_at, if @job is some(job) { job.ready_at(@breaks, now) } else { now })
}

// When a story for this airtime has to be finished.
pub fn Suite.deadline(self, airs_at: Minute) -> Minute { min(airs_at, @hours.closes_at) }

// The working minutes that the line has, up to the deadline for this airtime.
pub fn Suite.minutes_until(self, airs_at: Minute, now: Minute) -> Int {
  working_minutes(@breaks, @free_at(now), @deadline(airs_at))
}

// The start of the working minute that comes after this many of the line's.
fn Suite.start_after(self, minutes: Int, now: Minute) -> Int {
  done_at(@breaks, @free_at(now), minutes + 1) - 1
}

// This and the next three are for a story that's in line.
pub fn Suite.minutes_ahead(self, story: Story, now: Minute) -> Int {
  @waiting.sum(other => if other.is_ahead_of(story) { other.planned_minutes(now) } else { 0 })
}

pub fn Suite.starts_at(self, story: Story, now: Minute) -> Int {
  claim result == @spec_starts_at(story, now)
  claim never panics

  @start_after(@minutes_ahead(story, now), now)
}

pub fn Suite.ready_at(self, story: Story, now: Minute) -> Int {
  claim result == @spec_ready_at(story, now)
  claim never panics

  done_at(@breaks, @free_at(now), @minutes_ahead(story, now) + story.minutes)
}

// How many working minutes a story can slip and still be in time. It's negative if it's late.
pub fn Suite.spare(self, story: Story, now: Minute) -> Int {
  claim never panics

  @minutes_until(story.airs_at, now) - @minutes_ahead(story, now) - story.minutes
}

// The stories that can still be edited for their newscast, in the order that they will be.
pub fn Suite.line(self, now: Minute) -> List<Story> {
  claim is_permutation(result, @waiting.filter(story => story.airs_at >= now))
  claim every later in 0..result.size {
    every earlier in 0..later { not result[later].is_ahead_of(result[earlier]) }
  }

  @waiting
    .filter(story => not story.is_missed(now))
    .sorted_by(story => (story.airs_at, story.ticket))
}

// The other waiting stories, in the order that they had.
pub fn Suite.missed(self, now: Minute) -> List<Story> {
  @waiting.filter(story => story.is_missed(now)).sorted_by(story => (story.airs_at, story.ticket))
}

// The minutes in line for this airtime and earlier ones, which a new story for it would go behind.
pub fn Suite.minutes_booked(self, airs_at: Minute, now: Minute) -> Int {
  @waiting.sum(other => if other.airs_at <= airs_at { other.planned_minutes(now) } else { 0 })
}

// When a story for this airtime would start, if it were requested now.
pub fn Suite.next_start(self, airs_at: Minute, now: Minute) -> Int {
  claim never panics

  @start_after(@minutes_booked(airs_at, now), now)
}

// The most minutes that a new story for this airtime could have. It has to meet its own deadline,
// and it can take no more than any story that it would push back has to spare.
pub fn Suite.room(self, airs_at: Minute, now: Minute) -> Int {
  claim never panics

  if @is_full() { return 0 }
  own_room = min(max_minutes, @minutes_until(airs_at, now) - @minutes_booked(airs_at, now))
  pushed_back = @waiting.filter(story => story.airs_at > airs_at)
  least_spare = pushed_back.map(story => @spare(story, now)).min() else own_room
  max(0, min(own_room, least_spare))
}

// The most minutes that the story at this position could have, if it were moved to this airtime.
// A story that it would go ahead of may be ready as late as it is now, even if that isn't in time.
pub fn Suite.room_to_move(self, position: Size, airs_at: Minute, now: Minute) -> Int {
  require position < @waiting.size
  claim never panics

  rest = @without(position)
  own_room = min(max_minutes, @minutes_until(airs_at, now) - rest.minutes_booked(airs_at, now))
  behind = rest.waiting.filter(story => story.airs_at > airs_at)
  leeways = behind.map(story => rest.spare(story, now) - min(0, @spare(story, now)))
  max(0, min(own_room, leeways.min() else own_room))
}

// The most minutes with which a waiting story would be in time, without giving up its place. If
// it's late, that's fewer than it has, and if it's missed, that's none.
pub fn Suite.room_in_place(self, story: Story, now: Minute) -> Int {
  claim never panics

  affected = @waiting.filter(other => not other.is_ahead_of(story))
  least_spare = affected.map(other => @spare(other, now)).min() else 0
  change = min(@spare(story, now), max(0, least_spare))
  max(0, story.minutes + change)
}

// The most minutes that the job could be given, with neither it nor a story in line made late or
// later. A line that's waiting for opening time isn't put back until the job reaches that.
pub fn Suite.room_to_extend(self, job: Job, now: Minute) -> Int {
  claim never panics

  ready_at = job.ready_at(@breaks, now)
  own_room = working_minutes(@breaks, ready_at, @deadline(job.story.airs_at))
  idle = working_minutes(@breaks, ready_at, @free_at(now))
  in_line = @waiting.filter(story => not story.is_missed(now))
  least_spare = in_line.map(story => @spare(story, now)).min() else own_room
  max(0, min(own_room, idle + max(0, least_spare)))
}

// These are the same times, for a claim that can't suppose that code returns.
pub spec fn Suite.spec_starts_at(self, story: Story, now: Minute) -> Int {
  real_time(@breaks, @work_clock_at_turn(story, now) + 1) - 1
}

pub spec fn Suite.spec_ready_at(self, story: Story, now: Minute) -> Int {
  real_time(@breaks, @work_clock_at_turn(story, now) + story.minutes)
}

spec fn Suite.work_clock_at_turn(self, story: Story, now: Minute) -> Int {
  work_clock(@breaks, @spec_free_at(now)) + @minutes_ahead(story, now)
}

pub spec fn Suite.spec_free_at(self, now: Minute) -> Int {
  max(@hours.opens_at, if @job is some(job) { job.spec_ready_at(@breaks, now) } else { now })
}

// The plan never gives two stories the same minute.
pub proof fn stories_never_overlap(suite: Suite, first: Story, second: Story, now: Minute) {
  require suite.waiting.has(first) and not first.is_missed(now) and first.is_ahead_of(second)
  claim suite.ready_at(first, now) <= suite.starts_at(second, now)
}
