// A story that has been promised time in the suite.
import ./break_time { Breaks, done_at, real_time, work_clock, working_minutes }
import ./clock { Minute }

pub const max_minutes = 480

// A form shows the message that follows each `where`.
pub type Minutes = Int where 1 <= it <= 480, "Ask for 1 to 480 minutes."

pub type Slug = Text
  where not it.is_blank() and it.char_count() <= 60, "Name the story, in up to 60 characters."

// Requests are numbered in the order that they're accepted, and no number is used twice.
pub type Ticket = Int

// `airs_at` is a copy of its newscast's, so that the line can be planned from the stories alone.
pub data Story {
  ticket: Ticket,
  slug: Slug,
  reporter_id: Text,
  newscast_id: Text,
  airs_at: Minute,
  minutes: Minutes,
}

// The order of work is by airtime, and then by who asked first.
pub fn Story.is_ahead_of(self, other: Story) -> Bool {
  claim result == ((@airs_at, @ticket) < (other.airs_at, other.ticket))

  @airs_at < other.airs_at or (@airs_at == other.airs_at and @ticket < other.ticket)
}

// Whether two stories agree in all that a move leaves as it is.
pub fn Story.is_alike(self, other: Story) -> Bool {
  @slug == other.slug and @reporter_id == other.reporter_id and @minutes == other.minutes
}

// Whether a story that's waiting has missed its newscast. On the dot of its airtime, it hasn't yet.
pub fn Story.is_missed(self, now: Minute) -> Bool { @airs_at < now }

// The minutes that the plan sets aside for a story that's waiting.
pub fn Story.planned_minutes(self, now: Minute) -> Int {
  if @is_missed(now) { 0 } else { @minutes }
}

pub type ExtraMinutes = Int where 0 <= it <= 24 * 60

// A story that the editor has started. `extra_minutes` is what has been added to its booking.
pub data Job { story: Story, started_at: Moment, extra_minutes: ExtraMinutes = 0 }

// When its minutes run out. Those of a break don't count, here or below.
pub fn Job.planned_end(self, breaks: Breaks) -> Int {
  done_at(breaks, clock.round_up(@started_at), @story.minutes + @extra_minutes)
}

pub fn Job.minutes_over(self, breaks: Breaks, now: Minute) -> Int {
  claim never panics

  max(0, working_minutes(breaks, @planned_end(breaks), now))
}

// A job that has no minutes left is taken to be about to finish, even during a break.
pub fn Job.ready_at(self, breaks: Breaks, now: Minute) -> Int {
  spec due = work_clock(breaks, clock.round_up(@started_at)) + @story.minutes + @extra_minutes

  // The plan leaves a job every second of its time, and not a whole minute more.
  claim work_clock(breaks, result) >= due
  claim result == now or work_clock(breaks, result - 1) < due
  claim result >= now
  claim result == @spec_ready_at(breaks, now)
  claim never panics

  max(now, @planned_end(breaks))
}

// The same time, for a claim that can't suppose that code returns.
pub spec fn Job.spec_ready_at(self, breaks: Breaks, now: Minute) -> Int {
  started = work_clock(breaks, clock.round_up(@started_at))
  max(now, real_time(breaks, started + @story.minutes + @extra_minutes))
}
