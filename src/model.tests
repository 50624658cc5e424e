// A slow, plain newsroom, written from NOTES.md, which routes.tests compares with the server. It
// calls none of the server's code. A time is a number of minutes since the first day began.

pub const newscast_names: List<Text> = ["Eleven", "Noon", "Two", "Six"]

// `newscast` is a position in `newscast_names`.
pub data Item { ticket: Int, slug: Text, newscast: Int, minutes: Int }
pub data Planned { item: Item, starts_at: Int, ready_at: Int }
pub data Logged { item: Item, minutes_taken: Int?, ending: Text }

// `until` is the first minute that isn't in it.
pub data Rest { from: Int, until: Int, was_ended: Bool = false }

// Some words that the person has to be told.
pub data Refused { words: Text }

// `clock` is the minute that a clock shows, and `requests` are in the order that they were made.
// `rests` are all the day's breaks, including those that are over.
pub data Day {
  clock: Int = 9 * 60,
  opens_at: Int = 9 * 60,
  closes_at: Int = 23 * 60,
  airtimes: List<Int> = [11 * 60, 12 * 60, 14 * 60, 18 * 60],
  requests: List<Item> = [],
  job: Planned? = none,
  log: List<Logged> = [],
  last_ticket: Int = 0,
  rests: List<Rest> = [],
  job_minutes: Int = 0,
}

// A minute that has begun is gone.
pub fn Day.now(self) -> Int { @clock + 1 }

fn Day.is_resting(self, minute: Int) -> Bool {
  @rests.any(rest => rest.from <= minute < rest.until)
}

// Works through these minutes, a stretch between breaks at a time, and returns when they're done.
fn Day.work(self, from: Int, minutes: Int) -> Int {
  var time = from, left = minutes
  while left > 0 {
    while @is_resting(time) { time += 1 }
    stretch =
      min(left, @rests.filter(it => it.from > time).map(it => it.from - time).min() else left)
    time += stretch
    left -= stretch
  }

  time
}

pub fn Day.working_minutes(self, from: Int, until: Int) -> Int {
  var count = 0
  for minute in from..until {
    if not @is_resting(minute) { count += 1 }
  }

  count
}

// `job_minutes` is all that the job has been given, from the first minute after it was started.
pub fn Day.current_job(self) -> Planned? {
  @job.map(job => Planned { ..job, ready_at: max(@work(job.starts_at + 1, @job_minutes), @now()) })
}

pub fn Day.has_aired(self, newscast: Int) -> Bool { @airtimes[newscast] < @now() }

pub fn Day.missed(self) -> List<Item> {
  @requests.filter(item => @has_aired(item.newscast)).sorted_by(item => @airtimes[item.newscast])
}

pub fn Day.free_at(self) -> Int {
  var time = max(@opens_at, @current_job()?.ready_at else @now())
  while @is_resting(time) { time += 1 }
  time
}

// Plays the day through. The sort is stable, so a newscast's stories stay as they were requested.
pub fn Day.line(self) -> List<Planned> {
  var time = @free_at(), line = List<Planned>()
  for item in @requests.sorted_by(item => @airtimes[item.newscast]) {
    if @has_aired(item.newscast) { continue }
    while @is_resting(time) { time += 1 }
    ready_at = @work(time, item.minutes)
    line.push(Planned { item, starts_at: time, ready_at })
    time = ready_at
  }

  line
}

pub fn Day.plan(self) -> List<Planned> {
  if @current_job() is some(job) { [job] + @line() } else { @line() }
}

pub fn Day.past_air(self, planned: Planned) -> Int {
  planned.ready_at - @airtimes[planned.item.newscast]
}

pub fn Day.past_either(self, planned: Planned) -> Int {
  max(@past_air(planned), planned.ready_at - @closes_at)
}

// ## Reporters

pub fn Day.with_request(self, newscast: Int, minutes: Int) -> Day {
  item = Item { ticket: @last_ticket + 1, slug: "Story {@last_ticket + 1}", newscast, minutes }
  Day { ..self, requests: @requests + [item], last_ticket: item.ticket }
}

fn Day.with_minutes(self, ticket: Int, minutes: Int) -> Day {
  resized =
    @requests.map(item => if item.ticket == ticket { Item { ..item, minutes } } else { item })
  Day { ..self, requests: resized }
}

pub fn Day.without(self, item: Item) -> Day {
  Day { ..self, requests: @requests.filter(other => other != item) }
}

// Whether every story that's new in `next`, or is pushed back there, finishes in time.
fn Day.has_room_for(self, next: Day) -> Bool {
  line = @line()
  next.line().all(planned => {
    next.past_either(planned) <= 0
      or line.any(
        was => was.item.ticket == planned.item.ticket and was.ready_at >= planned.ready_at
      )
  })
}

const every_length: List<Int> = List.filled_by(480, i => i + 1)

pub fn Day.room(self, newscast: Int) -> Int {
  if @requests.size == 100 or @has_aired(newscast) { return 0 }
  every_length.partition_point(minutes => @has_room_for(@with_request(newscast, minutes)))
}

pub fn Day.room_for(self, item: Item) -> Int {
  every_length.partition_point(minutes => {
    next = @with_minutes(item.ticket, minutes)
    @has_room_for(next)
      and next.line().any(it => it.item.ticket == item.ticket and next.past_either(it) <= 0)
  })
}

fn check_room(minutes: Int, room: Int, newscast: Int) {
  if minutes <= room { return }
  amount = match room {
    0 => "No minutes"
    1 => "Only 1 minute"
    else => "Only {room} minutes"
  }

  fail Refused { words: "{amount} would fit before {newscast_names[newscast]}." }
}

fn Day.check_open(self, newscast: Int) {
  if @has_aired(newscast) { fail Refused { words: "has already gone to air" } }
  if @closes_at < @now() { fail Refused { words: "The suite is closed" } }
}

pub fn Day.ask(edit self, newscast: Int, minutes: Int) {
  @check_open(newscast)
  if @requests.size == 100 { fail Refused { words: "The line is full" } }
  check_room(minutes, @room(newscast), newscast)
  self = @with_request(newscast, minutes)
}

pub fn Day.resize(edit self, item: Item, minutes: Int) {
  if minutes > item.minutes { check_room(minutes, @room_for(item), item.newscast) }
  self = @with_minutes(item.ticket, minutes)
}

pub fn Day.move(edit self, item: Item, newscast: Int) {
  if newscast == item.newscast { fail Refused { words: "already for that newscast" } }
  @check_open(newscast)

  // Each length is tried against the line as it is now, with the story still in its old place.
  rest = @without(item)
  room =
    every_length.partition_point(minutes => @has_room_for(rest.with_request(newscast, minutes)))
  check_room(item.minutes, room, newscast)
  self = rest.with_request(newscast, item.minutes)
  @requests[@requests.size - 1].slug = item.slug
  @log.push(Logged { item, minutes_taken: none, ending: "moved to {newscast_names[newscast]}" })
}

fn Day.with_more_time(self, job: Planned, minutes: Int) -> Day {
  Day { ..self, job_minutes: @working_minutes(job.starts_at + 1, job.ready_at) + minutes }
}

pub fn Day.room_for_more(self, job: Planned) -> Int {
  every_length.partition_point(minutes => @first_made_late(@with_more_time(job, minutes)) is none)
}

pub fn Day.add_own_time(edit self, job: Planned, minutes: Int) {
  var next = copy self
  next.add_time(job, minutes)
  if @first_made_late(next) is some(was) {
    how = if @past_either(was) > 0 { "even later" } else { "late" }
    room = @room_for_more(job)
    offer = if room == 0 { "No more" } else { "Only {room} more" }
    fail Refused { words: "“{was.item.slug}” {how}, so ask the editor. {offer} minute" }
  }

  self = next
}

pub fn Day.drop(edit self, item: Item) {
  self = @without(item)
  @log.push(Logged { item, minutes_taken: none, ending: "dropped by ed" })
}

// ## The editor

pub fn Day.start(edit self, item: Item) {
  if @job is not none { fail Refused { words: "Finish it first" } }
  if @clock < @opens_at { fail Refused { words: "hasn't opened yet" } }
  if @rests.any(rest => @is_under_way(rest)) { fail Refused { words: "No job can start during" } }
  if @missed().has(item) { fail Refused { words: "has missed its newscast" } }
  if @line()[0].item != item { fail Refused { words: "is next in line now" } }
  self = @without(item)
  @job = Planned { item, starts_at: @clock, ready_at: @work(@now(), item.minutes) }
  @job_minutes = item.minutes
}

pub fn Day.add_time(edit self, job: Planned, minutes: Int) {
  total = @with_more_time(job, minutes).job_minutes
  if total - job.item.minutes > 24 * 60 { fail Refused { words: "a day over its booking" } }
  @job_minutes = total
}

pub fn Day.finish(edit self, job: Planned) {
  late = @now() - @airtimes[job.item.newscast]
  ending = if late > 0 { "{late} late" } else { "made air" }

  // Every step comes early in its minute, so nearly all of the one that a break is ended in is
  // work.
  resumed = @rests.count(rest => rest.was_ended and job.starts_at < rest.until <= @clock)
  minutes_taken = @working_minutes(job.starts_at, @clock) + resumed
  @log.push(Logged { item: job.item, minutes_taken, ending })
  @job = none
}

// ## Producers

pub fn Day.retime(edit self, newscast: Int, airs_at: Int) {
  if airs_at == @airtimes[newscast] { return }
  if airs_at < @now() { fail Refused { words: "has already passed" } }
  if @airtimes.has(airs_at) { fail Refused { words: "already airs at that time" } }
  var next = copy self
  next.airtimes[newscast] = airs_at
  @replan(next)
}

pub fn Day.set_hours(edit self, opens_at: Int, closes_at: Int) {
  if closes_at <= opens_at { fail Refused { words: "has to close after it opens" } }
  if closes_at < @now() { fail Refused { words: "has already passed" } }
  @replan(Day { ..self, opens_at, closes_at })
}

fn Day.replan(edit self, take next: Day) {
  if @first_made_late(next) is not none { fail Refused { words: "That would make" } }
  self = next
}

fn Day.first_made_late(self, next: Day) -> Planned? {
  next_plan = next.plan()
  for was in @plan() {
    for planned in next_plan {
      if planned.item != was.item { continue }
      is_later = next.past_air(planned) > max(0, @past_air(was))
        or next.past_either(planned) > max(0, @past_either(was))
      if is_later { return was }
    }
  }

  none
}

// ## Breaks

fn Day.is_under_way(self, rest: Rest) -> Bool {
  not rest.was_ended and rest.from <= @clock < rest.until
}

// Those that are under way or to come, in order.
pub fn Day.open_rests(self) -> List<Rest> {
  @rests.filter(rest => not rest.was_ended and @clock < rest.until).sorted_by(rest => rest.from)
}

// The day with this break in place of `was`, if there is one. It takes over the minute that another
// has just been ended in.
fn Day.with_rest(self, was: Rest?, from: Int, minutes: Int) -> Day {
  others = @rests.filter(rest => rest != was).map(rest => {
    if rest.was_ended and rest.until == from + 1 {
      Rest { from: rest.from, until: from }
    } else {
      rest
    }
  })

  Day { ..self, rests: others + [Rest { from, until: from + minutes }] }
}

// The words for the first story that `next` would harm.
fn Day.harm(self, next: Day) -> Text? {
  if @current_job() is some(job)
      and next.current_job() is some(later)
      and later.ready_at > job.ready_at {
    return "That would put back “{job.item.slug}”, which is being edited now."
  }

  was = try @first_made_late(next)
  how = if @past_either(was) > 0 { "even later" } else { "late" }
  "That would make “{was.item.slug}” {how}."
}

pub fn Day.longest_rest(self, was: Rest?, from: Int) -> Int {
  every_length[..240].partition_point(minutes => @harm(@with_rest(was, from, minutes)) is none)
}

pub fn Day.plan_rest(edit self, was: Rest?, from: Int, minutes: Int) {
  if was is some(rest) and @is_under_way(rest) {
    if from != rest.from { fail Refused { words: "keeps its start" } }
    if from + minutes <= @clock { fail Refused { words: "end in the past" } }
  } else if from < @clock {
    fail Refused { words: "has already passed" }
  }

  others = @open_rests().filter(rest => rest != was)
  if others.any(rest => rest.from < from + minutes and from < rest.until) {
    fail Refused { words: "would overlap" }
  }

  if others.size == 20 { fail Refused { words: "At most 20" } }
  next = @with_rest(was, from, minutes)
  if @harm(next) is some(harm) {
    longest = @longest_rest(was, from)
    offer = if longest == 0 {
      "No break"
    } else {
      "The longest break from that start is {longest} min"
    }

    fail Refused { words: "{harm} {offer}" }
  }

  self = next
}

pub fn Day.end_rest(edit self, rest: Rest) {
  @rests.retain(other => other != rest)
  if rest.from <= @clock {
    @rests.push(Rest { from: rest.from, until: @now(), was_ended: true })
  }
}
