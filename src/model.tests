// A slow, plain newsroom, written from NOTES.md, which routes.tests compares with the server. It
// calls none of the server's code. A time is a number of minutes since the first day began.

pub const newscast_names: List<Text> = ["Eleven", "Noon", "Two", "Six"]

// `newscast` is a position in `newscast_names`.
pub data Item { ticket: Int, newscast: Int, minutes: Int }
pub data Planned { item: Item, starts_at: Int, ready_at: Int }
pub data Logged { item: Item, minutes_taken: Int?, ending: Text }

// Some words that the person has to be told.
pub data Refused { words: Text }

// `clock` is the minute that a clock shows, and `requests` are in the order that they were made.
pub data Day {
  clock: Int = 9 * 60,
  opens_at: Int = 9 * 60,
  closes_at: Int = 23 * 60,
  airtimes: List<Int> = [11 * 60, 12 * 60, 14 * 60, 18 * 60],
  requests: List<Item> = [],
  job: Planned? = none,
  log: List<Logged> = [],
  last_ticket: Int = 0,
}

// A minute that has begun is gone.
pub fn Day.now(self) -> Int { @clock + 1 }

pub fn Day.current_job(self) -> Planned? {
  @job.map(job => Planned { ..job, ready_at: max(job.ready_at, @now()) })
}

pub fn Day.has_aired(self, newscast: Int) -> Bool { @airtimes[newscast] < @now() }

pub fn Day.missed(self) -> List<Item> {
  @requests.filter(item => @has_aired(item.newscast)).sorted_by(item => @airtimes[item.newscast])
}

pub fn Day.free_at(self) -> Int { max(@opens_at, @current_job()?.ready_at else @now()) }

// Plays the day through. The sort is stable, so a newscast's stories stay as they were requested.
pub fn Day.line(self) -> List<Planned> {
  var time = @free_at(), line = List<Planned>()
  for item in @requests.sorted_by(item => @airtimes[item.newscast]) {
    if @has_aired(item.newscast) { continue }
    line.push(Planned { item, starts_at: time, ready_at: time + item.minutes })
    time += item.minutes
  }

  line
}

pub fn Day.plan(self) -> List<Planned> {
  if @current_job() is some(job) { [job] + @line() } else { @line() }
}

pub fn Day.past_air(self, planned: Planned) -> Int {
  planned.ready_at - @airtimes[planned.item.newscast]
}

pub fn Day.past_either(self, planned: Planned) -> Int {
  max(@past_air(planned), planned.ready_at - @closes_at)
}

// ## Reporters

pub fn Day.with_request(self, newscast: Int, minutes: Int) -> Day {
  item = Item { ticket: @last_ticket + 1, newscast, minutes }
  Day { ..self, requests: @requests + [item], last_ticket: item.ticket }
}

fn Day.with_minutes(self, ticket: Int, minutes: Int) -> Day {
  resized =
    @requests.map(item => if item.ticket == ticket { Item { ..item, minutes } } else { item })
  Day { ..self, requests: resized }
}

pub fn Day.without(self, item: Item) -> Day {
  Day { ..self, requests: @requests.filter(other => other != item) }
}

// Whether every story that's new in `next`, or is pushed back there, finishes in time.
fn Day.has_room_for(self, next: Day) -> Bool {
  line = @line()
  next.line().all(planned => {
    next.past_either(planned) <= 0
      or line.any(
        was => was.item.ticket == planned.item.ticket and was.ready_at >= planned.ready_at
      )
  })
}

const every_length: List<Int> = List.filled_by(480, i => i + 1)

pub fn Day.room(self, newscast: Int) -> Int {
  if @requests.size == 100 or @has_aired(newscast) { return 0 }
  every_length.partition_point(minutes => @has_room_for(@with_request(newscast, minutes)))
}

pub fn Day.room_for(self, item: Item) -> Int {
  every_length.partition_point(minutes => {
    next = @with_minutes(item.ticket, minutes)
    @has_room_for(next)
      and next.line().any(it => it.item.ticket == item.ticket and next.past_either(it) <= 0)
  })
}

fn check_room(minutes: Int, room: Int, newscast: Int) {
  if minutes <= room { return }
  amount = match room {
    0 => "No minutes"
    1 => "Only 1 minute"
    else => "Only {room} minutes"
  }

  fail Refused { words: "{amount} would fit before {newscast_names[newscast]}." }
}

fn Day.check_open(self, newscast: Int) {
  if @has_aired(newscast) { fail Refused { words: "has already gone to air" } }
  if @closes_at < @now() { fail Refused { words: "The suite is closed" } }
}

pub fn Day.ask(edit self, newscast: Int, minutes: Int) {
  @check_open(newscast)
  if @requests.size == 100 { fail Refused { words: "The line is full" } }
  check_room(minutes, @room(newscast), newscast)
  self = @with_request(newscast, minutes)
}

pub fn Day.resize(edit self, item: Item, minutes: Int) {
  if minutes > item.minutes { check_room(minutes, @room_for(item), item.newscast) }
  self = @with_minutes(item.ticket, minutes)
}

pub fn Day.move(edit self, item: Item, newscast: Int) {
  if newscast == item.newscast { fail Refused { words: "already for that newscast" } }
  @check_open(newscast)

  // Each length is tried against the line as it is now, with the story still in its old place.
  rest = @without(item)
  room =
    every_length.partition_point(minutes => @has_room_for(rest.with_request(newscast, minutes)))
  check_room(item.minutes, room, newscast)
  self = rest.with_request(newscast, item.minutes)
  @log.push(Logged { item, minutes_taken: none, ending: "moved to {newscast_names[newscast]}" })
}

pub fn Day.drop(edit self, item: Item) {
  self = @without(item)
  @log.push(Logged { item, minutes_taken: none, ending: "dropped by ed" })
}

// ## The editor

pub fn Day.start(edit self, item: Item) {
  if @job is not none { fail Refused { words: "Finish it first" } }
  if @clock < @opens_at { fail Refused { words: "hasn't opened yet" } }
  if @missed().has(item) { fail Refused { words: "has missed its newscast" } }
  if @line()[0].item != item { fail Refused { words: "is next in line now" } }
  self = @without(item)
  @job = Planned { item, starts_at: @clock, ready_at: @now() + item.minutes }
}

pub fn Day.add_time(edit self, job: Planned, minutes: Int) {
  ready_at = job.ready_at + minutes
  minutes_over = ready_at - (job.starts_at + 1 + job.item.minutes)
  if minutes_over > 24 * 60 { fail Refused { words: "a day over its booking" } }
  @job = Planned { ..job, ready_at }
}

pub fn Day.finish(edit self, job: Planned) {
  late = @now() - @airtimes[job.item.newscast]
  ending = if late > 0 { "{late} late" } else { "made air" }
  @log.push(Logged { item: job.item, minutes_taken: @clock - job.starts_at, ending })
  @job = none
}

// ## Producers

pub fn Day.retime(edit self, newscast: Int, airs_at: Int) {
  if airs_at == @airtimes[newscast] { return }
  if airs_at < @now() { fail Refused { words: "has already passed" } }
  if @airtimes.has(airs_at) { fail Refused { words: "already airs at that time" } }
  var next = copy self
  next.airtimes[newscast] = airs_at
  @replan(next)
}

pub fn Day.set_hours(edit self, opens_at: Int, closes_at: Int) {
  if closes_at <= opens_at { fail Refused { words: "has to close after it opens" } }
  if closes_at < @now() { fail Refused { words: "has already passed" } }
  @replan(Day { ..self, opens_at, closes_at })
}

fn Day.replan(edit self, take next: Day) {
  for was in @plan() {
    for planned in next.plan() {
      if planned.item != was.item { continue }
      is_later = next.past_air(planned) > max(0, @past_air(was))
        or next.past_either(planned) > max(0, @past_either(was))
      if is_later { fail Refused { words: "That would make" } }
    }
  }

  self = next
}
