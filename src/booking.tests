import ./suite { max_waiting, start_times, suite_with }

pub fn request_for(airs_at: Minute, minutes: Minutes) -> Request {
  Request { slug: "Story", reporter_id: "ann", newscast_id: "at {airs_at}", airs_at, minutes }
}

test "a request may finish on the dot, but not a minute after" {
  var suite = suite_with([(100, 30)])
  expect book(edit suite, request_for(100, 61), 10) fails Refusal.no_room(60)
  expect book(edit suite, request_for(100, 60), 10).ticket == 2
  expect start_times(suite, 10) == [(1, 10), (2, 40)]
}

test "the line has a limit" {
  var suite = suite_with([])
  for _ in 0..max_waiting { _ = book(edit suite, request_for(900, 1), 0) }
  expect book(edit suite, request_for(900, 1), 0) fails Refusal.line_is_full
}

type Hour = Int where 1 <= it <= 5
type Short = Int where 1 <= it <= 70

// The model keeps each story's airtime and minutes in the order of work, and plays the day through.
fn is_all_in_time(line: [(Minute, Int)]) -> Bool {
  var time = 0
  for (airs_at, minutes) in line {
    time += minutes
    if time > airs_at { return false }
  }

  true
}

fn inserted(line: [(Minute, Int)], airs_at: Minute, minutes: Int) -> List<(Minute, Int)> {
  line.filter(it => it.0 <= airs_at) + [(airs_at, minutes)] + line.filter(it => it.0 > airs_at)
}

test "requests are answered as by trying every length" (requests: List<(Hour, Short)>) {
  compare_with_model(requests)
}

test "the model agrees about a full line, which generated requests seldom reach" {
  compare_with_model(List.filled(101, (Hour(5), Short(1))))
}

fn compare_with_model(requests: [(Hour, Short)]) {
  var suite = suite_with([]), line = List<(Minute, Int)>()
  for (hour, minutes) in requests {
    airs_at: Minute = hour * 60
    var most = 0
    while is_all_in_time(inserted(line, airs_at, most + 1)) { most += 1 }
    if line.size == 100 {
      expect book(edit suite, request_for(airs_at, minutes), 0) fails Refusal.line_is_full
    } else if minutes <= most {
      _ = book(edit suite, request_for(airs_at, minutes), 0)
      line = inserted(line, airs_at, minutes)
    } else {
      expect book(edit suite, request_for(airs_at, minutes), 0) fails Refusal.no_room(room)
        and room == most
    }

    expect suite.line(0).map(story => (story.airs_at, Int(story.minutes))) == line
  }
}

test "a story can grow by what it and those behind it have to spare" {
  var suite = suite_with([(100, 95), (200, 30), (200, 50), (400, 200)])
  expect resize(edit suite, 1, 56, 0) fails Refusal.no_room(55)
  resize(edit suite, 1, 55, 0)
  expect start_times(suite, 0) == [(1, 0), (2, 95), (3, 150), (4, 200)]

  // Half an hour on, it's in time but the next is late, so it can only shrink.
  expect resize(edit suite, 1, 56, 30) fails Refusal.no_room(55)
  expect resize(edit suite, 2, 51, 30) fails Refusal.no_room(20)
  resize(edit suite, 1, 54, 30)
}

test "missed stories count toward the line's limit" {
  var suite = suite_with(List.filled(max_waiting, (Minute(100), Minutes(1))))
  expect suite.line(101).is_empty()
  expect book(edit suite, request_for(900, 1), 101) fails Refusal.line_is_full
}

type Idle = Int where 0 <= it <= 200

test "a story that's cut to the minutes in a refusal can then be moved" (
  requests: List<(Hour, Short)>,
  to: Hour,
  now: Idle,
) {
  line = suite_with(
    requests[..min(requests.size, max_waiting)].map(
      ((hour, minutes)) => (Minute(hour * 60), Minutes(minutes))
    )
  )
  for position, story in line.waiting {
    var suite = copy line
    move(edit suite, position, request_for(to * 60, story.minutes), now) catch :no_room(most) {
      minutes = Minutes.of(most) else continue
      resize(edit suite, position, minutes, now)
      expect move(edit suite, position, request_for(to * 60, minutes), now) succeeds
    }
  }
}
