// A reporter adds time to their own job. That's a scene's first story, so its ticket is 1.
import tasks
import server/scenarios
import ./account { signed_in }
import ./main { play }
import ./newsroom {
  Newsroom, ask_for, at, book_fire_and_vote, finish_job, job, line, open_newsroom, set_hours,
  start_next, wait_for_dot,
}
import ./people { invited }
import ./requests
import ./board
import ./work

with scenarios

// What Ann is told, when these minutes are refused and nothing changes.
fn refusal(room: Newsroom, more: requests.Minutes) -> Text {
  before = room.ann.send(Server.board.current())
  room.ann.send(Server.work.add_time(1, more)) catch e {
    expect e.kind is :invalid and room.ann.send(Server.board.current()) == before
    return e.message
  }

  panic("it was accepted")
}

test "a reporter gets the minutes that another story can spare, and no more" {
  play(() => {
    room = open_newsroom()
    book_fire_and_vote(room, fire: 30, vote: 143)
    start_next(room.ed)
    expect refusal(room, 7)
      == "That would make “Vote” late, so ask the editor. Only 6 more minutes would fit."
    room.ann.send(Server.work.add_time(1, 5))
    expect refusal(room, 5).ends_with("Only 1 more minute would fit.")
    room.ann.send(Server.work.add_time(1, 1))
    expect job(room.bo)?.ready_at == at("09:37") and line(room.bo) == ["09:37 Vote"]
    expect refusal(room, 1).ends_with("No more minutes would fit.")

    room.ed.send(Server.work.add_time(1, 5))
    expect refusal(room, 1).starts_with("That would make “Vote” even later")
  })
}

test "a reporter can't make their own job late or later" {
  play(() => {
    room = open_newsroom()
    (newscast, closes_at) = each((copy room.noon, "23:00"), (copy room.six, "12:00"))
    set_hours(room.pat, at("09:00"), at(closes_at))
    _ = room.ann.send(ask_for("Fire", newscast, 170))
    start_next(room.ed)
    expect refusal(room, 15)
      == "That would make “Fire” late, so ask the editor. Only 9 more minutes would fit."
    room.ed.send(Server.work.add_time(1, 15))
    expect refusal(room, 5)
      == "That would make “Fire” even later, so ask the editor. No more minutes would fit."
  })
}

test "a job can't be given more than a day, whoever asks" {
  play(() => {
    room = open_newsroom()
    book_fire_and_vote(room, fire: 30, vote: 20)
    start_next(room.ed)
    for _ in 0..3 { room.ed.send(Server.work.add_time(1, 480)) }
    expect refusal(room, 1) == "That job is a day over its booking. Ask the editor to finish it."
    expect room.ed.send(Server.work.add_time(1, 1)) fails e
      and e.message == "That job is a day over its booking. Please mark it finished."
  })
}

test "only its reporter, the editor or an admin adds time, and a reporter can't finish" {
  play(() => {
    room = open_newsroom()
    book_fire_and_vote(room, fire: 30, vote: 20)
    start_next(room.ed)
    for person in [copy room.bo, copy room.pat] {
      expect person.send(Server.work.add_time(1, 5)) fails e
        and e.kind is :forbidden
        and e.message == "Only its reporter or the video editor can add time to a job."
    }

    expect room.bo.send(Server.work.add_time(2, 5)) fails e
      and e.message == "That story isn't being edited now."
    expect finish_job(room.ann) fails e and e.kind is :forbidden
    expect job(room.ann)?.ready_at == at("09:31")

    invited("al", :admin).0.send(Server.work.add_time(1, 150))
    expect room.bo.send(Server.board.current()).line[0].outlook == :misses_air(21)
  })
}

test "a reporter who's made a producer can still add time to their own job, if it fits" {
  play(() => {
    room = open_newsroom()
    (cy, cy_id) = invited("cy")
    _ = cy.send(ask_for("Fire", room.noon, 170))
    start_next(room.ed)
    signed_in("admin").send(Server.people.set_role(cy_id, :producer))
    producer = signed_in("cy")
    producer.send(Server.work.add_time(1, 5))
    expect producer.send(Server.work.add_time(1, 5)) fails e and e.message.contains("Only 4 more")
  })
}

test "a reporter and the editor who add time at once both get it" {
  set_time_limit(5m)
  play(() => {
    room = open_newsroom()
    book_fire_and_vote(room, fire: 30, vote: 20)
    start_next(room.ed)
    wait_for_dot("09:20")
    simulate(only: [], () => {
      people = [copy room.ann, copy room.ed]
      statuses = tasks.map_index(2, i => people[i].post_call(Server.work.add_time(1, 5)).status())
      expect statuses == [200, 200]
      expect job(room.bo)?.ready_at == at("09:41") and line(room.bo) == ["09:41 Vote"]
    })
  })
}

test "of extra time and a request that arrive at once and can't both fit, just one is accepted" {
  set_time_limit(5m)
  play(() => {
    room = open_newsroom()
    book_fire_and_vote(room, fire: 30, vote: 129)
    start_next(room.ed)
    simulate(only: [], () => {
      [extra, request] = tasks.map_index(2, i => {
        if i == 0 { return room.ann.post_call(Server.work.add_time(1, 15)) }
        room.bo.post_call(ask_for("Storm", room.noon, 10))
      }) else never

      if extra.status() == 200 {
        expect request.contains("Only 5 minutes") and line(room.bo) == ["09:46 Vote"]
      } else {
        expect extra.contains("Only 10 more") and line(room.bo) == ["09:31 Vote", "11:40 Storm"]
      }
    })
  })
}
