import calls { Edit, Seen }
import server/access_test { Customer }
import server/scenarios { Reply, TestClient, anonymous, checkpoint }
import server/two_worlds
import ../share/shown_break
import ./account { mailed_code, signed_in }
import ./main { play }
import ./newsroom {
  Newsroom, add_break, ask_for, at, finish_job, job, list_newscast, next_booking, open_newsroom,
  set_hours, start_next,
}
import ./people { invited }
import ./breaks
import ./newscasts
import ./work
import ./requests
import ./board
import ./reset
import ./hours

// This finds each export by itself, and fails if one lets in a stranger, someone who has left, or a
// role that isn't listed for it below. The newsroom's work is all shared.
test "each route refuses those whom it isn't for" with scenarios {
  set_time_limit(5m)
  access_test.run(play, set_up_users, [:shared("/*")])
}

test "someone who tries another's job is told whose it is" with scenarios {
  play(() => {
    room = open_newsroom()
    _ = room.ann.send(ask_for("Fire", room.noon, 30))
    expect room.ed.send(ask_for("Storm", room.noon, 30)) fails e
      and e.message == "Only a reporter can ask for edit time."
    expect start_next(room.pat) fails e
      and e.message == "Only the video editor can start or finish a job."
    expect list_newscast(room.ann, "Late", at("23:00")) fails e
      and e.message == "Only a producer can set the newscasts and the suite's hours."
    expect room.bo.send(Server.requests.drop(Seen.of(next_booking(room.bo)), :in_line)) fails e
      and e.message == "Only its reporter, a producer or the editor can drop a story."
    expect anonymous().send(Server.board.current()) fails e and e.kind is :signed_out
  })
}

// This plays a scene twice, changing only a secret, and fails if any route then sends an outsider
// something different.
test "only producers and admins can tell what someone's email address is" with scenarios {
  set_time_limit(5m)
  two_worlds.run(play, worlds => {
    (admin, room) = (signed_in("admin"), open_newsroom())
    _ = worlds.secretly_either(
      owner: admin,
      outsiders: [copy room.bo, copy room.ed, anonymous()],
      () => join_and_book(admin, "cy", room.noon),
      () => join_and_book(admin, "di", room.noon),
    )

    work_on_stories(room)
  })
}

// Whichever addresses they have, Ann is only invited, and Cass joins and books four stories.
fn join_and_book(admin: TestClient, address: Str, newscast_id: Str) -> Reply {
  admin.send(Server.people.invite("Ann", "{address}.ann@example.com", :reporter))
  since = checkpoint()
  reply = admin.post_call(Server.people.invite("Cass", "{address}@example.com", :reporter))
  anonymous().send(Server.reset.set_password(mailed_code(address, since), "a-password"))
  cass = signed_in(address)
  for _ in 0..4 { _ = cass.send(ask_for("Fire", newscast_id, 20)) }

  // The outsiders replay the scene's calls, and so they'd sign in with her old password.
  cass.send(Server.account.change_password("a-password", "her-own-password"))
  reply
}

// The outsiders try each mutation on Cass's stories, which end up in the log, the suite and the
// line. Many of these are refused, and a refusal could name her.
fn work_on_stories(room: Newsroom) {
  start_next(room.ed)
  finish_job(room.ed)
  room.ed.send(Server.requests.drop(Seen.of(next_booking(room.ed)), :in_line))
  room.pat.send(add_break("Repair", at("11:00"), 5))
  repair = copy room.bo.send(Server.board.current()).breaks[0].listed
  too_long = shown_break.Details { ..repair.details, starts_at: at("09:05"), minutes: 240 }
  for person in [anonymous(), copy room.bo, copy room.ed] {
    next = next_booking(room.bo)
    details = requests.Details { slug: next.slug, minutes: next.minutes }
    noon = newscasts.Details { name: "Noon", airs_at: at("12:00") }
    open = hours.Hours { opens_at: at("09:00"), closes_at: at("23:00") }
    _ = person.post_call(Server.hours.close_now(Seen.of(open)))
    _ = person.post_call(Server.breaks.update(repair.id, Edit.of(repair.details, too_long)))
    _ = person.post_call(Server.breaks.update(repair.id, Edit.of(repair.details, repair.details)))
    _ = person.post_call(Server.breaks.end(Seen.of(repair)))
    _ = person.post_call(Server.breaks.add(too_long))
    _ = person.post_call(ask_for("Storm", room.noon, 170))
    _ = person.post_call(Server.newscasts.update(room.noon, Edit.of(noon, noon)))
    _ = person.post_call(Server.requests.change(next.ticket, Edit.of(details, details)))
    _ = person.post_call(Server.requests.move(Seen.of(next), room.six, :in_line))
    _ = person.post_call(Server.work.finish(next.ticket))
    _ = person.post_call(Server.work.start(Seen.of(next)))
    _ = person.post_call(Server.work.add_time(next.ticket, 5))
    _ = person.post_call(Server.requests.drop(Seen.of(next), :in_line))
  }
}

// Each role is refused everything but what's after `except`, so a route that's added later is too.
const open_to_visitors = """
  /_calls/account/join /_calls/account/sign_in /_calls/reset/* /_calls/session /_calls/sign_out
  /_calls/live
  """

const open_to_all = """
  {open_to_visitors} /_calls/account/* /_calls/board/* /_calls/history/* /_calls/hours/current
  /_calls/requests/change /_calls/requests/move /_calls/requests/drop /_calls/work/add_time
  """

const not_for_visitors = "/_calls/* except {open_to_visitors}"
const not_for_reporters = "/_calls/* except {open_to_all} /_calls/requests/ask"
const not_for_editors = "/_calls/* except {open_to_all} /_calls/work/* /_calls/breaks/*"

const not_for_producers = """
  /_calls/* except {open_to_all} /_calls/hours/* /_calls/newscasts/* /_calls/people/list
  /_calls/people/invite /_calls/people/withdraw /_calls/people/set_disabled /_calls/breaks/*
  """

// This is called twice on one server.
fn set_up_users(name: Str) -> Customer {
  (admin, (reporter, _)) = (signed_in("admin"), invited(name))
  ((editor, _), (producer, _)) = (invited("ed-{name}", :editor), invited("pat-{name}", :producer))
  ((signed_out, _), (leaver, leaver_id)) = (invited("old-{name}"), invited("left-{name}", :admin))
  expect signed_out.post("/_calls/sign_out", "").status() == 204
  admin.send(Server.people.set_disabled(leaver_id, true))
  use_every_route(name, reporter, editor, producer)
  Customer {
    people: [admin, copy producer, copy editor, copy reporter],
    refused: [
      (signed_out, not_for_visitors),
      (leaver, not_for_visitors),
      (reporter, not_for_reporters),
      (editor, not_for_editors),
      (producer, not_for_producers),
    ],
  }
}

// Gives the test working requests to copy, and leaves stories in line for it to try the rest on.
fn use_every_route(name: Str, reporter: TestClient, editor: TestClient, producer: TestClient) {
  first_airtime = at(if name == access_test.names[0] { "10:00" } else { "12:00" })
  list_newscast(producer, "Early {name}", first_airtime)
  list_newscast(producer, "Late {name}", first_airtime + 1h)
  set_hours(producer, at("09:00"), first_airtime + 1h)
  [.., early, late] = producer.send(Server.newscasts.schedule()).newscasts else never
  for _ in 0..5 { _ = reporter.send(ask_for("About {name}", early.id, 11)) }

  start_next(editor)
  started = job(editor) else panic("the suite is idle")
  editor.send(Server.work.add_time(started.story.booking.ticket, 1))
  finish_job(editor)
  producer.send(Server.requests.move(Seen.of(next_booking(producer)), late.id, :in_line))
  editor.send(Server.requests.drop(Seen.of(next_booking(editor)), :in_line))

  // These have no stories, so they can be removed.
  spares =
    [10m, 20m].map(gap => newscasts.Details { name: "Spare {name}", airs_at: first_airtime - gap })
  producer.send(Server.newscasts.add_all(spares))
  for gap in [8h, 9h] {
    editor.send(add_break("Break {name}", first_airtime + gap, 10))
  }
}
