import test_tabs { open_tab }
import server/scenarios { TestClient, anonymous, checkpoint }
import ./account { mailed_code, signed_in }
import ./main { play }
import ./people
import ./reset
import ./roles { Role }

// Returns someone whom the admin has invited, and their account's id.
pub fn invited(name: Str, role: Role = :reporter) -> (TestClient, Text) {
  (admin, since) = (signed_in("admin"), checkpoint())
  admin.send(Server.people.invite(name, "{name}@example.com", role))
  anonymous().send(Server.reset.set_password(mailed_code(name, since), "a-password"))
  (signed_in(name), id_of(admin, name))
}

fn id_of(staff: TestClient, name: Str) -> Text {
  everyone = staff.send(Server.people.list())
  copy (everyone.first_where(it => it.email == "{name}@example.com") else panic("not listed")).id
}

test "an admin invites someone as a producer, demotes them, and disables them"
    with scenarios, test_tabs {
  play(() => {
    (office, since) = (signed_in("admin").open_tab("/account"), checkpoint())
    office.click("People")
    office.type("Their name", "ann")
    office.type("Their email", "ann@example.com")
    office.type("Their role", "producer")
    office.click("Invite")
    anonymous().send(Server.reset.set_password(mailed_code("ann", since), "a-password"))

    ann = signed_in("ann")
    expect ann.send(Server.people.list()).size == 2
    office.click("Options for ann@example.com")
    office.click("Make reporter")
    expect ann.send(Server.people.list()) fails e and e.kind is :forbidden
    office.click("Options for ann@example.com")
    office.click("Disable")
    expect ann.send(Server.people.list()) fails e and e.kind is :signed_out
  })
}

test "a producer can't give a role, or change their equals or an admin" with scenarios {
  play(() => {
    ((ann, _), _) = (invited("ann", :producer), invited("bo", :producer))
    inviting = Server.people.invite("cy", "cy@example.com", :producer)
    expect ann.send(inviting) fails e and e.kind is :forbidden
    for person in ann.send(Server.people.list()) {
      expect ann.send(Server.people.set_disabled(person.id, true)) fails e and e.kind is :forbidden
    }
  })
}

test "a producer who sends an editor's invitation again leaves them an editor" with scenarios {
  play(() => {
    (admin, (pat, _)) = (signed_in("admin"), invited("pat", :producer))
    first = checkpoint()
    admin.send(Server.people.invite("Ed", "ed@example.com", :editor))
    _ = mailed_code("ed", first)

    // A producer's form offers no role but reporter.
    second = checkpoint()
    pat.send(Server.people.invite("Ed", "ed@example.com", :reporter))
    anonymous().send(Server.reset.set_password(mailed_code("ed", second), "a-password"))
    expect signed_in("ed").send(Server.account.me()).role == :editor
  })
}

test "an admin who invites someone again can give them another role" with scenarios {
  (first, second) = (each(Role.reporter, Role.editor), each(Role.reporter, Role.producer))
  play(() => {
    admin = signed_in("admin")
    for role in [first, second] {
      admin.send(Server.people.invite("Ed", "ed@example.com", role))
    }

    expect admin.send(Server.people.list()).map(person => person.role) == [Role.admin, second]
  })
}

test "an admin can disable another, even the first, but not themselves" with scenarios {
  play(() => {
    ((ann, ann_id), first) = (invited("ann", :admin), signed_in("admin"))
    ann.send(Server.people.set_disabled(id_of(ann, "admin"), true))
    expect first.send(Server.people.list()) fails e and e.kind is :signed_out
    expect ann.send(Server.people.set_disabled(ann_id, true)) fails e and e.kind is :forbidden
  })
}

test "People offers a menu for those of a lower rank, and an admin's for other admins too"
    with scenarios {
  play(() => {
    [_, _, pat, _, al] = [
      invited("ann"), invited("ed", :editor), invited("pat", :producer), invited("sam", :producer),
      invited("al", :admin),
    ].map(it => it.0) else never

    expect changeable(pat) == ["ann", "ed"]
    expect changeable(al) == ["Admin", "ann", "ed", "pat", "sam"]
  })
}

fn changeable(staff: TestClient) -> List<Text> {
  staff.send(Server.people.list()).filter(it => it.may_change).map(it => it.name).sorted()
}
