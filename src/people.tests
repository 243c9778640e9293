import test_tabs { css, open_tab }
import server/scenarios { TestClient, anonymous, checkpoint }
import ./account { mailed_code, signed_in }
import ./main { play }
import ./people
import ./reset
import ./roles { Role }

// Returns someone whom the admin has invited, and their account's id.
pub fn invited(name: Str, role: Role = :teacher) -> (TestClient, Text) {
  admin = signed_in("admin")
  anonymous().send(Server.reset.set_password(invite_as(admin, name, role), "a-password"))
  (signed_in(name), id_of(admin, name))
}

// Returns the code in the link.
pub fn invite_as(staff: TestClient, name: Str, role: Role) -> Text {
  since = checkpoint()
  staff.send(Server.people.invite(name, "{name.lower_ascii()}@example.com", role))
  mailed_code(name, since)
}

pub fn id_of(staff: TestClient, name: Str) -> Text {
  everyone = staff.send(Server.people.list())
  copy (everyone.first_where(it => it.name.equals_no_case_ascii(name)) else panic("not listed")).id
}

test "an admin invites someone to the committee, demotes them, and disables them"
    with scenarios, test_tabs {
  play(() => {
    (office, since) = (signed_in("admin").open_tab("/account"), checkpoint())
    office.click("People")
    office.click("Invite someone")
    office.type("Their name", "ann")
    office.type("Their email", "ann@example.com")
    office.type("Their role", "committee")
    office.click("Invite")
    anonymous().send(Server.reset.set_password(mailed_code("ann", since), "a-password"))

    ann = signed_in("ann")
    expect ann.send(Server.people.list()).size == 2
    office.click("Change ann@example.com")
    office.click("Make teacher")
    expect ann.send(Server.people.list()) fails e and e.kind is :forbidden
    office.click("Change ann@example.com")
    office.click("Disable")
    expect ann.send(Server.people.list()) fails e and e.kind is :signed_out
  })
}

test "the committee can make a teacher an author, and nothing higher" with scenarios {
  play(() => {
    ((ann, _), (bo, bo_id)) = (invited("ann", :committee), invited("bo"))
    expect bo.send(Server.people.set_role(bo_id, :author)) fails e and e.kind is :forbidden
    ann.send(Server.people.set_role(bo_id, :author))
    expect ann.send(Server.people.set_role(bo_id, :committee)) fails e
      and e.message == "Only an admin can give that role."
    me = bo.send(Server.account.me())
    expect me.is_author and not me.is_on_committee
  })
}

test "the committee can't invite or change their equals, or change an admin" with scenarios {
  play(() => {
    ((ann, _), _) = (invited("ann", :committee), invited("bo", :committee))
    inviting = Server.people.invite("cy", "cy@example.com", :committee)
    expect ann.send(inviting) fails e and e.kind is :forbidden
    for person in ann.send(Server.people.list()) {
      expect ann.send(Server.people.set_disabled(person.id, true)) fails e and e.kind is :forbidden
    }
  })
}

test "an admin can disable another, even the first, but not themselves" with scenarios {
  play(() => {
    ((ann, ann_id), first) = (invited("ann", :admin), signed_in("admin"))
    ann.send(Server.people.set_disabled(id_of(ann, "admin"), true))
    expect first.send(Server.people.list()) fails e and e.kind is :signed_out
    expect ann.send(Server.people.set_disabled(ann_id, true)) fails e and e.kind is :forbidden
  })
}

// ## Invitations from someone who can no longer give their role

pub fn can_accept(code: Str) -> Bool {
  anonymous().send(Server.reset.set_password(code, "a-password")) catch e {
    expect e.code == "bad-link"
    return false
  }

  true
}

fn still_invited(staff: TestClient) -> List<Text> {
  staff.send(Server.people.list()).filter(it => it.is_invited).map(it => it.name).sorted()
}

test "disabling an admin withdraws their invitations for good, but for a teacher's"
    with scenarios, test_tabs {
  play(() => {
    (ann, _) = invited("ann", :admin)
    codes = [
      invite_as(ann, "bo", :admin),
      invite_as(ann, "cy", :author),
      invite_as(ann, "di", :teacher),
      invite_as(ann, "ed", :teacher),
    ]

    ann.send(Server.people.set_role(id_of(ann, "ed"), :committee))
    office = signed_in("admin").open_tab("/people")
    for change in ["Disable", "Enable"] {
      office.click("Change ann@example.com")
      office.click(change)
      expect office.texts(css("tbody tr > :first-child")) == ["Admin", "ann", "di"]
      for i in [0, 1, 3] { expect not can_accept(codes[i]) }
    }

    expect can_accept(codes[2])
  })
}

test "demoting an admin withdraws just the invitations that they can no longer give"
    with scenarios {
  play(() => {
    (first, (ann, ann_id)) = (signed_in("admin"), invited("ann", :admin))
    codes = [
      invite_as(ann, "bo", :admin),
      invite_as(ann, "cy", :author),
      invite_as(first, "di", :admin),
    ]
    for role in [Role.committee, :admin] {
      first.send(Server.people.set_role(ann_id, role))
      expect still_invited(first) == ["cy", "di"]
    }

    expect codes.map(code => can_accept(code)) == [false, true, true]
  })
}

test "an invitation that's been disabled is withdrawn too, and its address is free again"
    with scenarios {
  play(() => {
    (first, (ann, ann_id)) = (signed_in("admin"), invited("ann", :admin))
    _ = invite_as(ann, "bo", :admin)
    for id in [id_of(first, "bo"), ann_id] { first.send(Server.people.set_disabled(id, true)) }
    expect still_invited(first).is_empty()
    expect can_accept(invite_as(first, "bo", :author))
  })
}
