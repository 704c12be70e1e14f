import test_tabs { css, open_tab }
import server/scenarios { TestClient, anonymous, checkpoint }
import ./account { mailed_code, signed_in }
import ./main { play }
import ./people
import ./reset
import ./roles { Role }

// Returns someone whom the admin has invited, and their account's id. Their address begins with
// `login`, or else with their name.
pub fn invited(name: Str, role: Role = :member, login: Str? = none) -> (TestClient, Text) {
  (admin, since, mailbox) = (signed_in("admin"), checkpoint(), login else name)
  admin.send(Server.people.invite(name, "{mailbox}@example.com", role))
  anonymous().send(Server.reset.set_password(mailed_code(mailbox, since), "a-password"))
  (signed_in(mailbox), id_of(admin, mailbox))
}

pub fn id_of(admin: TestClient, name: Str) -> Text {
  everyone = admin.send(Server.people.list())
  copy (everyone.first_where(it => it.email == "{name}@example.com") else panic("not listed")).id
}

test "an admin invites someone as an expert, demotes them, and disables them"
    with scenarios, test_tabs {
  play(() => {
    (office, since) = (signed_in("admin").open_tab("/account"), checkpoint())
    office.click("People")
    office.type("Their name", "ann")
    office.type("Their email", "ann@example.com")
    office.type("Their role", "expert")
    office.click("Invite")
    anonymous().send(Server.reset.set_password(mailed_code("ann", since), "a-password"))

    ann = signed_in("ann")
    expect ann.send(Server.account.me()).role is :expert
    office.click("Change ann@example.com")
    office.click("Make member")
    expect ann.send(Server.account.me()).role is :member
    office.click("Change ann@example.com")
    office.click("Disable")
    expect ann.send(Server.account.me()) fails e and e.kind is :signed_out
  })
}

test "a withdrawn invitation's link is refused, even once its address is invited again"
    with scenarios, test_tabs {
  play(() => {
    (admin, since) = (signed_in("admin"), checkpoint())
    inviting = Server.people.invite("Cy", "cy@example.com", :member)
    admin.send(inviting)
    using_old_link = Server.reset.set_password(mailed_code("cy", since), "a-password")
    office = admin.open_tab("/people")
    names = css("tbody td:first-child")
    expect office.texts(names) == ["Admin", "Cy"]
    office.click("Change cy@example.com")
    office.click("Withdraw the invitation")
    expect office.texts(names) == ["Admin"]
    expect anonymous().send(using_old_link) fails e and e.code == "bad-link"

    later = checkpoint()
    admin.send(inviting)
    code = mailed_code("cy", later)
    expect anonymous().send(using_old_link) fails e and e.code == "bad-link"
    anonymous().send(Server.reset.set_password(code, "a-password"))
    expect signed_in("cy").send(Server.account.me()).name == "Cy"
  })
}

test "an expert can't list, invite, promote or disable people" with scenarios {
  play(() => {
    ((ann, _), (_, bo_id)) = (invited("ann", :expert), invited("bo"))
    inviting = Server.people.invite("cy", "cy@example.com", :member)
    expect ann.send(inviting) fails e and e.kind is :forbidden
    expect ann.send(Server.people.list()) fails e and e.kind is :forbidden
    expect ann.send(Server.people.set_role(bo_id, :expert)) fails e and e.kind is :forbidden
    expect ann.send(Server.people.set_disabled(bo_id, true)) fails e and e.kind is :forbidden
  })
}

test "an admin can disable another, even the first, but not themselves" with scenarios {
  play(() => {
    ((ann, ann_id), first) = (invited("ann", :admin), signed_in("admin"))
    ann.send(Server.people.set_disabled(id_of(ann, "admin"), true))
    expect first.send(Server.people.list()) fails e and e.kind is :signed_out
    expect ann.send(Server.people.set_disabled(ann_id, true)) fails e and e.kind is :forbidden
  })
}
