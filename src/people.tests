import test_tabs { css, open_tab }
import server/scenarios { anonymous, checkpoint }
import ./helpers/accounts { id_of, invited, mailed_code, signed_in }
import ./main { play }
import ./people
import ./reset

test "an admin invites a coordinator, demotes them, and disables them" with scenarios, test_tabs {
  play(() => {
    (office, since) = (signed_in("admin").open_tab("/"), checkpoint())
    office.click("People")
    office.click("Invite someone")
    office.type("Their name", "ann")
    office.type("Their email", "ann@example.com")
    office.type("Their role", "coordinator")
    office.click("Invite")
    anonymous().send(Server.reset.set_password(mailed_code("ann", since), "a-password"))

    ann = signed_in("ann")
    expect ann.send(Server.people.list()).size == 2
    for target in ["Change ann@example.com", "Make lawyer", "Change role"] { office.click(target) }
    expect ann.send(Server.people.list()) fails e and e.kind is :forbidden
    for target in ["Change ann@example.com", "Disable", "Yes, disable"] { office.click(target) }
    expect ann.send(Server.people.list()) fails e and e.kind is :signed_out
  })
}

test "an invitation that's withdrawn leaves the list, and its link is refused"
    with scenarios, test_tabs {
  play(() => {
    (admin, since) = (signed_in("admin"), checkpoint())
    admin.send(Server.people.invite("dora", "dora@example.com", :coordinator))
    (code, office) = (mailed_code("dora", since), admin.open_tab("/people"))
    expect office.texts(css("td :is(strong, .badge)")) == ["Admin", "dora", "Invited"]

    for target in ["Change dora@example.com", "Withdraw invitation"] { office.click(target) }
    expect office.texts(css("td :is(strong, .badge)")) == ["Admin"]

    tab = open_tab("/reset#{code}", browser: "dora's")
    tab.type("Password", "a-password")
    tab.click("Set password")
    expect tab.is_visible("This link has been used or has expired.")
  })
}

test "a coordinator can't give a role, or change their equals or an admin" with scenarios {
  play(() => {
    ((ann, _), _) = (invited("ann", :coordinator), invited("bo", :coordinator))
    inviting = Server.people.invite("cy", "cy@example.com", :coordinator)
    expect ann.send(inviting) fails e and e.kind is :forbidden
    for person in ann.send(Server.people.list()) {
      expect ann.send(Server.people.set_disabled(person.id, true)) fails e and e.kind is :forbidden
    }
  })
}

test "an admin can disable another, even the first, but not themselves" with scenarios {
  play(() => {
    ((ann, ann_id), first) = (invited("ann", :admin), signed_in("admin"))
    ann.send(Server.people.set_disabled(id_of(ann, "admin"), true))
    expect first.send(Server.people.list()) fails e and e.kind is :signed_out
    expect ann.send(Server.people.set_disabled(ann_id, true)) fails e and e.kind is :forbidden
  })
}
