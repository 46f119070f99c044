import calls { Edit }
import test_tabs
import server/scenarios { anonymous, becomes_true, checkpoint }
import ./main { play }
import ./people
import ./reset
import ./samples { to_makassar }
import ./scene_helpers { Group, group_with_books, invited, joined, mailed_code, signed_in }
import ./trips

test "an admin invites someone as a leader, demotes them, and disables them"
    with scenarios, test_tabs {
  play(() => {
    (office, since) = (signed_in("admin").open_tab("/account"), checkpoint())
    office.click("People")
    office.type("Their name", "ann")
    office.type("Their email", "ann@example.com")
    office.type("Their role", "leader")
    office.click("Invite")
    anonymous().send(Server.reset.set_password(mailed_code("ann", since), "a-password"))

    ann = signed_in("ann")
    expect ann.send(Server.people.list()).size == 2
    office.click("Manage ann@example.com")
    office.click("Make pilgrim")
    expect ann.send(Server.people.list()) fails e and e.kind is :forbidden
    office.click("Manage ann@example.com")
    office.click("Disable")
    expect ann.send(Server.people.list()) fails e and e.kind is :signed_out
  })
}

test "a leader can't give a role, or change their equals or an admin" with scenarios {
  play(() => {
    (ann, _) = (invited("ann", :leader), invited("bo", :leader))
    inviting = Server.people.invite("cy", "cy@example.com", :leader)
    expect ann.send(inviting) fails e and e.kind is :forbidden
    for person in ann.send(Server.people.list()) {
      expect ann.send(Server.people.set_disabled(person.id, true)) fails e and e.kind is :forbidden
    }
  })
}

test "an admin can disable another, even the first, but not themselves" with scenarios {
  play(() => {
    (ann, first) = (invited("ann", :admin), signed_in("admin"))
    ann.send(Server.people.set_disabled(first.id, true))
    expect first.send(Server.people.list()) fails e and e.kind is :signed_out
    expect ann.send(Server.people.set_disabled(ann.id, true)) fails e and e.kind is :forbidden
  })
}

test "a newcomer waits until a leader lets them in" with scenarios, test_tabs {
  play(() => {
    (siti, leader) = (joined("Siti"), invited("Hasan", :leader))
    tab = siti.open_tab("/")
    expect tab.is_visible("Your group leader hasn't let you in yet.")
    expect siti.send(Server.trips.save(Edit.of(none, some(to_makassar(10))))) fails e
      and e.code == "waiting"
    letting_in = Server.people.let_in(siti.id)
    expect siti.send(letting_in) fails e and e.kind is :forbidden
    expect invited("Budi").send(letting_in) fails e and e.kind is :forbidden

    leader.open_tab("/people").click("Let Siti in")
    expect becomes_true(15s, () => not tab.is_visible("Your group leader hasn't let you in yet."))
    expect siti.send(Server.trips.mine()) is none
  })
}

// The search in access.tests doesn't get to try these as a newcomer.
test "someone who is waiting to be let in can't accept or split a parcel" with scenarios {
  play(() => {
    Group { siti, budi, .. } = group_with_books()
    (books, newcomer) = (siti.parcel("Books"), joined("Umar"))
    siti.ask(books, budi)
    expect newcomer.send(budi.accepting(books)) fails e and e.code == "waiting"
    expect newcomer.send(siti.splitting_off(books, "Atlases", 1, [2])) fails e
      and e.code == "waiting"
  })
}

test "nobody is demoted by being let in again, or sent back to wait" with scenarios {
  play(() => {
    (admin, leader) = (signed_in("admin"), invited("Hasan", :leader))
    admin.send(Server.people.let_in(leader.id))
    expect admin.send(Server.people.set_role(leader.id, :waiting)) fails e and e.kind is :invalid
    expect leader.send(Server.account.is_leader())
  })
}
