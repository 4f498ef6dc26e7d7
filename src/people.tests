import test_tabs { BrowserTab, css }
import server/scenarios { TestClient, anonymous, checkpoint, start }
import ./account { mailed_code, signed_in }
import ./ids { ada, brake }
import ./main { play }
import ./people
import ./reset
import ./roles { Role }
import ./sample_lab { build_robots }
import ./steps { run_test }

// Returns someone whom the lead has invited, and their account's id.
pub fn invited(name: Str, role: Role = :engineer, full_name: Str? = none) -> (TestClient, Text) {
  (lead, since) = (signed_in("lead"), checkpoint())
  lead.send(Server.people.invite(full_name else name, "{name}@example.com", role))
  anonymous().send(Server.reset.set_password(mailed_code(name, since), "a-password"))
  (signed_in(name), id_of(lead, name))
}

pub fn id_of(lead: TestClient, name: Str) -> Text {
  everyone = lead.send(Server.people.list())
  copy (everyone.first_where(it => it.email == "{name}@example.com") else panic("not listed")).id
}

pub fn rename_person(lead: TestClient, mailbox: Str, name: UserName) {
  id = id_of(lead, mailbox)
  saved = lead.send(Server.people.list()).first_where(it => it.id == id) else panic("it's listed")
  _ = lead.send(Server.people.rename(id, Edit.of(saved.name, name)))
}

test "a lead invites another, demotes them, and disables them" with scenarios, test_tabs {
  play(() => {
    (office, since) = (signed_in("lead").open_tab("/account"), checkpoint())
    office.click("People")
    office.click("Invite someone")
    office.type("Their name", "ann")
    office.type("Their email", "ann@example.com")
    office.type("Their role", "lead")
    office.click("Invite")
    anonymous().send(Server.reset.set_password(mailed_code("ann", since), "a-password"))

    ann = signed_in("ann")
    expect ann.send(Server.people.list()).size == 2
    office.click("Change ann@example.com")
    office.click("Make engineer")
    expect ann.send(Server.people.list()) fails e and e.kind is :forbidden
    office.click("Change ann@example.com")
    office.click("Disable")
    expect ann.send(Server.people.list()) fails e and e.kind is :signed_out
  })
}

test "only a lead can invite someone, give a name or a role, or disable an account" with scenarios {
  play(() => {
    ((ann, ann_id), (_, bo_id)) =
      (invited("ann", each(:observer, :engineer)), invited("bo", :observer))
    inviting = Server.people.invite("cy", "cy@example.com", :observer)
    expect ann.send(inviting) fails e and e.kind is :forbidden
    for (id, name) in [(ann_id, "ann"), (bo_id, "bo")] {
      renaming = Server.people.rename(id, Edit.of(name, "\u{410}nn Lee"))
      expect ann.send(renaming) fails e and e.kind is :forbidden
    }

    expect ann.send(Server.people.set_role(ann_id, :lead)) fails e and e.kind is :forbidden
    expect ann.send(Server.people.set_disabled(bo_id, true)) fails e and e.kind is :forbidden
  })
}

test "a lead can disable another, even the first, but not themselves" with scenarios {
  play(() => {
    ((ann, ann_id), first) = (invited("ann", :lead), signed_in("lead"))
    ann.send(Server.people.set_disabled(id_of(ann, "lead"), true))
    expect first.send(Server.people.list()) fails e and e.kind is :signed_out
    expect ann.send(Server.people.set_disabled(ann_id, true)) fails e and e.kind is :forbidden
  })
}

test "each lead who is added at a start gets a name of their own" with scenarios {
  play(() => {
    for mailbox in ["second", "third"] { start(["ADMIN_EMAIL={mailbox}@example.com"]) }
    everyone = signed_in("third").send(Server.people.list())
    expect everyone.map(it => Text(it.name)).sorted() == ["Lab lead", "Lab lead 2", "Lab lead 3"]
  })
}

test "anyone but a lead is told to ask one for a new name" with scenarios, test_tabs {
  play(() => {
    tab = invited("bo", each(:observer, :engineer)).0.open_tab("/account")
    expect tab.texts(css("main button")) == ["Sign out", "Change password"]
    expect tab.is_visible("To change your name, ask a lead.")
  })
}

pub fn rename_by_form(tab: BrowserTab, mailbox: Str, name: Str) {
  tab.click("Change {mailbox}@example.com")
  tab.click("Rename")
  tab.type(test_tabs.role(:field, "Name"), name)
  tab.click("Save")
}

test "a lead renames an engineer, whose results follow, and then themselves"
    with scenarios, test_tabs {
  play(() => {
    (lead, (bo, _), _) = (build_robots(), invited("bo"), invited("ann", full_name: "Ann Lee"))
    id = run_test(bo, ada, brake)
    tab = lead.open_tab("/people")
    rename_by_form(tab, "bo", "Bo Chen")
    rename_by_form(tab, "bo", "ann  lee")
    expect tab.is_visible("That name is already in use.")
    tab.click("Cancel")
    rename_by_form(tab, "lead", "Ines Duarte")
    expect tab.texts(css("tbody td:first-child")) == ["Ann Lee", "Bo Chen", "Ines Duarte"]
    expect tab.has_text(css(".me"), "Ines Duarte")
    signed = bo.open_tab("/runs/{id}").texts(css(".events small"))
    expect signed.map(it => Text(it.cut(',').0)) == ["Bo Chen · Mar 1", "Bo Chen · Mar 1"]
  })
}

test "a name isn't kept for someone whose invitation has been withdrawn" with scenarios {
  play(() => {
    lead = signed_in("lead")
    lead.send(Server.people.invite("Kay", "kay@example.com", :engineer))
    id = id_of(lead, "kay")
    lead.send(Server.people.withdraw(id))
    expect lead.send(Server.people.rename(id, Edit.of("Someone", "Kay"))) fails e
      and e.kind is :not_found
  })
}
