// What becomes of an invitation that hasn't been accepted.
import test_tabs { css }
import server/scenarios { TestClient, anonymous, checkpoint, consistently }
import ./account { mailed_code, signed_in }
import ./main { play }
import ./people { id_of, invited }
import ./reset
import ./roles { Role }

// Returns the code in the mailed link.
fn invite(sender: TestClient, name: Str, role: Role) -> Text {
  since = checkpoint()
  sender.send(Server.people.invite(name, "{name}@example.com", role))
  mailed_code(name, since)
}

fn accept(code: Text) {
  anonymous().send(Server.reset.set_password(code, "a-password"))
}

test "a lead who is disabled or demoted takes their own invitations with them"
    with scenarios, test_tabs {
  play(() => {
    (first, (kim, _)) = (signed_in("lead"), invited("kim", :lead))
    kays = invite(kim, "kay", :lead)
    accept(invite(kim, "zed", :engineer))
    umas = invite(first, "uma", :engineer)

    (removal, return_to_lead) = each(("Disable", "Enable"), ("Make engineer", "Make lead"))
    tab = first.open_tab("/people")
    tab.click("Change kim@example.com")
    tab.click(removal)
    expect accept(kays) fails e and e.code == "bad-link"
    expect tab.texts(css("tbody td:first-child")) == ["kim", "Lab lead", "uma", "zed"]

    scenarios.wait(11m)  // Until then, nobody would be sent a second link.
    since = checkpoint()
    anonymous().send(Server.reset.send_link("kay@example.com"))
    expect consistently(20s, () => since.outgoing_calls("MAIL").is_empty())
    expect signed_in("zed").send(Server.account.me()).role is :engineer
    accept(umas)

    tab.click("Change kim@example.com")
    tab.click(return_to_lead)
    expect accept(kays) fails e and e.code == "bad-link"
    accept(invite(signed_in("kim"), "kay", :lead))
    expect signed_in("kay").send(Server.account.me()).is_lead
  })
}
