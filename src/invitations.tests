// What becomes of an invitation that hasn't been accepted.
import test_tabs { css }
import server/scenarios { TestClient, anonymous, checkpoint, consistently, kill, start }
import ./account { mailed_code, signed_in }
import ./main { play }
import ./people { id_of, invited }
import ./reset
import ./roles { Role }
import ./steps { Lag, send_together }

// Returns the code in the mailed link.
fn invite(sender: TestClient, name: Str, role: Role) -> Text {
  since = checkpoint()
  sender.send(Server.people.invite(name, "{name}@example.com", role))
  mailed_code(name, since)
}

fn accept(code: Text) {
  anonymous().send(Server.reset.set_password(code, "a-password"))
}

fn waiting(lead: TestClient) -> List<Text> {
  lead.send(Server.people.list()).filter(it => it.is_invited).map(it => Text(it.name)).sorted()
}

test "a lead who is disabled or demoted takes their own invitations with them"
    with scenarios, test_tabs {
  play(() => {
    (first, (kim, _)) = (signed_in("lead"), invited("kim", :lead))
    kays = invite(kim, "kay", :lead)
    accept(invite(kim, "zed", :engineer))
    umas = invite(first, "uma", :engineer)

    (removal, return_to_lead) = each(("Disable", "Enable"), ("Make engineer", "Make lead"))
    tab = first.open_tab("/people")
    tab.click("Change kim@example.com")
    tab.click(removal)
    expect accept(kays) fails e and e.code == "bad-link"
    expect tab.texts(css("tbody td:first-child")) == ["kim", "Lab lead", "uma", "zed"]

    scenarios.move_clock(11m)  // Until then, nobody would be sent a second link.
    since = checkpoint()
    anonymous().send(Server.reset.send_link("kay@example.com"))
    expect consistently(20s, () => since.outgoing_calls("MAIL").is_empty())
    expect signed_in("zed").send(Server.account.me()).role is :engineer
    accept(umas)

    tab.click("Change kim@example.com")
    tab.click(return_to_lead)
    expect accept(kays) fails e and e.code == "bad-link"
    accept(invite(signed_in("kim"), "kay", :lead))
    expect signed_in("kay").send(Server.account.me()).is_lead
  })
}

// ## An earlier release's invitations

// Leaves the data as a release that saved no senders would have. The lead whose id is in DISABLED
// is disabled as that release did it.
fn forget_senders() {
  disabled = Env.get("DISABLED") else ""
  with saved_state.Store = database.open(state.store_options) {
    database.change(rules.no_caller(), (db, tx) => {
      for id in db.inviters.all().keys() { db.inviters.remove(id) }
      if disabled != "" {
        members.disable(edit tx, disabled, members.allowed_by_app(), database)
      }
    })
  }
}

fn main_or_earlier_release() -> u8 {
  if Env.get("EARLIER") != "1" { return main.main() }
  forget_senders() catch e { panic("the data didn't open: {e}") }
  0
}

fn upgrade(disabled: Str = "") {
  start(["EARLIER=1", "DISABLED={disabled}"])
  start(["EARLIER=0"])
}

test "an invitation with no known sender ends when any lead is disabled or demoted" with scenarios {
  scenarios.run(main_or_earlier_release, settings: main.lab_settings(), () => {
    (first, (_, kim), (_, ann)) = (signed_in("lead"), invited("kim", :lead), invited("ann"))
    kays = invite(first, "kay", :lead)
    _ = invite(first, "uma", :engineer)
    upgrade()

    // Sending Uma's again gives it a sender. None of the rest takes a lead away.
    umas = invite(first, "uma", :engineer)
    first.send(Server.people.set_role(ann, :observer))
    first.send(Server.people.set_disabled(ann, true))
    first.send(Server.people.set_role(kim, :lead))
    first.send(Server.people.set_disabled(kim, false))
    expect waiting(first) == ["kay", "uma"]

    first.send(each(Server.people.set_disabled(kim, true), Server.people.set_role(kim, :engineer)))
    expect waiting(first) == ["uma"]
    expect accept(kays) fails e and e.code == "bad-link"
    accept(umas)
  })
}

test "so does one that may be from a lead whom an earlier release disabled" with scenarios {
  scenarios.run(main_or_earlier_release, settings: main.lab_settings(), () => {
    (first, (kim, kim_id)) = (signed_in("lead"), invited("kim", :lead))
    kays = invite(kim, "kay", :lead)
    upgrade(disabled: kim_id)
    expect accept(kays) fails e and e.code == "bad-link"

    kays_second = invite(first, "kay", :lead)
    start([])
    accept(kays_second)
  })
}

// ## Generated comings and goings

type Deputy = kim | lou
type Guest = kay | zed

// A deputy is a lead, until the first lead says otherwise. A sender of none is the first lead.
type Move =
  | invite(by: Deputy?, guest: Guest, role: Role)
  | withdraw(Guest)
  | set_role(Deputy, Role)
  | set_disabled(Deputy, Bool)
  | restart

// A link is good while it's its guest's newest, and its sender has been a lead ever since.
data Link { guest: Guest, by: Deputy?, code: Text, is_good: Bool = true }

data Office { roles: [Role; 2], is_disabled: [Bool; 2], links: List<Link> = [] }

fn Office.is_lead(self, sender: Deputy?) -> Bool {
  deputy = sender else return true
  @roles[Int(deputy)] is :lead and not @is_disabled[Int(deputy)]
}

fn Office.end_links_to(edit self, guest: Guest) {
  for edit link in @links {
    if link.guest == guest { link.is_good = false }
  }
}

fn Office.make(edit self, first: TestClient, move: Move) {
  match move {
    :invite(by, guest, role) => {
      if not @is_lead(by) { return }
      @end_links_to(guest)
      sender = if by is some(deputy) { signed_in(deputy.name) } else { copy first }
      @links.push(Link { guest, by, code: invite(sender, guest.name, role) })
    }
    :withdraw(guest) => {
      if not @links.any(link => link.guest == guest and link.is_good) { return }
      first.send(Server.people.withdraw(id_of(first, guest.name)))
      @end_links_to(guest)
    }
    :set_role(deputy, role) => {
      first.send(Server.people.set_role(id_of(first, deputy.name), role))
      @roles[Int(deputy)] = role
    }
    :set_disabled(deputy, is_disabled) => {
      first.send(Server.people.set_disabled(id_of(first, deputy.name), is_disabled))
      @is_disabled[Int(deputy)] = is_disabled
    }
    :restart => {
      kill()
      start([])
    }
  }

  @links = @links.map(link => Link { ..link, is_good: link.is_good and @is_lead(link.by) })
}

test "a link works exactly while whoever last sent it has stayed a lead" (moves: [Move; 8])
    with scenarios {
  set_time_limit(5m)
  play(() => {
    first = signed_in("lead")
    for deputy in Deputy.all { _ = invited(deputy.name, :lead) }
    var office = Office { roles: [:lead, :lead], is_disabled: [false, false] }
    office.make(first, :invite(:kim, :kay, :lead))
    office.make(first, :invite(:lou, :zed, :engineer))
    for move in moves {
      office.make(first, move)
      expect waiting(first)
        == office.links.filter(link => link.is_good).map(link => Text(link.guest.name)).sorted()
    }

    for link in office.links {
      reply = anonymous().post_call(Server.reset.set_password(link.code, "a-password"))
      expect (reply.status() == 200) == link.is_good
    }
  })
}

test "of a lead's removal and the use of their links, one comes first" (lags: [Lag; 3])
    with scenarios {
  set_time_limit(5m)
  play(() => {
    (first, (kim, kim_id)) = (signed_in("lead"), invited("kim", :lead))
    racers = [
      anonymous().new_call(Server.reset.set_password(invite(kim, "kay", :lead), "a-password")),
      kim.new_call(Server.people.invite("zed", "zed@example.com", :lead)),
      first.new_call(Server.people.set_disabled(kim_id, true)),
    ]
    replies = simulate(only: [], () => send_together(racers, lags))
    everyone = first.send(Server.people.list())
    expect replies[2].status() == 200 and not everyone.any(it => it.is_invited)
    expect everyone.any(it => it.name == "kay") == (replies[0].status() == 200)
  })
}
