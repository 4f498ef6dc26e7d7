import test_tabs { css }
import server/scenarios
import ./ids { ada, elbow }
import ./main { play }
import ./people { invited }
import ./sample_lab { busy_lab, list_robots }
import ./steps { fit, swap }
import ./swap_log
import ./swaps

test "the list says where each part is, and a part shows its own swaps" with scenarios, test_tabs {
  play(() => {
    tab = busy_lab().open_tab("/parts")
    expect tab.texts(css("tbody .serial")) == ["C-1", "C-2", "M-1", "M-2", "M-3", "M-4"]
    expect tab.texts(css("tbody tr > :nth-child(3)"))
      == ["Ada", "Bea", "On the shelf", "Ada", "Ada", "Bea"]
    tab.click("M-3")
    expect tab.is_visible("Motor · Elbow on Ada")
      and tab.texts(css(".swap h3 a")) == ["Swap 2", "Swap 1"]
    tab.click("C-1")
    expect tab.texts(css(".swap h3 a")) == ["Swap 1"]
    tab.visit("/parts/M-1")
    expect tab.texts(css(".swap h3 a")) == ["Swap 2", "Swap 1"]
  })
}

test "a spare is added and then retired, after which it can't be fitted" with scenarios, test_tabs {
  play(() => {
    lead = list_robots()
    tab = lead.open_tab("/parts")
    tab.click("Add a spare")
    tab.type("Its serial number", "m-7/b.2")
    tab.click("Add")
    tab.click("M-7/B.2")
    tab.reload()
    tab.click("Edit")
    tab.click("Retired")
    tab.click("Save")
    expect tab.is_visible("Motor · Retired")
    expect swap(lead, [fit(ada, elbow, "M-7/B.2")]) fails e
      and e.message.contains("has been retired")
  })
}

test "a part isn't listed twice, changed while it's fitted, or edited by an observer"
    with scenarios {
  play(() => {
    (lead, (olu, _)) = (busy_lab(), invited("olu", :observer))
    expect lead.send(Server.parts.add("m-1", :cable, "")) fails e
      and e.message == "M-1 is already listed."
    expect olu.send(Server.parts.add("M-9", :motor, "")) fails e and e.kind is :forbidden

    motor = PartDetails { kind: :motor }
    for edited in [PartDetails { kind: :board }, PartDetails { ..motor, is_retired: true }] {
      expect olu.send(Server.parts.update("M-1", Edit.of(motor, edited))) fails e
        and e.kind is :forbidden
      expect lead.send(Server.parts.update("M-3", Edit.of(motor, edited))) fails e
        and e.message == "M-3 is fitted to Ada. Take it out first."
    }
  })
}

test "a part whose serial number has a dot between slashes can be opened"
    with scenarios, test_tabs {
  play(() => {
    lead = list_robots()
    swap(lead, [fit(ada, elbow, "M/./7")])
    tab = lead.open_tab("/robots/1")
    tab.click("M/./7")
    expect tab.is_visible("Motor · Elbow on Ada")
  })
}

test "a bookmark that has a serial number's own slash still opens its part"
    with scenarios, test_tabs {
  play(() => {
    lead = list_robots()
    swap(lead, [fit(ada, elbow, "M/7")])
    expect lead.open_tab("/parts/M%2F7").title() == "M/7"
  })
}

// Dots and slashes mean something in an address, so this has up to three characters in every order.
fn odd_serials() -> List<Text> {
  var found: List<Text> = ["M", "M-_"], longest: List<Text> = ["M"]
  for _ in 0..3 {
    longest = longest.flat_map(start => ["7", ".", "/"].map(next => "{start}{next}"))
    found.extend(longest)
  }

  found
}

test "every link to a part leads to it, whatever its serial number" with scenarios, test_tabs {
  set_time_limit(2m)
  play(() => {
    lead = list_robots()
    tab = lead.open_tab("/")
    for serial in odd_serials() {
      swap(lead, [fit(ada, elbow, serial)])
      tab.visit("/robots/1")
      tab.click(css(".slots a.serial"))
      tab.reload()
      expect tab.title() == serial and tab.is_visible("Motor · Elbow on Ada")
    }
  })
}

test "the list and a long history link to a part, whatever its serial number"
    with scenarios, test_tabs {
  play(() => {
    (lead, serial) = (list_robots(), each("M-7", "M/7", "M/../7"))
    for _ in 0..21 { swap(lead, [fit(ada, elbow, serial)]) }
    tab = lead.open_tab("/parts")
    tab.click(serial)
    tab.click("Older swaps")
    expect tab.title() == serial and tab.texts(css(".swap h3 a")) == ["Swap 1"]
  })
}

test "a part's address can be typed in lower case" with scenarios, test_tabs {
  play(() => {
    tab = busy_lab().open_tab("/parts/m-3")
    expect tab.title() == "M-3" and tab.texts(css(".swap h3 a")) == ["Swap 2", "Swap 1"]
  })
}

test "every call that takes a serial number reads it the same way" with scenarios {
  play(() => {
    (lead, typed) = (busy_lab(), each("M-1", "m-1", " M-1", "m-1\n", "\u{a0}m-1\u{a0}"))
    expect lead.send(Server.parts.one(typed)).serial == "M-1"
    expect lead.send(Server.swap_log.of_part(typed, none)).swaps.map(it => Int(it.id)) == [2, 1]
    expect lead.send(Server.swaps.preview([fit(ada, elbow, typed)])).changes[0].fitted == "M-1"
    expect lead.send(Server.parts.add(typed, :motor, "")) fails e
      and e.message == "M-1 is already listed."

    (saved, noisy) =
      (PartDetails { kind: :motor }, PartDetails { kind: :motor, description: "Noisy" })
    _ = lead.send(Server.parts.update(typed, Edit.of(saved, noisy)))
    described = lead.send(Server.parts.list()).filter(it => it.details == noisy)
    expect described.map(it => it.serial) == ["M-1"]
  })
}
