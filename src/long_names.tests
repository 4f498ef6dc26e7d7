// A name may be one long word, and has to wrap wherever it's shown. These measure it in Chromium.
import test_tabs { BrowserTab, css }
import server/scenarios { TestClient }
import ./bench_tests { TestDetails }
import ./full_lab { full_lab }
import ./ids { brake, elbow, grip, supervisor }
import ./main { play }
import ./people { rename_person }
import ./records { RunId }
import ./runs
import ./steps {
  correct, fit, must_be_repeated, rename_position, run_test, set_positions, sign_off_waiving, swap,
  take_out,
}

// A table, and the buttons in its rows, are meant to reach into the margin around them.
const holders = """
  html, dialog, article, h1, h2, h3, p, ul, li, li > div, td:not(:has(button)), label, small, a,
  button, .badge
  """

// Nothing is wider than what holds it, so nothing is cut off and nothing scrolls sideways.
fn is_whole(tab: BrowserTab) -> Bool { not tab.overflows_horizontally(css(holders)) }

test "long names are shown in full on a phone, for a swap, a part, a run and a test"
    with scenarios, test_tabs {
  play(() => {
    lead = full_lab(prototypes: 4)
    _ = run_test(lead, 3, brake, :fail)
    _ = lead.send(Server.runs.open(4, brake))
    position = "Left_arm_distal_wrist_pitch_motor_encoder_assembly_rev_B2_04"
    rename_position(lead, elbow, position)
    person = "m".repeat(100)
    rename_person(lead, "lead", person)
    swap(lead, [fit(1, elbow, "E-9")])

    tab = lead.open_tab("/")
    tab.resize(390, 800)
    for address in ["/swaps/2", "/parts/E-9", "/runs/1", "/tests/{brake}"] {
      tab.visit(address)
      expect tab.has_text(css("main"), position) and tab.has_text(css("main"), person)
      expect is_whole(tab)
    }
  })
}

// Every name is as long as it may be, and every kind of entry and reason has one. Run 7 has been
// interrupted, and run 8 is under way. Sign-offs 1 and 2 have lapsed, and 3 is current.
fn lab_of_long_names() -> TestClient {
  lead = full_lab(prototypes: 2, name_size: 60)
  rename_person(lead, "lead", "W".repeat(100))
  for id in [3, 6] {
    correct(lead, RunId(id), "W".repeat(200), reason: "W".repeat(200))
  }

  sign_off_waiving(lead, 1, "W".repeat(200))
  _ = lead.send(Server.runs.open(1, brake))
  swap(lead, [fit(1, elbow, "W".repeat(40)), take_out(1, supervisor)])
  sign_off_waiving(lead, 1, "W".repeat(200))
  sign_off_waiving(lead, 2, "W".repeat(200))
  rename_person(lead, "lead", "M".repeat(100))
  for id in [1, 4] {
    correct(lead, RunId(id), "W".repeat(200), reason: "W".repeat(200))
  }

  set_positions(lead, grip, [elbow])
  _ = lead.send(Server.runs.open(2, grip))
  lead.send(Server.bench_tests.add(TestDetails { name: "W".repeat(60), positions: [elbow] }))

  lead
}

// Add each new screen here.
const screens = [
  "/", "/robots/1", "/plan?steps=2:1:SN-1-2&steps=2:2:SN21", "/swaps", "/swaps/2", "/runs",
  "/runs/3", "/runs/7", "/tests", "/tests/3", "/parts", "/parts/SN-1-2", "/setup", "/people",
  "/account", "/robots/2", "/robots/2/sign-off", "/sign-offs/1", "/sign-offs/2", "/sign-offs/3",
]

test "every screen shows the longest names in full" with scenarios, test_tabs {
  set_time_limit(5m)
  play(() => {
    tab = lab_of_long_names().open_tab("/")
    var cut_off = List<Text>()
    for address in screens {
      tab.visit(address)
      for width in [390, 820, 1280] {
        tab.resize(width, 800)
        if not is_whole(tab) { cut_off.push("{address} at {width}") }
      }
    }

    expect cut_off == []
  })
}

test "so do a test's form, its preview, a refusal, a filter and the parts to fit"
    with scenarios, test_tabs {
  play(() => {
    tab = lab_of_long_names().open_tab("/tests/3")
    tab.resize(390, 800)
    tab.click("Edit")
    tab.type("Procedure", "Twice.")
    expect is_whole(tab)
    tab.click(must_be_repeated)
    tab.click("Save")
    expect tab.is_visible("Confirm") and is_whole(tab)

    tab.visit("/setup")
    tab.click(css(".positions li:first-child button"))
    tab.click(css("label", text: "Retired"))
    tab.click("Save")
    expect tab.has_text(css("dialog"), "Take it out first") and is_whole(tab)

    tab.visit("/runs")
    tab.click(css("button", showing: "Prototype"))
    tab.click(css("label", showing: "P1"))
    expect is_whole(tab)

    tab.visit("/plan")
    tab.type(css(".plan-rows li:first-child input"), "SN")
    tab.press("arrowdown")
    expect tab.count(css("[role=option]")) == 4
    expect is_whole(tab) and not tab.overflows_horizontally(css("[role=listbox], [role=option]"))
  })
}
