// Measures the screens in Chromium, since text that's cut off still reads back in full.
import test_tabs { BoundingBox, BrowserTab, css }
import server/scenarios { TestClient, becomes_true }
import ./bench_tests { TestDetails }
import ./full_lab { first_part, full_lab }
import ./ids { brake, elbow, grip, reach, shoulder, tendon, watchdog }
import ./main { play }
import ./people { invited, rename_person }
import ./records { RobotId }
import ./robots { RobotDetails }
import ./runs
import ./steps { fit, rename_robot, run_test, sign_off_waiving, swap, take_out }

// These allow for a pixel of rounding.
fn is_between_sides(inner: BoundingBox, outer: BoundingBox) -> Bool {
  inner.x >= outer.x - 1.0 and inner.x + inner.width <= outer.x + outer.width + 1.0
}

fn is_inside(inner: BoundingBox, outer: BoundingBox) -> Bool {
  is_between_sides(inner, outer)
    and inner.y >= outer.y - 1.0
    and inner.y + inner.height <= outer.y + outer.height + 1.0
}

fn expect_whole_cells(tab: BrowserTab) {
  expect not tab.overflows_horizontally(css(".matrix :is(th, td), .matrix :is(th, td) *"))
  cells = tab.bounding_boxes(css(".matrix td"))
  for piece in tab.bounding_boxes(css(".matrix td *")) {
    expect cells.any(cell => is_inside(piece, cell))
  }
}

// Scrolls to the last prototype and the last test. The tests' names have to show beside them.
fn expect_far_corner_in_reach(tab: BrowserTab) {
  tab.scroll_by(css(".matrix"), 20_000.0, 20_000.0)
  frame = tab.bounding_box(css(".matrix"))
  names = tab.bounding_boxes(css(".matrix td:first-child"))
  last = tab.bounding_boxes(css(".matrix td:last-child"))
  expect (names + last).all(cell => is_between_sides(cell, frame))
  expect names.all(name => not last.any(cell => cell.overlaps(name)))
  expect last.last() is some(corner) and is_inside(corner, frame)
}

fn column(tab: BrowserTab, prototype: Int, pieces: Str) -> List<Text> {
  tab.texts(css(".matrix td:nth-child({prototype + 1}) :is({pieces})"))
}

test "an engineer can read all of the overview's table, and run a test on its last prototype"
    with scenarios, test_tabs {
  play(() => {
    (prototypes, width) = each((5, 1280), (3, 820), (6, 1920), (8, 1280), (8, 390))
    (lead, (ann, _)) = (full_lab(prototypes: prototypes), invited("ann"))
    _ = ann.send(Server.runs.open(1, watchdog))
    _ = ann.send(Server.runs.open(2, brake))
    swap(lead, [fit(1, elbow, first_part(2, elbow))])

    tab = ann.open_tab("/")
    tab.resize(width, 800)
    expect column(tab, 1, ".badge, button")
      == ["Out of date", "Run", "Out of date", "Run", "Pass stands", "Not run", "Under way"]
    expect column(tab, 2, ".badge, button, .missing") == [
      "Out of date", "Interrupted", "Out of date", "No part in Elbow motor", "Pass stands",
      "Not run", "Run",
    ]
    for prototype in 1..=2 {
      expect column(tab, prototype, ".reason")
        == ["Elbow motor, swap 2", "Elbow motor, swap 2", "Lab lead · Mar 1, 2027"]
    }

    for prototype in 3..=prototypes { expect column(tab, prototype, "button") == ["Run"] }
    expect_whole_cells(tab)
    expect_far_corner_in_reach(tab)
    tab.click("Run Watchdog trip time on P{prototypes}")
    expect tab.title() == "Watchdog trip time on P{prototypes}"
  })
}

fn expect_whole_tabs(tab: BrowserTab) {
  expect not tab.overflows_horizontally(css("html, [role=tablist], [role=tab]"))
  row = tab.bounding_box(css("[role=tablist]"))
  expect tab.bounding_boxes(css("[role=tab]")).all(it => is_inside(it, row))
}

test "the planner shows all of six prototypes" with scenarios, test_tabs {
  play(() => {
    lead = full_lab(prototypes: 6)
    for number in 1..=6 { rename_robot(lead, RobotId(number), "Prototype Mk {number}") }
    tab = lead.open_tab("/plan")
    expect tab.count(css("[role=tab]")) == 6
    expect_whole_tabs(tab)
  })
}

const hint = "Scroll sideways to see every prototype."

// Either side of each width at which the layout changes, and some common windows.
const widths = [390, 560, 767, 768, 820, 920, 1024, 1119, 1120, 1280, 1440, 1920]

// Returns a lab whose overview has every sort of cell, even if there's just one prototype.
fn varied_lab(prototypes: Int, name_size: Size) -> TestClient {
  lead = full_lab(prototypes: prototypes, name_size: name_size)
  rename_person(lead, "lead", "Lab lead".pad_end(name_size, 'W'))
  last = RobotId(prototypes)
  _ = lead.send(Server.runs.open(last, brake))
  _ = lead.send(Server.runs.open(last, watchdog))
  _ = run_test(lead, 1, grip, :fail)
  swap(lead, [take_out(last, elbow), fit(1, shoulder, "SPARE")])
  lead
}

test "the overview is whole and in reach, whatever the lab, its names and the window"
    with scenarios, test_tabs {
  set_time_limit(5m)
  play(() => {
    prototypes = each(1..=8)
    tab = varied_lab(prototypes, each(0, 60)).open_tab("/")
    for width in widths {
      tab.resize(width, 800)
      expect not tab.overflows_horizontally(css("html"))
      expect_whole_cells(tab)
      expect becomes_true(
        1s,
        () => tab.is_visible(hint) == tab.overflows_horizontally(css(".matrix")),
      )
      expect_far_corner_in_reach(tab)
    }
  })
}

test "the first row of the overview's table shows without scrolling" with scenarios, test_tabs {
  set_time_limit(5m)
  play(() => {
    prototypes = each(1, 4, 8)
    lead = varied_lab(prototypes, each(0, 60))
    if prototypes > 1 { sign_off_waiving(lead, 2, "Trial") }
    for robot in 1..=prototypes { _ = lead.send(Server.runs.open(RobotId(robot), grip)) }
    tab = lead.open_tab("/")
    expect tab.count(css(".tally")) == prototypes
    for width in widths.filter(it => it >= 820) {
      tab.resize(width, 800)
      row = tab.bounding_boxes(css(".matrix td:first-child"))[0]
      expect row.y + row.height <= 800.0
      expect not tab.overflows_horizontally(css(".matrix th, .robot-cards *"))
    }
  })
}

test "nothing is cut off in the planner's prototypes, or on the other screens with cells"
    with scenarios, test_tabs {
  set_time_limit(5m)
  play(() => {
    lead = varied_lab(8, each(0, 60))
    planner = lead.open_tab("/plan?steps=1:{shoulder}:&steps=8:{tendon}:")
    others = ["/robots/8", "/tests/{reach}"].map(address => lead.open_tab(address))
    for width in widths {
      planner.resize(width, 800)
      expect_whole_tabs(planner)
      for tab in others {
        tab.resize(width, 800)
        expect not tab.overflows_horizontally(css("html, .cell-rows, .cell-rows *"))
      }
    }
  })
}

test "the hint follows the list of prototypes, and a long table's last row can be used"
    with scenarios, test_tabs {
  play(() => {
    lead = full_lab(prototypes: 6)
    for number in 1..=40 {
      lead.send(Server.bench_tests.add(TestDetails { name: "Soak {number}", positions: [elbow] }))
    }

    tab = lead.open_tab("/")
    expect not tab.is_visible(hint)
    for name in ["P7", "P8"] { lead.send(Server.robots.add(RobotDetails { name })) }
    swap(lead, [fit(8, elbow, "SPARE")])
    expect becomes_true(5s, () => tab.is_visible(hint))

    // The scrollbar is at the table's foot, and has to fit in the window with its head.
    expect tab.bounding_box(css(".matrix")).height < 800.0
    expect_far_corner_in_reach(tab)
    tab.click("Run Soak 40 on P8")
    expect tab.title() == "Soak 40 on P8"
  })
}

test "a fitted part's serial number is beside its position, or just under it"
    with scenarios, test_tabs {
  play(() => {
    tab = varied_lab(1, each(0, 60)).open_tab("/robots/1")
    for width in widths {
      tab.resize(width, 800)
      names = tab.bounding_boxes(css(".fitted > :first-child"))
      serials = tab.bounding_boxes(css(".fitted > :last-child"))
      expect names.size == 4
      for i, name in names {
        expect serials[i].x >= name.x and serials[i].y <= name.y + name.height + 1.0
      }
    }
  })
}
