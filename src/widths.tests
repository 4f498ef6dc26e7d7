// Measures the screens in Chromium, since text that's cut off still reads back in full.
import test_tabs { BoundingBox, BrowserTab, css }
import server/scenarios
import ./full_lab { brake, elbow, first_part, full_lab, rename_robot, watchdog }
import ./main { play }
import ./people { invited }
import ./records { RobotId }
import ./runs
import ./sample_lab { fit, swap }

// Allows for a pixel of rounding.
fn is_inside(inner: BoundingBox, outer: BoundingBox) -> Bool {
  inner.x >= outer.x - 1.0
    and inner.y >= outer.y - 1.0
    and inner.x + inner.width <= outer.x + outer.width + 1.0
    and inner.y + inner.height <= outer.y + outer.height + 1.0
}

fn expect_whole_cells(tab: BrowserTab) {
  expect not tab.overflows_horizontally(css(".matrix td, .matrix td *"))
  cells = tab.bounding_boxes(css(".matrix td"))
  for piece in tab.bounding_boxes(css(".matrix td *")) {
    expect cells.any(cell => is_inside(piece, cell))
  }
}

// Scrolls to the last prototype, which has to show beside the tests' names.
fn expect_last_prototype_in_reach(tab: BrowserTab) {
  tab.scroll_by(css(".matrix"), 5000.0, 0.0)
  frame = tab.bounding_box(css(".matrix"))
  names = tab.bounding_boxes(css(".matrix td:first-child"))
  last = tab.bounding_boxes(css(".matrix td:last-child"))
  expect (names + last).all(cell => is_inside(cell, frame))
  expect names.all(name => not last.any(cell => cell.overlaps(name)))
}

fn column(tab: BrowserTab, prototype: Int, pieces: Str) -> List<Text> {
  tab.texts(css(".matrix td:nth-child({prototype + 1}) :is({pieces})"))
}

test "an engineer can read all of the overview's table, and run a test on its last prototype"
    with scenarios, test_tabs {
  play(() => {
    (prototypes, width) = each((5, 1280), (3, 820), (6, 1920), (8, 1280), (8, 390))
    (lead, (ann, _)) = (full_lab(prototypes: prototypes), invited("ann"))
    _ = ann.send(Server.runs.open(1, watchdog))
    _ = ann.send(Server.runs.open(2, brake))
    swap(lead, [fit(1, elbow, first_part(2, elbow))])

    tab = ann.open_tab("/")
    tab.resize(width, 800)
    expect column(tab, 1, ".badge, button")
      == ["Out of date", "Run", "Out of date", "Run", "Pass stands", "Not run", "Under way"]
    expect column(tab, 2, ".badge, button, .missing") == [
      "Out of date", "Interrupted", "Out of date", "No part in Elbow motor", "Pass stands",
      "Not run", "Run",
    ]
    for prototype in 1..=2 {
      expect column(tab, prototype, ".reason")
        == ["Elbow motor, swap 2", "Elbow motor, swap 2", "Lab lead · Mar 1, 2027"]
    }

    for prototype in 3..=prototypes { expect column(tab, prototype, "button") == ["Run"] }
    expect_whole_cells(tab)
    expect_last_prototype_in_reach(tab)
    tab.click("Run Watchdog trip time on P{prototypes}")
    expect tab.title() == "Watchdog trip time on P{prototypes}"
  })
}

fn expect_whole_tabs(tab: BrowserTab) {
  expect not tab.overflows_horizontally(css("html, [role=tablist], [role=tab]"))
  row = tab.bounding_box(css("[role=tablist]"))
  expect tab.bounding_boxes(css("[role=tab]")).all(it => is_inside(it, row))
}

test "the planner shows all of six prototypes" with scenarios, test_tabs {
  play(() => {
    lead = full_lab(prototypes: 6)
    for number in 1..=6 { rename_robot(lead, RobotId(number), "Prototype Mk {number}") }
    tab = lead.open_tab("/plan")
    expect tab.count(css("[role=tab]")) == 6
    expect_whole_tabs(tab)
  })
}
