// Measures a long sign-off in Chromium. A tab takes the print styles, but isn't split into sheets.
// test/sheets.mjs checks where those end.
import test_tabs { css }
import server/scenarios { wait }
import ./ids { brake, p1 }
import ./main { play }
import ./positions { PositionDetails }
import ./sign_off_reports { status }
import ./sign_offs
import ./steps { run_test, sign_off }
import ./team_lab { Team, with_a_sign_off }

// In pixels, inside margins of 2 cm.
const a4_width = 642
const a4_height = 971

// P1 has 63 positions, and sign-off 2 has these notes.
fn long_lab(notes: Text) -> Team {
  team = with_a_sign_off()
  for number in 1..=60 {
    team.lead.send(Server.positions.add(PositionDetails { name: "Sensor {number}", kind: :sensor }))
  }

  _ = run_test(team.ann, p1, brake, notes: notes)
  sign_off(team.kim, p1, "Design review")
  team
}

test "a long sign-off prints whole, with its status on the first sheet and no controls"
    with scenarios, test_tabs {
  play(() => {
    notes = each("W".repeat(4_000), "Drift 0.2\n".repeat(399) + "The end...")
    kim = long_lab(notes).kim
    wait(1h)
    tab = kim.open_tab("/sign-offs/2")
    expect tab.texts(css("main button")) == ["Revoke", "Print"]
    tab.resize(a4_width, a4_height)
    tab.set_printing(true)
    expect tab.texts(css("button, nav, .brand, .me")).is_empty()
    expect tab.texts(css("h1, dd")) == [
      "Sign-off 2 of P1",
      "P1",
      "Design review",
      "2 passed",
      "Kim",
      "Mar 1, 2027, 9:00:01 AM UTC",
    ]
    expect tab.texts(css(".as-of")) == ["Current Status as of Mar 1, 2027, 10:00:01 AM UTC"]
    expect tab.texts(css(".stated-parts li")).size == 63
    expect tab.texts(css(".notes")) == [notes.replace("\n", " ")]
    expect not tab.overflows_horizontally(css("html, main, main :is(ul, li, p)"))

    // Nothing is in a box that scrolls, which paper would cut off.
    (page, last) =
      (tab.bounding_box(css("body")), tab.bounding_box(css(".stated-parts li:last-child")))
    expect last.y + last.height <= page.y + page.height

    kim.send(Server.sign_offs.revoke(2, "Trial canceled"))
    wait(5s)
    expect status(tab)[..2] == ["Lapsed", "It lapsed when it was revoked: Trial canceled"]
    box = tab.bounding_box(css(".sign-off-status"))
    expect box.y + box.height <= F64(a4_height)
  })
}

test "neither a long draft nor its sign-off scrolls sideways on a phone" with scenarios, test_tabs {
  play(() => {
    tab = long_lab("W".repeat(4_000)).kim.open_tab(each("/robots/1/sign-off", "/sign-offs/2"))
    tab.resize(390, 800)
    expect tab.count(css(".stated-parts li")) == 63
    expect not tab.overflows_horizontally(css("html, main, main :is(ul, li, p)"))
  })
}
