// A name may be one long word, and has to wrap wherever it's shown. These measure it in Chromium.
import calls { Edit }
import test_tabs { BrowserTab, css }
import server/scenarios
import ./brake_lab { brake, brake_lab, elbow }
import ./main { play }
import ./people { rename_person }
import ./positions { PositionDetails }
import ./sample_lab { fit, swap }

const holders = "html, dialog, section, article, h1, h2, p, ul, li, td, label, .me, .badge, .button"

// Nothing is wider than what holds it, so nothing is cut off and nothing scrolls sideways.
fn is_whole(tab: BrowserTab) -> Bool { not tab.overflows_horizontally(css(holders)) }

test "long names are shown in full on a phone, for a swap, a part, a run and a test"
    with scenarios, test_tabs {
  play(() => {
    (lead, _) = brake_lab()
    position = "Left_arm_distal_wrist_pitch_motor_encoder_assembly_rev_B2_04"
    saved = PositionDetails { name: "Elbow motor", kind: :motor }
    change = Edit.of(saved, PositionDetails { ..saved, name: position })
    _ = lead.send(Server.positions.update(elbow, change))
    person = "m".repeat(100)
    rename_person(lead, "lead", person)
    swap(lead, [fit(1, elbow, "E-9")])

    tab = lead.open_tab("/")
    tab.resize(390, 800)
    for address in ["/swaps/2", "/parts/E-9", "/runs/1", "/tests/{brake}"] {
      tab.visit(address)
      expect tab.has_text(css("main"), position) and tab.has_text(css("main"), person)
      expect is_whole(tab)
    }
  })
}
