// What the page says of the sign-offs that a swap or an edit ends.
import test_tabs { css }
import server/scenarios { wait }
import ./ids { brake, p1 }
import ./lapses { end_of }
import ./main { play }
import ./sign_off_reports { status }
import ./sign_offs
import ./steps { must_be_repeated, retire_test, reword, sign_off, still_count }
import ./team_lab { Team, with_a_sign_off }

test "a swap that costs no pass warns of the sign-offs that it would end, and lists them"
    with scenarios, test_tabs {
  play(() => {
    Team { kim, ann, .. } = with_a_sign_off()
    tab = ann.open_tab("/plan?robot=2")
    tab.type("Serial number for Grip tendon", "C-1")
    tab.type("Reason", "Borrowed")
    expect tab.is_visible("No pass would go out of date")
    expect tab.texts(css(".lapsed li")) == ["Sign-off 1 of P1 Cadaver lab"]

    sign_off(kim, p1, "Design review")
    wait(5s)
    tab.click("Record the swap")
    both: List<Text> = ["Sign-off 1 of P1 Cadaver lab", "Sign-off 2 of P1 Design review"]
    expect end_of(ann, 1) is none
      and end_of(ann, 2) is none
      and tab.texts(css(".lapsed li")) == both
    tab.click("Record the swap")
    expect tab.address() == "/swaps/2" and tab.texts(css(".lapsed li")) == both
    tab.click("Sign-off 2 of P1")
    expect tab.texts(css(".touched")) == ["Grip tendon, touched in swap 2 C-1 then, empty now"]

    tab.visit("/plan?robot=1")
    tab.type("Serial number for Grip tendon", "C-1")
    tab.type("Reason", "Returned")
    expect tab.count(css(".move")) == 2 and tab.count(css(".lapsed")) == 0
    tab.click("Record the swap")
    expect tab.address() == "/swaps/3" and tab.count(css(".lapsed")) == 0
    for id in 1..=2 {
      tab.visit("/sign-offs/{id}")
      expect status(tab)[1] == "It lapsed when swap 2 touched this prototype."
      expect tab.texts(css(".touched")) == ["Grip tendon, touched in swap 2 C-1 then, C-1 now"]
      expect tab.texts(css(".stated-parts li"))[2] == "Grip tendon C-1"
    }
  })
}

test "an edit warns of the sign-offs that it would end, even if its test is retired"
    with scenarios, test_tabs {
  play(() => {
    Team { lead, kim, .. } = with_a_sign_off()
    tab = lead.open_tab("/tests/{brake}")
    reword(tab, "Hang 6 kg", still_count)
    expect tab.count(css("dialog")) == 0
    sign_off(kim, p1, "Design review")
    retire_test(lead, brake)
    expect end_of(lead, 1) is none

    tab.reload()
    reword(tab, "Hang 50 kg", must_be_repeated)
    first: List<Text> = ["Sign-off 1 of P1 Cadaver lab"]
    expect tab.texts(css("dialog .lapsed li")) == first + ["Sign-off 2 of P1 Design review"]
    kim.send(Server.sign_offs.revoke(2, "Mistake"))
    tab.click("Confirm")
    expect end_of(lead, 1) is none and tab.texts(css("dialog .lapsed li")) == first
    tab.click("Confirm")
    expect tab.texts(css("#revision-3 .lapsed li")) == first

    tab.click("Sign-off 1 of P1")
    expect status(tab)[1] == "It lapsed when revision 3 of Brake put its pass out of date."
    expect tab.has_text(css(".stated-tests li:first-child"), "Run 1 · Revision 1")
  })
}
