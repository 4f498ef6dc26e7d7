// A purpose, a waiver or a reason is there to be read, so one with nothing to see is refused.
import test_tabs { BrowserTab, css }
import server/scenarios { stored_rows }
import ./ids { elbow, p1, reach }
import ./main { play }
import ./steps { run_test, sign_off, swap }
import ./team_lab { Team, parked, team_lab }

const unseen: List<Text> = [
  " ",
  "\u{200e}",
  "\u{ad}",
  "\u{3164}",
  "\u{2800}",
  "\u{200e}\u{ad} \u{3164}\u{2800}",
]

const readable: List<Text> = ["Arm stays parked\u{200e}", "בדיקה", "👍"]

const give_a_reason = "Give a reason of up to 200 characters."

table Asked  | label: Str         | button: Str       | saved_in: Str | refusal: Str {
  purpose    | "Purpose"          | "Sign"            | "sign_offs"   | "Give a purpose of up to 200 characters."
  waiver     | "Waiver for Reach" | "Sign"            | "sign_offs"   | "Write a waiver of up to 200 characters."
  swap       | "Reason"           | "Record the swap" | "swaps"       | give_a_reason
  withdrawal | "Reason"           | "Withdraw it"     | "runs"        | give_a_reason
  correction | "Reason"           | "Save"            | "corrections" | give_a_reason
  revocation | "Reason"           | "Revoke it"       | "lapses"      | give_a_reason
}

// Reach has failed on P1, which has been signed off.
fn failed_lab() -> Team {
  team = team_lab()
  _ = run_test(team.ann, p1, reach, :fail)
  sign_off(team.kim, p1, "Demo", waivers: parked)
  team
}

// Opens the form, and fills in its other fields.
fn Asked.open(self, team: Team) -> BrowserTab {
  tab = (if self is :correction { copy team.ann } else { copy team.kim }).open_tab(match self {
    :purpose | :waiver => "/robots/1/sign-off"
    :swap => "/plan?steps=1:{elbow}:"
    :withdrawal | :correction => "/runs/1"
    :revocation => "/sign-offs/1"
  })

  match self {
    :purpose => tab.type("Waiver for Reach", "Parked")
    :waiver => tab.type("Purpose", "Demo")
    :swap => {}
    :withdrawal => tab.click("Withdraw")
    :correction => {
      tab.click("Correct the notes")
      tab.type("Readings and notes", "Drift 20 mm")
    }
    :revocation => tab.click("Revoke")
  }

  tab
}

fn Asked.answer(self, tab: BrowserTab, text: Str) {
  tab.type(@label, "")
  tab.paste(@label, text)
  tab.click(@button)
}

test "a form refuses text with nothing to see as it does a space, and saves other text as it is"
    with scenarios, test_tabs {
  set_time_limit(2m)
  (asked, words) = (Asked.all[each(0..Asked.all.size)], readable[each(0..readable.size)])
  play(() => {
    tab = asked.open(failed_lab())
    before = stored_rows(asked.saved_in)
    for text in unseen {
      asked.answer(tab, text)
      expect tab.texts(css("label + .field-error")) == [asked.refusal]
      expect tab.is_focused(asked.label) and tab.value(asked.label) == text
      expect stored_rows(asked.saved_in) == before
    }

    asked.answer(tab, words)
    expect stored_rows(asked.saved_in).count(row => row.value.contains(words)) == 1
  })
}

test "the server refuses it too, from a caller that isn't the page" with scenarios {
  play(() => {
    kim = failed_lab().kim
    for i, text in unseen + readable[..1] {
      reply = kim.with_header("Idempotency-Key", "revocation-number-{i}")
        .post("/_calls/sign_offs/revoke", `{"id": 1, "reason": "` + text + `"}`)
      expect reply.status() == if i < unseen.size { 400 } else { 200 }
    }
  })
}
