// People tell prototypes, positions, tests and each other apart by their names on a screen.
import test_tabs { css }
import server/scenarios { TestClient }
import ./account { UserName, signed_in }
import ./bench_tests { TestDetails }
import ./ids { ada, brake, elbow }
import ./main { play }
import ./people { invited, rename_person }
import ./positions { PositionDetails }
import ./robots { RobotDetails }
import ./sample_lab { list_tests }
import ./steps { rename_position, rename_robot, rename_test }

type Named = person | prototype | position | bench_test

fn add(lead: TestClient, named: Named, name: Text) {
  match named {
    :person => {
      mailbox = lead.send(Server.people.list()).size
      lead.send(Server.people.invite(name, "{mailbox}@example.com", :engineer))
    }
    :prototype => lead.send(Server.robots.add(RobotDetails { name }))
    :position => lead.send(Server.positions.add(PositionDetails { name, kind: :motor }))
    :bench_test => lead.send(Server.bench_tests.add(TestDetails { name, positions: [elbow] }))
  }
}

// Renames the lead, or the sample lab's first prototype, position or test.
fn rename(lead: TestClient, named: Named, name: Text) {
  match named {
    :person => rename_person(lead, "lead", name)
    :prototype => rename_robot(lead, ada, name)
    :position => rename_position(lead, elbow, name)
    :bench_test => rename_test(lead, brake, name)
  }
}

fn expect_refused(lead: TestClient, named: Named, name: Text) {
  expect add(lead, named, name) fails e and e.kind is :invalid
  expect rename(lead, named, name) fails e and e.kind is :invalid
}

// What a page draws as one space, or as nothing at either end of a name.
pub table Gap | written: Str {
  space       | " "
  doubled     | "  "
  tab         | "\t"
  new_line    | "\n"
  no_break    | "\u{a0}"
  en_space    | "\u{2002}"
  separator   | "\u{2028}"
  braille     | "\u{2800}"
}

pub table Unseen   | written: Str {
  nothing          | ""
  control          | "\u{7f}"
  soft_hyphen      | "\u{ad}"
  grapheme_joiner  | "\u{34f}"
  zero_width_space | "\u{200b}"
  joiner           | "\u{200d}"
  direction_mark   | "\u{200e}"
  word_joiner      | "\u{2060}"
  filler           | "\u{3164}"
  variation        | "\u{fe0f}"
  byte_order_mark  | "\u{feff}"
  annotation       | "\u{fff9}"
  object           | "\u{fffc}"
  language_tag     | "\u{e0041}"
}

data Disguise {
  unseen: [Unseen; 3],
  between: Gap,
  after: Gap?,
  is_upper_case: Bool,
  is_accent_apart: Bool,
}

// Spells "Zoé Lee" another way.
fn Disguise.spelling(self) -> Text {
  (first, second, third) = (@unseen[0].written, @unseen[1].written, @unseen[2].written)
  accented = if @is_accent_apart { "e{first}\u{301}" } else { "{first}é" }
  last_name = if @is_upper_case { "LEE" } else { "Lee" }
  "Zo{accented}{@between.written}{second}{last_name}{@after?.written else ""}{third}"
}

test "nothing is given a name that reads as another's" (disguise: Disguise) with scenarios {
  play(() => {
    lead = list_tests()
    for named in Named.all {
      add(lead, named, "Zoé Lee")
      expect_refused(lead, named, disguise.spelling())
    }
  })
}

test "nothing is given a name that can't be seen, or that's drawn in another order" with scenarios {
  play(() => {
    lead = list_tests()
    unseen: List<Text> = ["\u{ad}", "\u{200e} \u{3164}", "\u{7f}", "\u{2800}"]
    reordered: List<Text> = [
      "\u{202e}eeL éoZ",
      "\u{202b}Lee \u{200f}Zoé",
      "\u{2067}Lee \u{200f}Zoé",
    ]
    for named in Named.all {
      for name in unseen + reordered { expect_refused(lead, named, name) }
    }
  })
}

test "names that read differently are all accepted, in any script" with scenarios {
  play(() => {
    (lead, named) =
      (list_tests(), each(Named.person, Named.prototype, Named.position, Named.bench_test))

    // The Persian name needs its zero-width non-joiner.
    for name in ["Li Na", "Lina", "Zoe", "Zoé", "Mk 2", "Mk-2", "李娜", "علی\u{200c}رضا", "נועה"] {
      expect add(lead, named, name) succeeds
    }
  })
}

test "nobody can take a colleague's name" with scenarios {
  play(() => {
    (lead, _, _) = (signed_in("lead"), invited("ann"), invited("bo"))
    refusal = "That name is already in use."
    expect rename_person(lead, "ann", "Bo ") fails e and e.message == refusal
    inviting = Server.people.invite("Ann", "other@example.com", :engineer)
    expect lead.send(inviting) fails e and e.message == refusal
  })
}

test "nobody can sign with a name that only looks like a colleague's, or like nothing"
    with scenarios {
  play(() => {
    (lead, _, _) = (signed_in("lead"), invited("ann", full_name: "Ann Lee"), invited("bo"))
    name: UserName =
      each("Ann  Lee", "Ann\u{a0}Lee", "Ann Lee\u{200b}", "\u{202e}eeL nnA", "\u{3164}")
    expect rename_person(lead, "bo", name) fails e and e.field == "name"
  })
}

table Limited | address: Str | opener: Str  | label: Str    | size: Int | refusal: Str {
  prototype   | "/setup"     | "Edit Ada"   | "Name"        | 60        | "Enter a name of up to 60 characters."
  position    | "/setup"     | "Edit Elbow" | "Name"        | 60        | "Enter a name of up to 60 characters."
  bench_test  | "/tests/1"   | "Edit"       | "Name"        | 60        | "Enter a name of up to 60 characters."
  person      | "/people"    | "Rename"     | "Name"        | 100       | "Enter a name of up to 100 characters."
  description | "/setup"     | "Edit Ada"   | "Description" | 200       | "Keep this to 200 characters."
}

test "a name or a description is limited by its characters, and not its bytes"
    with scenarios, test_tabs {
  limited = Limited.all[each(0..Limited.all.size)]
  play(() => {
    tab = list_tests().open_tab(limited.address)
    if limited is :person { tab.click("Change lead@example.com") }
    tab.click(limited.opener)
    (field, longest) = (test_tabs.role(:field, limited.label), "é".repeat(limited.size))
    tab.type(field, longest + "é")
    tab.click("Save")
    expect tab.texts(css(".field-error")) == [limited.refusal]
    tab.type(field, longest)
    tab.click("Save")
    expect tab.count(css("dialog form")) == 0 and tab.has_text(css("main"), longest)
  })
}
