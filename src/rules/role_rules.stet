// Which roles may change what.
import server/saved_state { Tx }
import ../access
import ../state { State }

pub fn enforce(before: State, after: State, edit tx: Tx) {
  is_lead = access.is_lead(tx.role)

  are_from_leads = after.inviters.all().values().all(sender => access.is_acting_lead(tx, sender))
  tx.guard_rule("an invitation lasts only while its sender is a lead", are_from_leads)

  may_name = is_lead or only_drops_unused_names(before, after, tx)
  tx.guard_rule("only a lead gives or changes a name", may_name)

  // The prover doesn't know that a start adds its lead as a lead, so this leaves out new names.
  if not tx.skips_proof {
    proved require is_lead or changes_no_name(before, after)
  }

  may_set_up = is_lead or leaves_setup_alone(before, after)
  kept_setup = tx.keeps_rule("only a lead sets up the lab", may_set_up)
  proved require kept_setup

  may_record = access.may_record(tx.role) or leaves_record_alone(before, after)
  kept_record = tx.keeps_rule("an observer changes nothing in the record", may_record)
  proved require kept_record
}

// A start may withdraw an invitation, and nobody is the caller then.
fn only_drops_unused_names(before: State, after: State, tx: Tx) -> Bool {
  after.names.all_changes(
    before.names,
    (id, _, name) => name is none and tx.members.get(id) is none,
  )
}

spec fn changes_no_name(before: State, after: State) -> Bool {
  every id: Text {
    if before.names.row(id) is some(was) and after.names.row(id) is some(name) { name == was }
  }
}

fn leaves_setup_alone(before: State, after: State) -> Bool {
  after.robots.all_changes(before.robots, (_, _, _) => false)
    and after.positions.all_changes(before.positions, (_, _, _) => false)
    and after.tests.all_changes(before.tests, (_, _, _) => false)
}

fn leaves_record_alone(before: State, after: State) -> Bool {
  after.parts.all_changes(before.parts, (_, _, _) => false)
    and after.places.all_changes(before.places, (_, _, _) => false)
    and after.swaps.all_changes(before.swaps, (_, _, _) => false)
    and after.runs.all_changes(before.runs, (_, _, _) => false)
    and after.corrections.all_changes(before.corrections, (_, _, _) => false)
}
