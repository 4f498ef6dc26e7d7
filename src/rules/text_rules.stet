// The rules about names, purposes, waivers and reasons, in whichever table they are.
import server/saved_state { Tx }
import ../../share/legibility { can_be_seen }
import ../naming
import ../state { State }

pub fn enforce(before: State, after: State, edit tx: Tx) {
  tx.guard_rule("no name is given twice", gives_no_name_twice(before, after))

  are_words_seen = gives_words_that_can_be_seen(before, after)
  kept_words = tx.keeps_rule("a new purpose, waiver or reason can be seen", are_words_seen)
  proved require kept_words
}

// This looks only at the names that a change gives, since an earlier release let some clash.
fn gives_no_name_twice(before: State, after: State) -> Bool {
  for_people = after.names.all_new_values(
    before.names,
    it => Text(it),
    name => appears_once(name, after.names.all().values().map(it => Text(it))),
  )
  for_robots = after.robots.all_new_values(
    before.robots,
    it => Text(it.name),
    name => appears_once(name, after.robots.all().values().map(it => Text(it.name))),
  )
  for_positions = after.positions.all_new_values(
    before.positions,
    it => Text(it.name),
    name => appears_once(name, after.positions.all().values().map(it => Text(it.name))),
  )
  for_tests = after.tests.all_new_values(
    before.tests,
    it => Text(it.name),
    name => appears_once(name, after.tests.all().values().map(it => Text(it.name))),
  )

  for_people and for_robots and for_positions and for_tests
}

fn appears_once(name: Str, names: [Text]) -> Bool { naming.count_matches(name, names) == 1 }

// This looks only at the rows that a change saves, since an earlier release asked less of them.
fn gives_words_that_can_be_seen(before: State, after: State) -> Bool {
  for_swaps = after.swaps.all_changes(before.swaps, (_, _, new_swap) => {
    can_be_seen((new_swap else return true).reason)
  })

  for_withdrawals = after.runs.all_changes(before.runs, (_, _, new_run) => {
    some(:withdrawn(_, withdrawal)) = new_run?.stage else return true
    can_be_seen(withdrawal.reason)
  })

  for_corrections = after.corrections.all_changes(before.corrections, (_, _, new_correction) => {
    can_be_seen((new_correction else return true).reason)
  })

  for_sign_offs = after.sign_offs.all_changes(before.sign_offs, (_, _, new_sign_off) => {
    sign_off = new_sign_off else return true
    can_be_seen(sign_off.purpose) and sign_off.waivers.all(it => can_be_seen(it.words))
  })

  for_revocations = after.lapses.all_changes(before.lapses, (_, _, new_lapse) => {
    some(:revocation(reason)) = new_lapse?.ending else return true
    can_be_seen(reason)
  })

  for_swaps and for_withdrawals and for_corrections and for_sign_offs and for_revocations
}
