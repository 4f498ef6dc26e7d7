// The conditions of the rules about sign-offs that state.stet puts on every change.
import server/saved_state { Tx }
import ./access
import ./account
import ./rules
import ./state { State }
import ./statements

pub fn only_adds_signed_sign_offs(before: State, after: State, tx: Tx) -> Bool {
  after.sign_offs.all_changes(before.sign_offs, (id, old_sign_off, new_sign_off) => {
    old_sign_off is none
      and new_sign_off is some(sign_off)
      and Int(id) == before.sign_offs.size() + 1
      and access.is_lead(tx.role)
      and rules.is_callers(sign_off.signature, tx)
      and sign_off.signer == account.name_of(before, tx.user_id)
      and sign_off.last_swap == before.last_swap()
  })
}

pub fn only_adds_fair_sign_offs(before: State, after: State) -> Bool {
  after.sign_offs.all_changes(before.sign_offs, (_, _, new_sign_off) => {
    sign_off = new_sign_off else return true
    statement = statements.of_robot(after, sign_off.statement.robot) catch _ { return false }
    sign_off.statement == statement
      and statements.obstacle(after, statement) is none
      and statements.fault_in_waivers(statement, sign_off.waivers) is none
  })
}
