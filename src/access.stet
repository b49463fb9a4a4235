// Who may do what. A server belongs to one factory, and everyone who works there sees all of it.
import error
import server/api_keys
import server/members { Members }
import server/saved_state { Tx }

pub const officer_rank = 1

// A manager is an officer who can also dismiss officers. The first account is a manager's.
pub table Role | rank: Int {
  worker       | 0
  officer      | officer_rank
  manager      | 2
}

pub fn is_officer(tx: Tx) -> Bool { tx.role >= officer_rank }

// A controller signs in with an API key whose team is its trough.
pub fn is_controller(tx: Tx, trough: Str) -> Bool { is_key_for(tx.members, tx.caller_id, trough) }

fn is_key_for(all: Members, caller_id: Str, trough: Str) -> Bool {
  api_keys.list(all, :team(trough)).any(key => not key.revoked and caller_id == "key:{key.id}")
}

pub fn require_controller(tx: Tx, trough: Str) {
  if not is_controller(tx, trough) {
    fail error.forbidden("That key is for another trough.", code: "wrong_trough")
  }
}
