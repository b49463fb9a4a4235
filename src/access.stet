// Who may do what. A server belongs to one factory, and everyone who works there sees all of it.
import server/saved_state { Tx }

// A manager is an officer who can also dismiss officers. The first account is a manager's.
pub table Role | rank: Int {
  worker       | 0
  officer      | 1
  manager      | 2
}

pub fn is_officer(tx: Tx) -> Bool { tx.role >= Role.officer.rank }
