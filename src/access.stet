// Who may do what. Everyone who is signed in may read the lab's whole record.
import ./roles { Role }

pub fn may_record(rank: Int) -> Bool { rank >= Role.engineer.rank() }

pub fn is_lead(rank: Int) -> Bool { rank >= Role.lead.rank() }
