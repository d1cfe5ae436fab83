// Leave to read every statement, and whose word each credit rests on. Only this file can give it.
import server/backend { Staff }

pub check Clearance {}

pub fn Clearance.new(_: Staff) -> Clearance { Clearance {} }

// Only `State.rules` may call this, as main.stet claims. All that it can do is refuse a change.
pub fn for_rules() -> Clearance { Clearance {} }
