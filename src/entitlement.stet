// What one analyst may read of one table.
import server/store
import ./scope { Grants }

pub type Entitlement { pub readonly grants: Grants }
pub Entitlement is store.Row

pub fn Entitlement.new(grants: Grants) -> Entitlement { Entitlement { grants } }
