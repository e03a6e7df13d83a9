// A player's truck.
import server/store

pub type Rig { pub readonly name: Text }
pub Rig is store.Row

pub fn Rig.new(name: Str) -> Rig { Rig { name } }
