// The foxes of a game that has had this many incidents, all of them forgotten by now.
pub fn after_incidents(incidents: Int) -> Skulk { Skulk { ..Skulk.new(), incidents } }
