// No play brings a count near this, and one that was edited past it could overflow.
const countless = 1_000_000_000_000

pub fn could_have_arisen(counts: [Int]) -> Bool { counts.all(count => 0 <= count < countless) }
