import ./trip { Query }

// Someone who leaves now and could wait may have had circles read that their final departure
// doesn't need, such as for a stand-in, and those mustn't count. So their search starts over, from
// what the servers have said, until it gets through with nothing more to ask.
pub fn may_start_over(query: Query) -> Bool { query.leaves_now and query.wait is not none }
