// The limits at which a receiver or the switch would panic. Each takes more packets or more memory
// than any run has, and is kept here so that a `never panics` claim can make an exception for just
// that.

// This would overflow after 292 years of a billion calls a second.
pub inline fn plus_one(count: Int) -> Int { count + 1 }

// Returns the grant number that's `count` after this one. There are 2^64 of them.
pub inline fn number_after(number: u64, count: Size) -> u64 { number + u64(count) }

// Returns a position among a receiver's unfinished messages, of which there can be 2^32 - 1.
pub inline fn narrow(position: Size) -> u32 { u32(position) }
