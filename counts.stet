// Counts a map's steps, joins and passes.

// This overflows at 2^56, which would take years of nothing but edits. It's a function of its own
// so that a claim about panics can leave out just that.
pub fn count_up(count: Size, more: Size = 1) -> Size { count + more }
