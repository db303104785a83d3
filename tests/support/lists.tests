// Returns the numbers from 0 up to `size`, but not including it.
pub fn indexes(size: Size) -> List<Int> { List.filled_by(size, at => at) }
