// Orders a heap of numbers, such as those of workers, slots or bins, so that the lowest is first.
pub fn is_lower(a: Int, b: Int) -> Bool { a < b }
