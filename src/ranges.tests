// Small ranges for tests to draw from.

pub type OneTo3 = Int where 1 <= it <= 3
pub type OneTo4 = Int where 1 <= it <= 4
pub type OneTo5 = Int where 1 <= it <= 5
pub type OneTo6 = Int where 1 <= it <= 6
pub type OneTo7 = Int where 1 <= it <= 7
pub type OneTo9 = Int where 1 <= it <= 9
pub type ZeroTo40 = Int where 0 <= it <= 40
