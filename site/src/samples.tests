// Boards that the tests of several files use.

// The par boards of "The Full Rack" and "The Masterpiece".
pub const full_rack = "13 24 57 68 / 15 26 37 48 / 12 34 56 78 / 35 46 / 25 47 / 23 45 67"
pub const masterpiece = "17 24 36 58 / 12 35 47 68 / 15 26 78 / 23 45 67 / 12 34 56 78 / 23 45 67 / 12 34 56 78 / 23 45 67"

// The board that "Spring Cleaning" starts with.
pub const cluttered = "14 / 23 / 12 / 13 / 34 / 24 / 23 / 12"
