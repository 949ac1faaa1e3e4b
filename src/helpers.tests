// What the tests of several modules share.
import time { Date }

// Returns a day in January 2027. The 6th is a Wednesday.
pub fn january(day: Int) -> Date { Date.of(2027, 1, day) else panic("January has no such day") }
