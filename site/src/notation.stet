// How the gauges, the controls and the cards write a position of the lever, and a speed.
import ./rules/fraction { Fraction }
import ./rules/machine { Lever }
import ./rules/setter { largest_bottom, largest_top }

pub table arrow(lever: Lever) -> Str {
  :up   => "▲"
  :down => "▼"
}

// No reading takes more characters than this, and a gauge always has room for a reading.
const longest_reading = "{largest_top}/{largest_bottom}".size

// A gauge may have no room for a speed that's long, so the Notes card gives it too.
pub fn is_long(rpm: Fraction) -> Bool { rpm.text().size > longest_reading }

expect not is_long(Fraction(149, 25)) and is_long(Fraction(1001, 25))
