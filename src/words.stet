// How numbers read on the screen.
import ./stage { kilometer, meter }

pub fn clock(seconds: Int) -> Text {
  rest = (seconds % 60).zero_pad(2)
  if seconds < 3600 { return "{seconds / 60}:{rest}" }
  "{seconds / 3600}:{(seconds / 60 % 60).zero_pad(2)}:{rest}"
}

pub fn tenths(number: Int) -> Text {
  "{if number < 0 { "-" } else { "" }}{number.abs() / 10}.{number.abs() % 10}"
}

pub fn distance(millimeters: Int) -> Text {
  if millimeters < kilometer { return "{millimeters / (10 * meter) * 10} m" }
  "{tenths(millimeters / (100 * meter))} km"
}

pub fn pace(millimeters_a_second: Int) -> Text {
  "{(millimeters_a_second * 36 + 5000) / 10_000} km/h"
}

pub fn ordinal(number: Int) -> Text {
  suffix = match number % 10 {
    _ if 11 <= number % 100 <= 13 => "th"
    1 => "st"
    2 => "nd"
    3 => "rd"
    else => "th"
  }

  "{number}{suffix}"
}

expect [1, 2, 3, 4, 12, 21].map(ordinal) == ["1st", "2nd", "3rd", "4th", "12th", "21st"]
expect [0, 65, 3599, 3725].map(clock) == ["0:00", "1:05", "59:59", "1:02:05"]
expect [-65, -5, 0, 120].map(tenths) == ["-6.5", "-0.5", "0.0", "12.0"]
expect [0, 999_999, 1_000_000, 48_270_000].map(distance) == ["0 m", "990 m", "1.0 km", "48.2 km"]
expect pace(11_111) == "40 km/h"
