// How the page writes times, distances and places.
import ./rules/orders { Minute }
import ./rules/town { Distance }

pub fn time(minute: Minute) -> Text { "{minute / 60}:{(minute % 60).zero_pad(2)}" }

// To the nearest tenth of a mile.
pub fn miles(distance: Distance) -> Text {
  tenths = (distance.abs() + 5) / 10
  "{if distance < 0 and tenths > 0 { "−" } else { "" }}{tenths / 10}.{tenths % 10}"
}

expect time(545) == "9:05" and time(780) == "13:00"
expect [4, 5, 1296, -4, -26].map(miles) == ["0.0", "0.1", "13.0", "0.0", "−0.3"]
