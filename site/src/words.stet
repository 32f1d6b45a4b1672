// The rules' numbers, as the page writes them.
import ./rules/change { Gap, Measure }
import ./rules/timing { in_tenths }

pub table measure_name(measure: Measure) -> Str {
  :distance => "Distance"
  :speed    => "Speed"
  :stride   => "Stride"
}

pub fn amount(gap: Gap, measure: Measure) -> Text {
  match measure {
    :distance => "{tenths(gap.distance)} m"
    :speed => "{tenths(gap.speed)} km/h"
    :stride => "{gap.stride}%"
  }
}

fn tenths(count: Int) -> Text { "{count / 10}.{count % 10}" }

// Minutes, seconds and tenths. It's rounded up, so that a late ride never shows the due time.
pub fn clock(ticks: Int) -> Text {
  count = in_tenths(ticks)
  "{count / 600}:{(count % 600 / 10).zero_pad(2)}.{count % 10}"
}

pub fn seconds(ticks: Int) -> Text { "{tenths(in_tenths(ticks))} s" }

pub fn pace(millimeters_per_second: Int) -> Text {
  "{(millimeters_per_second * 36 + 5_000) / 10_000} km/h"
}

pub fn distance(millimeters: Int) -> Text { "{millimeters.ceil_div(10_000) * 10} m" }

pub fn stride(millimeters: Int) -> Text { "{tenths(millimeters / 100)} m stride" }

expect clock(0) == "0:00.0" and clock(2_999) == "1:00.0" and clock(8_001) == "2:40.1"
expect seconds(0) == "0.0 s" and seconds(1) == "0.1 s" and seconds(1_040) == "20.8 s"
expect pace(10_000) == "36 km/h" and pace(16_000) == "58 km/h"
expect distance(130_000) == "130 m" and distance(1) == "10 m"
