// How numbers are put to the reader.
import ./storm { seconds }
import ./world { meter, meters }

pub fn distance(centimeters: Int) -> Text {
  rounded = (centimeters + meter / 2) / meter
  if rounded < 1_000 { "{rounded} m" } else { "{(meters(centimeters) / 1_000.0).to_fixed(2)} km" }
}

pub fn time(samples: Int) -> Text { "{seconds(samples).to_fixed(1)} s" }

// Where the listener is, from how far they are to the right of the bolt's foot.
pub fn bearing(offset: Int) -> Text {
  "{distance(offset.abs())} {if offset < 0 { "left" } else { "right" }} of the strike"
}

expect distance(34_349) == "343 m"
expect distance(99_960) == "1.00 km"
expect distance(123_600) == "1.24 km"
expect time(40_000) == "2.5 s"
expect bearing(-50_000) == "500 m left of the strike"
