// The figures that describe a thunder, for the timeline and the list beside it.
import ./storm { Storm, sample_rate, tenth_length }

// How many segments arrive in each tenth of a second after the flash.
pub fn segments_by_tenth(storm: Storm) -> List<Int> {
  claim every tenth in 0..result.size {
    result[tenth] == storm.arrivals.count(arrival => arrival.delay / 1_600 == tenth)
  }

  claim result.sum() == storm.bolt.segments.size

  var counts = List.filled(storm.last().delay / tenth_length + 1, 0)
  for arrival in storm.arrivals { counts[arrival.delay / tenth_length] += 1 }

  counts
}

// The most of the bolt's strength that arrives within any half second, in percent.
pub fn percent_together(storm: Storm) -> Int {
  arrivals = storm.arrivals
  var earliest = 0, within = 0, most = 0
  for arrival in arrivals {
    within += arrival.segment.strength
    while arrivals[earliest].delay <= arrival.delay - sample_rate / 2 {
      within -= arrivals[earliest].segment.strength
      earliest += 1
    }

    most = max(most, within)
  }

  100 * most / arrivals.sum(arrival => Int(arrival.segment.strength))
}

pub table character(is_close: Bool, percent: Int) -> Str {
  true | _        => "A close strike"
  _    | 50..=100 => "A crack"
  _    | 20..=49  => "Claps and rolls"
  _    | _        => "A rumble"
}
