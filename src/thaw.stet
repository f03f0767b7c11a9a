// The rules of freezing and thawing: what a winter's readings add up to, and when that restricts a
// zone.
import json { Json }
import sql { Row }
import time { Date }

// In degrees Celsius. The range is a little wider than anything that has been measured.
pub type Temperature = Decimal(1) where -95 <= it <= 65

// The mean of two temperatures can fall halfway between two tenths, so exact sums need two places.
pub type DegreeDays = Decimal(2)

pub data Reading is Row { day: Date, high: Temperature, low: Temperature }

// A day's reading, and the winter's sums up to and including it.
pub data Tally is Json {
  day: Date,
  high: Temperature,
  low: Temperature,
  freezing_index: DegreeDays,
  thawing_index: DegreeDays,
}

// A winter runs from July to June, and is named by the year of its spring.
pub fn winter_of(day: Date) -> Int {
  if day.month <= 6 { day.year } else { day.year + 1 }
}

// ## The indexes
// The spec functions count in hundredths of a degree-day.

spec fn mean_of(reading: Reading) -> Int { (reading.high.units + reading.low.units) * 10 / 2 }

spec fn freezing_of(readings: [Reading]) -> Int {
  readings.sum(reading => max(-mean_of(reading), 0))
}

// Thawing counts from 1 January, once there's some freezing for it to undo.
spec fn thawing_of(readings: [Reading]) -> Int {
  last = readings.last() else return 0
  earlier = readings[..readings.size - 1]
  counts = last.day.month <= 6 and freezing_of(earlier) > 0
  thawing_of(earlier) + if counts { max(mean_of(last), 0) } else { 0 }
}

// Returns the running sums of one winter's readings. A day that has no reading adds nothing.
pub fn tally(readings: [Reading]) -> List<Tally> {
  require every i in 1..readings.size { readings[i - 1].day < readings[i].day }
  claim result.size == readings.size
  claim every i in 0..readings.size {
    result[i].day == readings[i].day
      and result[i].freezing_index.units == freezing_of(readings[..i + 1])
      and result[i].thawing_index.units == thawing_of(readings[..i + 1])
  }

  var tallies = List<Tally>(), freezing_index: DegreeDays = 0, thawing_index: DegreeDays = 0
  for at, reading in readings {
    invariant freezing_index.units == freezing_of(readings[..at])
    invariant thawing_index.units == thawing_of(readings[..at])

    Reading { day, high, low } = reading
    mean = DegreeDays.units((high.units + low.units) * 5)
    if mean < 0 {
      freezing_index -= mean
    } else if day.month <= 6 and freezing_index > 0 {
      thawing_index += mean
    }

    tallies.push(Tally { day, high, low, freezing_index, thawing_index })
  }

  tallies
}
