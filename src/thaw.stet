// The rules of freezing and thawing: what a winter's readings add up to, and when that restricts a
// zone.
import json { Json }
import sql { Row }
import time { Date }

// In degrees Celsius. The range is a little wider than anything that has been measured.
pub type Temperature = Decimal(1) where -95 <= it <= 65

// The mean of two temperatures can fall halfway between two tenths, so exact sums need two places.
pub type DegreeDays = Decimal(2)

pub data Reading is Json, Row { day: Date, high: Temperature, low: Temperature }

// A day's reading, and the winter's sums up to and including it.
pub data DaySums is Json {
  day: Date,
  high: Temperature,
  low: Temperature,
  freezing_index: DegreeDays,
  thawing_index: DegreeDays,
}

// A winter runs from July to June, and is named by the year of its spring.
pub fn winter_of(day: Date) -> Int {
  claim (day.year, day.month, day.day) >= (result - 1, 7, 1)
  claim (day.year, day.month, day.day) <= (result, 6, 30)

  if day.month <= 6 { day.year } else { day.year + 1 }
}

// ## The indexes
// The spec functions count in hundredths of a degree-day.

spec fn mean_of(reading: Reading) -> Int { (reading.high.units + reading.low.units) * 10 / 2 }

spec fn freezing_of(readings: [Reading]) -> Int {
  readings.sum(reading => max(-mean_of(reading), 0))
}

// Thawing counts from 1 January, once there's some freezing for it to undo.
spec fn thawing_of(readings: [Reading]) -> Int {
  last = readings.last() else return 0
  earlier = readings[..readings.size - 1]
  counts = last.day.month <= 6 and freezing_of(earlier) > 0
  thawing_of(earlier) + if counts { max(mean_of(last), 0) } else { 0 }
}

// Returns the running sums of one winter's readings. A day that has no reading adds nothing.
pub fn running_sums(readings: [Reading]) -> List<DaySums> {
  require every i in 1..readings.size { readings[i - 1].day < readings[i].day }
  claim result.size == readings.size
  claim every i in 0..readings.size {
    result[i].day == readings[i].day
      and result[i].freezing_index.units == freezing_of(readings[..i + 1])
      and result[i].thawing_index.units == thawing_of(readings[..i + 1])
  }

  var days = List<DaySums>(), freezing_index: DegreeDays = 0, thawing_index: DegreeDays = 0
  for at, reading in readings {
    invariant freezing_index.units == freezing_of(readings[..at])
    invariant thawing_index.units == thawing_of(readings[..at])

    Reading { day, high, low } = reading
    mean = DegreeDays.units((high.units + low.units) * 5)
    if mean < 0 {
      freezing_index -= mean
    } else if day.month <= 6 and freezing_index > 0 {
      thawing_index += mean
    }

    days.push(DaySums { day, high, low, freezing_index, thawing_index })
  }

  days
}

// ## Restrictions

pub type Fraction = Decimal(3) where 0 < it <= 1
pub type RecoveryDays = Int where 1 <= it <= 365

pub data Rule is Row { thaw_fraction: Fraction, recovery_days: RecoveryDays }

// It's in force on `starts_on`, and no longer on `lifts_on`.
pub data Restriction is Json, Row { starts_on: Date, lifts_on: Date }

spec fn Restriction.length(self) -> Int { time.days_between(@starts_on, @lifts_on) }

pub fn Restriction.covers(self, day: Date) -> Bool {
  // A restriction of n days covers n days, beginning with its first.
  claim result == (0 <= time.days_between(@starts_on, day) < @length())

  @starts_on <= day < @lifts_on
}

// Returns the winters whose restrictions a query has to load, to find all that cover this day.
pub fn winters_reaching(day: Date) -> List<Int> {
  // However often it's extended, a restriction lifts within 365 days of some day of its winter.
  claim every restriction: Restriction {
    every thawed_on: Date {
      if winter_of(thawed_on) == winter_of(restriction.starts_on)
          and time.days_between(thawed_on, restriction.lifts_on) <= 365
          and restriction.covers(day) {
        result.has(winter_of(restriction.starts_on))
      }
    }
  }

  [winter_of(day) - 1, winter_of(day)]
}

// Returns the period that a zone is restricted for on this day, or none if it isn't. A long
// restriction can overlap the next winter's, and the period is then the two together.
pub fn in_force(declared: [Restriction], day: Date) -> Restriction? {
  claim (result is not none) == any each in declared { each.covers(day) }

  // The period has all the days of the restrictions that cover this one, and no others.
  claim if result is some(period) {
    every other: Date {
      period.covers(other) == any each in declared { each.covers(day) and each.covers(other) }
    }
  }

  covering = declared.filter(each => each.covers(day))
  first = try covering.min_by(each => each.starts_on)
  last = try covering.max_by(each => each.lifts_on)
  Restriction { starts_on: first.starts_on, lifts_on: last.lifts_on }
}

// Returns the days that are restricted or freed when a zone's restrictions change.
pub fn changed_days(before: [Restriction], after: [Restriction]) -> List<Date> {
  claim every day: Date {
    result.has(day)
      == ((any each in before { each.covers(day) }) != (any each in after { each.covers(day) }))
  }

  (was, now) = (restricted_days(before), restricted_days(after))
  changed = was.difference(now).union(now.difference(was))
  prove every day: Date { changed.has(day) == (was.has(day) != now.has(day)) }
  prove every day: Date { changed.keys().has(day) == changed.has(day) }
  changed.keys()
}

pub fn restricted_days(declared: [Restriction]) -> Set<Date> {
  claim every day: Date {
    result.has(day) == any each in declared { each.covers(day) }
  }

  Set.of(
    declared.flat_map(each => each.starts_on.through(each.lifts_on).filter(day => each.covers(day)))
  )
}

// Says whether the thawing index is at the fraction or over it, after the first `count` readings.
spec fn is_thawed(readings: [Reading], count: Int, rule: Rule) -> Bool {
  0 <= count <= readings.size
    and freezing_of(readings[..count]) > 0
    and thawing_of(readings[..count]) * 1000
      >= rule.thaw_fraction.units * freezing_of(readings[..count])
}

spec fn thaws_at(readings: [Reading], at: Int, rule: Rule) -> Bool {
  is_thawed(readings, at + 1, rule) and not is_thawed(readings, at, rule)
}

// Says whether the day is in the recovery period of a thaw among the first `count` readings.
spec fn is_recovering(readings: [Reading], count: Int, rule: Rule, day: Date) -> Bool {
  any at in 0..min(count, readings.size) {
    thaws_at(readings, at, rule)
      and 0 <= time.days_between(readings[at].day, day) < rule.recovery_days
  }
}

// Returns the restrictions that one winter's readings call for, in order. If the ground freezes
// again, the next thaw extends the restriction that covers its day, or else starts another.
pub fn restrictions(readings: [Reading], rule: Rule) -> List<Restriction> {
  require every i in 1..readings.size { readings[i - 1].day < readings[i].day }

  // Every thaw gets a full recovery period of restricted days, and no other day is restricted.
  claim every day: Date {
    (any found in result { found.covers(day) }) == is_recovering(readings, readings.size, rule, day)
  }

  // Each starts on the day of a thaw, and lifts the recovery period after one.
  claim every found in result {
    any at in 0..readings.size {
      readings[at].day == found.starts_on and thaws_at(readings, at, rule)
    }
  }

  claim every found in result {
    any at in 0..readings.size {
      thaws_at(readings, at, rule)
        and time.days_between(readings[at].day, found.lifts_on) == rule.recovery_days
    }
  }

  // A thaw starts a restriction of its own exactly when no earlier thaw's period covers its day.
  claim every at in 0..readings.size {
    if thaws_at(readings, at, rule) {
      (any found in result { found.starts_on == readings[at].day })
        == not is_recovering(readings, at, rule, readings[at].day)
    }
  }

  // None starts while another is in force, and the first starts on the first day that it can.
  claim every i in 1..result.size { result[i - 1].lifts_on <= result[i].starts_on }
  claim every at in 0..readings.size {
    if is_thawed(readings, at + 1, rule) {
      result.size > 0 and result[0].starts_on <= readings[at].day
    }
  }

  var declared = List<Restriction>(), was_thawed = false
  for done, sums in running_sums(readings) {
    invariant was_thawed == is_thawed(readings, done, rule)

    // Everything so far began before this reading, so only the latest restriction can cover it.
    invariant every at in 0..done { readings[at].day <= readings[done - 1].day }
    invariant every found in declared { done > 0 and found.starts_on <= readings[done - 1].day }
    invariant every i in 1..declared.size { declared[i - 1].lifts_on <= declared[i].starts_on }
    invariant every i in 0..declared.size - 1 {
      declared[i].lifts_on <= declared[declared.size - 1].starts_on
    }

    // The restrictions are right for the thaws so far.
    invariant every day: Date {
      (any found in declared { found.covers(day) }) == is_recovering(readings, done, rule, day)
    }

    invariant every at in 0..done {
      if thaws_at(readings, at, rule) {
        (any found in declared { found.starts_on == readings[at].day })
          == not is_recovering(readings, at, rule, readings[at].day)
      }
    }

    has_thawed = sums.freezing_index > 0
      and sums.thawing_index.units * 1000 >= rule.thaw_fraction.units * sums.freezing_index.units
    if has_thawed and not was_thawed {
      lifts_on = sums.day.plus_days(rule.recovery_days) else panic("no day is over a week ahead")
      if edit declared.last() is some(latest) and latest.covers(sums.day) {
        latest.lifts_on = lifts_on
      } else {
        declared.push(Restriction { starts_on: sums.day, lifts_on })
      }
    }

    was_thawed = has_thawed
  }

  declared
}
