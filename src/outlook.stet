// The rules of expected days: what a zone's forecast would restrict, beyond what's declared.
import time { Date }
import ./thaw { Reading, Restriction, Rule }

// Returns one winter's restrictions as they would be if its forecast days were readings. No day may
// be in both lists.
pub fn would_restrict(readings: [Reading], forecast: [Reading], rule: Rule) -> List<Restriction> {
  var days = copy readings
  days.extend(forecast)
  thaw.restrictions(days.sorted_by(each => each.day), rule)
}

// Returns each unbroken run of the days that are foreseen and not declared, in date order.
pub fn expected_runs(foreseen: [Restriction], declared: [Restriction]) -> List<Restriction> {
  claim every day: Date {
    (any run in result { run.covers(day) })
      == ((any each in foreseen { each.covers(day) })
        and not any each in declared { each.covers(day) })
  }

  // None is empty, and there's a gap between each and the next.
  claim every run in result { run.starts_on < run.lifts_on }
  claim every i in 1..result.size { result[i - 1].lifts_on < result[i].starts_on }

  expected = thaw.restricted_days(foreseen).difference(thaw.restricted_days(declared))
  days = expected.keys().sorted()
  prove every day: Date { expected.keys().has(day) == expected.has(day) }
  prove every day: Date { days.has(day) == expected.has(day) }
  runs_of(days)
}

fn runs_of(days: [Date]) -> List<Restriction> {
  require every i in 1..days.size { days[i - 1] < days[i] }
  claim every day: Date {
    (any run in result { run.covers(day) }) == days.has(day)
  }

  claim every run in result { run.starts_on < run.lifts_on }
  claim every i in 1..result.size { result[i - 1].lifts_on < result[i].starts_on }

  var runs = List<Restriction>()
  for at, day in days {
    invariant if at > 0 {
      time.days_between(days[at - 1], runs[runs.size - 1].lifts_on) == 1
    }

    invariant every run in runs { run.starts_on < run.lifts_on }
    invariant every other: Date {
      (any run in runs { run.covers(other) }) == days[..at].has(other)
    }

    next = day.plus_days(1) else panic("a restriction lifts after each of its days")
    if edit runs.last() is some(latest) and latest.lifts_on == day {
      latest.lifts_on = next
    } else {
      runs.push(Restriction { starts_on: day, lifts_on: next })
    }
  }

  runs
}
