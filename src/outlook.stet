// The rules of expected days: what a zone's forecast would restrict, beyond what's declared.
import time { Date }
import ./thaw { Reading, Restriction, Rule }

// Returns one winter's restrictions as they would be if its forecast days were readings. No day may
// be in both lists.
pub fn would_restrict(readings: [Reading], forecast: [Reading], rule: Rule) -> List<Restriction> {
  var days = copy readings
  days.extend(forecast)
  thaw.restrictions(days.sorted_by(each => each.day), rule)
}

// Returns each unbroken run of the days that are foreseen and not declared, in date order.
pub fn expected_runs(foreseen: [Restriction], declared: [Restriction]) -> List<Restriction> {
  claim every day: Date {
    (any run in result { run.covers(day) })
      == ((any each in foreseen { each.covers(day) })
        and not any each in declared { each.covers(day) })
  }

  // None is empty, and there's a gap between each and the next.
  claim every run in result { run.starts_on < run.lifts_on }
  claim every i in 1..result.size { result[i - 1].lifts_on < result[i].starts_on }

  expected = thaw.restricted_days(foreseen).difference(thaw.restricted_days(declared))
  runs_of(expected.keys().sorted())
}

fn runs_of(days: [Date]) -> List<Restriction> {
  var runs = List<Restriction>()
  for day in days {
    next = day.plus_days(1) else panic("a restriction lifts after each of its days")
    if edit runs.last() is some(latest) and latest.lifts_on == day {
      latest.lifts_on = next
    } else {
      runs.push(Restriction { starts_on: day, lifts_on: next })
    }
  }

  runs
}
