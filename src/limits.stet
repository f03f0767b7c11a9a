// The rules of weight limits: when a permit is reissued, and at what limit.
import sql { Row }
import time { Date }
import ./thaw { Restriction }

// A vehicle's gross weight, or a limit on it. The range is wider than any load that goes by road.
pub type Kilograms = Int where 1 <= it <= 100_000_000

// A structure's posted limit, and one of the periods in which it applies.
pub data Posting is Row { structure: Text, limit_kg: Kilograms, period: Restriction }

// What a permit was issued for.
pub data Trip is Row { travel_on: Date, weight_kg: Kilograms }

// What a permit allows now. It begins unrestricted, at the trip's weight.
pub data Terms is Row { is_restricted: Bool, limit_kg: Kilograms }

spec fn applies(posting: Posting, trip: Trip) -> Bool {
  posting.period.starts_on <= trip.travel_on and trip.travel_on < posting.period.lifts_on
}

// Returns the terms to reissue a permit on, or none if its current ones are still right. `postings`
// are those of the structures along its route.
pub fn reissue(trip: Trip, current: Terms, postings: [Posting]) -> Terms? {
  spec terms = result else current

  // It ends up restricted exactly when the trip falls inside a restriction on its route.
  claim terms.is_restricted == any posting in postings { applies(posting, trip) }

  // No restricted structure is overloaded, and a hauler never gains weight by a reissue.
  claim every posting in postings {
    if applies(posting, trip) { terms.limit_kg <= posting.limit_kg }
  }

  claim terms.limit_kg <= trip.weight_kg

  // A hauler loses no more weight than some structure calls for.
  claim terms.limit_kg == trip.weight_kg or any posting in postings {
    applies(posting, trip) and terms.limit_kg == posting.limit_kg
  }

  // A permit is never reissued on the terms that it has already.
  claim result != some(current)

  var due = Terms { is_restricted: false, limit_kg: trip.weight_kg }
  for posting in postings {
    if posting.period.covers(trip.travel_on) {
      due = Terms { is_restricted: true, limit_kg: min(due.limit_kg, posting.limit_kg) }
    }
  }

  if due == current { none } else { due }
}
