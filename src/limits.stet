// The rules of weight limits: when a permit is reissued, at what limit, and what it can expect.
import sql { Row }
import time { Date }
import ./thaw { Restriction }

// A vehicle's gross weight, or a limit on it. The range is wider than any load that goes by road.
pub type Kilograms = Int where 1 <= it <= 100_000_000

// A structure's posted limit, and one of the periods in which it applies.
pub data Posting is Row { structure: Text, limit_kg: Kilograms, period: Restriction }

// The postings along a route: those of its zones' declared restrictions, and those of their
// expected runs.
pub data Postings { declared: List<Posting>, foreseen: List<Posting> }

// What a permit was issued for.
pub data Trip is Row { travel_on: Date, weight_kg: Kilograms }

// What a permit allows now. It begins unrestricted, at the trip's weight.
pub data Terms is Row { is_restricted: Bool, limit_kg: Kilograms }

// `weakest_structure` is the one that the hauler is told about, if the trip is restricted.
pub data Reissue { terms: Terms, weakest_structure: Text? }

spec fn applies(posting: Posting, trip: Trip) -> Bool {
  posting.period.starts_on <= trip.travel_on and trip.travel_on < posting.period.lifts_on
}

// Returns the posting with the lowest limit of those that apply on the travel day. Of a tie it's
// the first, and `postings.along` lists them by name.
fn weakest_on(trip: Trip, postings: [Posting]) -> Posting? {
  claim (result is not none) == any posting in postings { applies(posting, trip) }
  claim if result is some(weakest) {
    postings.has(weakest) and applies(weakest, trip) and every other in postings {
      if applies(other, trip) { weakest.limit_kg <= other.limit_kg }
    }
  }

  covering = postings.filter(posting => posting.period.covers(trip.travel_on))
  covering.min_by(posting => posting.limit_kg)
}

// Returns how to reissue a permit, or none if its current terms are still right. `postings` are
// those of the structures along its route.
pub fn reissue(trip: Trip, current: Terms, postings: [Posting]) -> Reissue? {
  spec terms = result?.terms else current

  // It ends up restricted exactly when the trip falls inside a restriction on its route.
  claim terms.is_restricted == any posting in postings { applies(posting, trip) }

  // No restricted structure is overloaded, and a hauler never gains weight by a reissue.
  claim every posting in postings {
    if applies(posting, trip) { terms.limit_kg <= posting.limit_kg }
  }

  claim terms.limit_kg <= trip.weight_kg

  // A hauler loses no more weight than some structure calls for.
  claim terms.limit_kg == trip.weight_kg or any posting in postings {
    applies(posting, trip) and terms.limit_kg == posting.limit_kg
  }

  // A permit is never reissued on the terms that it has already.
  claim if result is some(new) { new.terms != current }

  // A reissue names a structure exactly when it's restricted. That structure is restricted on the
  // day, and no other that is has a lower limit.
  claim if result is some(new) { (new.weakest_structure is not none) == terms.is_restricted }
  claim if result is some(new) and new.weakest_structure is some(name) {
    any named in postings {
      named.structure == name and applies(named, trip) and every other in postings {
        if applies(other, trip) { named.limit_kg <= other.limit_kg }
      }
    }
  }

  weakest = weakest_on(trip, postings)
  due = match weakest {
    some(posting) => Terms { is_restricted: true, limit_kg: min(trip.weight_kg, posting.limit_kg) }
    none => Terms { is_restricted: false, limit_kg: trip.weight_kg }
  }

  if due == current { return none }
  Reissue { terms: due, weakest_structure: weakest?.structure }
}

// What a permit would allow if the forecast came true, and the structure that would set that.
pub data Expected { limit_kg: Kilograms, structure: Text }

// Returns none if the trip has passed, or wouldn't lose any weight. `foreseen` has the structures
// along its route, each with its zone's expected runs.
pub fn expected_limit(trip: Trip, terms: Terms, foreseen: [Posting], today: Date) -> Expected? {
  claim (result is not none)
    == (today <= trip.travel_on
      and any posting in foreseen { applies(posting, trip) and posting.limit_kg < terms.limit_kg })

  // It's the limit of the structure that it names, and none that's expected that day has a lower.
  claim if result is some(expected) {
    any posting in foreseen {
      applies(posting, trip)
        and posting.structure == expected.structure
        and posting.limit_kg == expected.limit_kg
    }
  }

  claim if result is some(expected) {
    every posting in foreseen {
      if applies(posting, trip) { expected.limit_kg <= posting.limit_kg }
    }
  }

  if trip.travel_on < today { return none }
  weakest = try weakest_on(trip, foreseen)
  if weakest.limit_kg >= terms.limit_kg { return none }
  Expected { limit_kg: weakest.limit_kg, structure: weakest.structure }
}

// Returns the structure that an email may name as setting `limit_kg`, out of those that are
// restricted or those that are expected to be. There may be none while a review is waiting.
pub fn structure_behind(trip: Trip, limit_kg: Kilograms, postings: [Posting]) -> Text? {
  // It applies that day, none that does has a lower limit, and it gives the email's figure.
  claim if result is some(name) {
    any named in postings {
      named.structure == name
        and applies(named, trip)
        and min(trip.weight_kg, named.limit_kg) == limit_kg
        and every other in postings {
          if applies(other, trip) { named.limit_kg <= other.limit_kg }
        }
    }
  }

  // A restricted permit whose terms are right always has one.
  claim if reissue(trip, Terms { is_restricted: true, limit_kg }, postings) is none {
    result is not none
  }

  weakest = try weakest_on(trip, postings)
  if min(trip.weight_kg, weakest.limit_kg) != limit_kg { return none }
  weakest.structure
}

// What an email tells a hauler of their permit.
pub data Standing is Row { terms: Terms, expected_limit_kg: Kilograms? }

// Says whether a review calls for an email. A trip that has passed only gets one for a reissue.
pub fn is_news(trip: Trip, before: Standing, after: Standing, today: Date) -> Bool {
  // Until the travel day is over, no change goes untold, and no email repeats the last.
  claim if today <= trip.travel_on { result == (before != after) }
  claim if trip.travel_on < today { result == (before.terms != after.terms) }

  before.terms != after.terms
    or (today <= trip.travel_on and before.expected_limit_kg != after.expected_limit_kg)
}

// Nobody is taken by surprise, or warned for nothing. If a permit's terms are right and its
// expected days are then declared, it allows just what it was expecting, or what it did if it
// expected nothing.
pub proof fn warning_comes_true(
  trip: Trip,
  terms: Terms,
  declared: [Posting],
  foreseen: [Posting],
  both: [Posting],
  today: Date,
) {
  require today <= trip.travel_on and reissue(trip, terms, declared) is none
  require every each in both { declared.has(each) or foreseen.has(each) }
  require every each in declared { both.has(each) }
  require every each in foreseen { both.has(each) }
  claim (reissue(trip, terms, both)?.terms else terms).limit_kg
    == (expected_limit(trip, terms, foreseen, today)?.limit_kg else terms.limit_kg)
}
