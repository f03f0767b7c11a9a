// The words of a permit's three kinds of email: a reissue, a warning and an all-clear.
import sql { Row }
import ./limits { Kilograms, Postings, Trip }

// What every kind of email gives. `limit_kg` is what the permit allowed when its notice was made.
pub data Particulars is Row {
  permit_id: Int,
  hauler: Text,
  route: Text,
  trip: Trip,
  limit_kg: Kilograms,
}

pub type Kind =
  | reissue(number: Int, reason: Reason, expected: Expectation?)
  | warning(Expectation)
  | all_clear

// Why a permit was reissued. Here and in an Expectation, an email may name no structure.
pub type Reason = restricted(weakest_structure: Text?) | freed

pub data Expectation { limit_kg: Kilograms, structure: Text? }

pub data Notice { particulars: Particulars, kind: Kind }

// Names the structures that set its limits now, in place of those that did when it was made.
pub fn Notice.update_names(edit self, along: Postings) {
  Particulars { trip, limit_kg, .. } = @particulars
  match edit @kind {
    :reissue(_, reason, expected) => {
      if reason is :restricted(_) {
        reason = :restricted(limits.structure_behind(trip, limit_kg, along.declared))
      }

      if edit expected is some(expectation) { expectation.update_name(trip, along) }
    }
    :warning(expectation) => expectation.update_name(trip, along)
    :all_clear => {}
  }
}

fn Expectation.update_name(edit self, trip: Trip, along: Postings) {
  @structure = limits.structure_behind(trip, @limit_kg, along.foreseen)
}

pub data Letter { subject: Text, text: Text }

pub fn write(notice: Notice) -> Letter {
  match notice.kind {
    :reissue(number, reason, expected) => reissue(notice.particulars, number, reason, expected)
    :warning(expected) => warning(notice.particulars, expected)
    :all_clear => all_clear(notice.particulars)
  }
}

// For an email that was still waiting when its permit was moved, and that a later one replaces.
pub fn out_of_date(letter: Letter) -> Letter {
  Letter {
    subject: "{letter.subject} (out of date)",
    text: """
      This email was held up. Its limits are from before the permit was moved, so don't go by them.
      A later email has those for the new day.

      {letter.text}
      """,
  }
}

fn reissue(permit: Particulars, number: Int, reason: Reason, expected: Expectation?) -> Letter {
  why: Text = match reason {
    :restricted(some(name)) =>
      "A spring thaw restriction covers this trip. The lowest posted limit is at {name}."
    :restricted(none) => "A spring thaw restriction covers this trip."
    :freed => "No spring thaw restriction covers this trip any more."
  }

  outlook: Text = match expected {
    some(expectation) => "\n{expected_line(expectation)}"
    none => ""
  }

  Letter {
    subject: "Permit {permit.permit_id} for {permit.trip.travel_on} is reissued at {kg(permit.limit_kg)}",
    text: """
      To {permit.hauler},

      {why}

      Permit: {permit.permit_id}, reissue {number}
      Route: {permit.route}
      Travel date: {permit.trip.travel_on}
      First issued for: {kg(permit.trip.weight_kg)}
      Gross weight now allowed: {kg(permit.limit_kg)}{outlook}

      This replaces every earlier issue of the permit.
      """,
  }
}

fn warning(permit: Particulars, expected: Expectation) -> Letter {
  Letter {
    subject: "Warning: permit {permit.permit_id} for {permit.trip.travel_on} may drop to {kg(expected.limit_kg)}",
    text: """
      To {permit.hauler},

      From the weather forecast, we expect a spring thaw restriction to lower this trip's limit.

      {particulars(permit)}
      {expected_line(expected)}

      Your permit still stands, at the weight that's now allowed. We'll email you if that changes.
      """,
  }
}

fn all_clear(permit: Particulars) -> Letter {
  Letter {
    subject: "All clear: permit {permit.permit_id} for {permit.trip.travel_on} stays at {kg(permit.limit_kg)}",
    text: """
      To {permit.hauler},

      We no longer expect this trip's limit to be lowered.

      {particulars(permit)}

      Your permit still stands, at the weight that's now allowed. We'll email you if that changes.
      """,
  }
}

fn particulars(permit: Particulars) -> Text {
  """
    Permit: {permit.permit_id}
    Route: {permit.route}
    Travel date: {permit.trip.travel_on}
    Gross weight now allowed: {kg(permit.limit_kg)}
    """
}

fn expected_line(expected: Expectation) -> Text {
  place = expected.structure.map(name => ", at {name}") else ""
  "Expected limit, not yet in force: {kg(expected.limit_kg)}{place}"
}

fn kg(weight: Kilograms) -> Text { "{weight.with_commas()} kg" }
