// The words of a permit's three kinds of email: a reissue, a warning and an all-clear.
import sql { Row }
import time { Date }
import ./limits { Kilograms, Postings, Trip }

// `is_restricted` is only true of a reissue. Either structure may be left out.
pub data Notice is Row {
  permit_id: Int,
  hauler: Text,
  route: Text,
  travel_on: Date,
  weight_kg: Kilograms,
  limit_kg: Kilograms,
  reissue_number: Int?,
  is_restricted: Bool,
  weakest_structure: Text?,
  expected_limit_kg: Kilograms?,
  expected_structure: Text?,
}

// Names the structures that set its limits now, in place of those that did when it was made.
pub fn Notice.update_names(edit self, along: Postings) {
  trip = Trip { travel_on: @travel_on, weight_kg: @weight_kg }
  if @is_restricted {
    @weakest_structure = limits.structure_behind(trip, @limit_kg, along.declared)
  }

  if @expected_limit_kg is some(expected_kg) {
    @expected_structure = limits.structure_behind(trip, expected_kg, along.foreseen)
  }
}

pub data Letter { subject: Text, text: Text }

pub fn write(notice: Notice) -> Letter {
  if notice.reissue_number is some(number) { return reissue(notice, number) }
  if notice.expected_limit_kg is some(expected_kg) { return warning(notice, expected_kg) }
  all_clear(notice)
}

// For an email that was still waiting when its permit was moved, and that a later one replaces.
pub fn out_of_date(letter: Letter) -> Letter {
  Letter {
    subject: "{letter.subject} (out of date)",
    text: """
      This email was held up. Its limits are from before the permit was moved, so don't go by them.
      A later email has those for the new day.

      {letter.text}
      """,
  }
}

fn reissue(notice: Notice, number: Int) -> Letter {
  reason: Text = match notice.weakest_structure {
    some(name) =>
      "A spring thaw restriction covers this trip. The lowest posted limit is at {name}."
    none if notice.is_restricted => "A spring thaw restriction covers this trip."
    none => "No spring thaw restriction covers this trip any more."
  }

  outlook: Text = match notice.expected_limit_kg {
    some(expected_kg) => "\n{expected_line(notice, expected_kg)}"
    none => ""
  }

  Letter {
    subject: "Permit {notice.permit_id} for {notice.travel_on} is reissued at {kg(notice.limit_kg)}",
    text: """
      To {notice.hauler},

      {reason}

      Permit: {notice.permit_id}, reissue {number}
      Route: {notice.route}
      Travel date: {notice.travel_on}
      First issued for: {kg(notice.weight_kg)}
      Gross weight now allowed: {kg(notice.limit_kg)}{outlook}

      This replaces every earlier issue of the permit.
      """,
  }
}

fn warning(notice: Notice, expected_kg: Kilograms) -> Letter {
  Letter {
    subject: "Warning: permit {notice.permit_id} for {notice.travel_on} may drop to {kg(expected_kg)}",
    text: """
      To {notice.hauler},

      From the weather forecast, we expect a spring thaw restriction to lower this trip's limit.

      {particulars(notice)}
      {expected_line(notice, expected_kg)}

      Your permit still stands, at the weight that's now allowed. We'll email you if that changes.
      """,
  }
}

fn all_clear(notice: Notice) -> Letter {
  Letter {
    subject: "All clear: permit {notice.permit_id} for {notice.travel_on} stays at {kg(notice.limit_kg)}",
    text: """
      To {notice.hauler},

      We no longer expect this trip's limit to be lowered.

      {particulars(notice)}

      Your permit still stands, at the weight that's now allowed. We'll email you if that changes.
      """,
  }
}

fn particulars(notice: Notice) -> Text {
  """
    Permit: {notice.permit_id}
    Route: {notice.route}
    Travel date: {notice.travel_on}
    Gross weight now allowed: {kg(notice.limit_kg)}
    """
}

fn expected_line(notice: Notice, expected_kg: Kilograms) -> Text {
  place = notice.expected_structure.map(name => ", at {name}") else ""
  "Expected limit, not yet in force: {kg(expected_kg)}{place}"
}

fn kg(weight: Kilograms) -> Text { "{weight.with_commas()} kg" }
