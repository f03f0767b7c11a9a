// Writes a notice's email, makes one try at sending it, and saves the relay's answer.
part of notices

// A notice keeps its place through an outage of any length, and until the relay takes or refuses
// it. Only an older build gave any up.
pub fn send_queued(relay: mail.Relay, sender: smtp.Mailbox) {
  Notices {}.run(
    :one_peer,
    (_: Text, job: jobs.Job<NoticeKey>) => send(relay, sender, job.value),
    end_job,
    jobs.Options { give_up: :not_ever, lines_skip_given_up: true },
  )
}

// The columns of a notice, and of its reissue, that say which kind of email it is.
data SavedKind is Row {
  reissue_number: Int?,
  weakest_structure: Text?,
  expected_limit_kg: Kilograms?,
  expected_structure: Text?,
}

fn SavedKind.kind(self) -> letters.Kind {
  expected = @expected_limit_kg.map(limit_kg => letters.Expectation {
    limit_kg,
    structure: @expected_structure,
  })

  if @reissue_number is some(number) {
    // A reissue's record names a structure exactly when it's restricted.
    reason: letters.Reason = if @weakest_structure is none {
      :freed
    } else {
      :restricted(@weakest_structure)
    }

    return :reissue(number, reason, expected)
  }

  if expected is some(expectation) { :warning(expectation) } else { :all_clear }
}

data Unsent is Row {
  email: Text,
  pending_id: Text,
  route_id: Int,
  is_replaced: Bool,
  is_before_move: Bool,
  particulars: letters.Particulars,
  saved: SavedKind,
}

data Outgoing { email: Text, pending_id: Text, letter: letters.Letter }

// Returns none if the notice has been sent, or is gone.
fn load(edit tx: Tx, key: NoticeKey) -> Outgoing? {
  unsent = try tx.one<Unsent>("""
    select account.name as hauler, account.email, route.name as route, route_id, travel_on, weight_kg,
      notice.permit_id, pending_id, notice.limit_kg, reissue_number, weakest_structure,
      notice.expected_limit_kg, expected_structure, notice.number < notice_count as is_replaced,
      notice.number <= notices_before_move as is_before_move
    from {access.notices_for_job()}
      join {access.permits_for_job()} on permit.id = notice.permit_id
      join {access.accounts_for_job()} on account.id = permit.hauler_id
      join route on route.id = permit.route_id
      left join {access.reissues_for_job()}
        on reissue.permit_id = permit.id and reissue.number = reissue_number
    where notice.permit_id = {key.permit_id} and notice.number = {key.number}
      and {is_unsent} and account.email is not null
    """)
  var notice = Notice { particulars: unsent.particulars, kind: unsent.saved.kind() }

  // The route, the travel day or the restrictions may have changed with no new email.
  if not unsent.is_replaced {
    notice.update_names(postings.along(edit tx, unsent.route_id, unsent.particulars.trip.travel_on))
  }

  // Every email gives the permit's present day. The latest has that day's limits, but one from
  // before a move may not.
  var letter = letters.write(notice)
  if unsent.is_before_move and unsent.is_replaced { letter = letters.out_of_date(letter) }
  Outgoing { email: unsent.email, pending_id: unsent.pending_id, letter }
}

// There's nothing to send if, say, the permit has been canceled.
type Answer =
  | taken(pending_id: Text)
  | refused(why: error.Error, is_for_good: Bool)
  | nothing_to_send

// It fails if the relay defers the email, or gives no answer.
fn send(relay: mail.Relay, sender: smtp.Mailbox, key: NoticeKey) -> Answer {
  // It only says that an email was sent if the relay took it, and never hides one that failed.
  claim if succeeds { (result is :taken(_)) == (hand_over returned some(:done(_))) }
  claim if succeeds and result is :nothing_to_send {
    hand_over never called or hand_over returned none
  }

  outgoing = db.snapshot(tx => load(edit tx, key)) else return :nothing_to_send
  address = smtp.Address.parse(outgoing.email) else panic("an address is checked when it's entered")
  email = smtp.Mail {
    sender,
    to: [smtp.Mailbox { name: "", address }],
    subject: outgoing.letter.subject,
    text: outgoing.letter.text,
    message_id: message_id(outgoing.pending_id, sender),
  }

  match hand_over(relay, email, key, outgoing.pending_id) else return :nothing_to_send {
    :done(_) => :taken(outgoing.pending_id)
    :give_up(why, _) => :refused(why, is_for_good: true)

    // Only the library's words tell a refusal that might pass, such as a 554, from a deferral.
    :retry(why) if "{why}".starts_with("the mail was refused") => :refused(why, is_for_good: false)
    :retry(why) | :busy(why) | :outcome_unknown(why) => fail why
  }
}

// It's the same at every try, so that a mailbox can hide a second copy.
fn message_id(pending_id: Str, sender: smtp.Mailbox) -> Text {
  domain = sender.address.as_str().cut('@').1 else panic("an address has a domain")
  "{pending_id}@{domain}"
}

fn end_job(_: Text, edit tx: Tx, key: NoticeKey, answer: Answer) {
  if answer is :refused(why, _) {
    tx.log_after_commit("email about permit {key.permit_id}: {why}")
  }

  save_answer(edit tx, key, answer)
}

fn save_answer(edit tx: Tx, key: NoticeKey, answer: Answer) {
  match answer {
    :taken(id) => tx.execute("""
      update {access.notices_for_job()}
      set emailed_at = coalesce(emailed_at, now()), pending_id = nullif(pending_id, {id}::text::uuid)
      where permit_id = {key.permit_id} and number = {key.number}
      """)
    :refused(_, is_for_good) => save_refusal(edit tx, key, is_for_good)
    :nothing_to_send => {}
  }
}
