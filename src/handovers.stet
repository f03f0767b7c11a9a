// Keeps an older email from being left as a permit's last. Its line only keeps the order while the
// server has its lease, and an email is out of the server's hands once its final dot has gone. So
// each such handover is saved first. If the email may then have been taken after the permit's
// latest, that's sent again.
part of notices

// A relay has ten minutes to take an email (RFC 5321), and the latest has to follow within 15.
const time_to_take = 12m

// Makes one try at an email. It returns none if that was called off at the last moment.
fn hand_over(
  relay: mail.Relay,
  take email: smtp.Mail,
  key: NoticeKey,
  pending_id: Str,
) -> error.Verdict<Text>? {
  // It reports what the relay said, unless the database said that the email mustn't go.
  claim if result is some(verdict) { last mail.try_send_smtp_if returned said and said == verdict }
  claim if result is none { begin_handover returned none }

  var handover: Int? = none, is_called_off = false
  verdict = mail.try_send_smtp_if(
    relay,
    "",
    email,
    mail.Options { command_timeout: 20s },
    confirm: () => {
      handover = db.transaction(tx => begin_handover(edit tx, key, pending_id))
      is_called_off = handover is none
      not is_called_off
    },
  )
  if is_called_off { return none }

  // This can't be left to `save_answer`, which isn't run for a try that has lost its lease. If it
  // fails, the handover is checked when its time comes.
  if handover is some(id) {
    as_cleanup(() => db.transaction(tx => end_handover(edit tx, id, key, verdict))) catch e {
      Log.line("couldn't save how an email about permit {key.permit_id} ended: {e}")
    }
  }

  verdict
}

// Returns the handover's id, or none if the email mustn't go, for any of three things that may have
// happened while this try was held up. One statement checks them all and marks the notice.
fn begin_handover(edit tx: Tx, key: NoticeKey, pending_id: Str) -> Int? {
  marked = tx.execute_and_count("""
    update {access.notices_for_job()} set handed_at = coalesce(handed_at, now())
    where permit_id = {key.permit_id} and number = {key.number}
      and not ({was_sent_or_given_new_id(pending_id)})
      and not ({is_overtaken(key)})
      and not ({was_refused_and_replaced(key)})
    """)
  if marked == 0 { return none }
  add_handover(edit tx, key)
}

fn was_sent_or_given_new_id(pending_id: Str) -> sql.Where<access.Notices> {
  "pending_id::text is distinct from {pending_id}"
}

fn is_overtaken(key: NoticeKey) -> sql.Where<access.Notices> {
  "exists (select 1 from {overtaking(key)} later)"
}

// A later email ends a refused one's retries, even one that's under way.
fn was_refused_and_replaced(key: NoticeKey) -> sql.Where<access.Notices> {
  """
    exists (
      select 1
      from {access.refusals_for_job()} join {access.permits_for_job()} on permit.id = refusal.permit_id
      where permit.id = {key.permit_id} and refusal.number = {key.number}
        and refusal.number < permit.notice_count)
    """
}

// The permit's later notices that have been handed over.
fn overtaking(key: NoticeKey) -> sql.Rows<NoticeKey> {
  """
    select permit_id, number from {access.notices_for_job()}
    where permit_id = {key.permit_id} and number > {key.number} and handed_at is not null
    """
}

// Returns none if the permit has been canceled.
fn add_handover(edit tx: Tx, key: NoticeKey) -> ignorable Int? {
  tx.execute_one<Int>("""
    insert into {access.handovers_for_job()} (permit_id, number, check_at)
    select id, {key.number}, now() + {time_to_take} from {access.permits_for_job()}
    where id = {key.permit_id}
    returning id
    """)
}

fn end_handover(edit tx: Tx, id: Int, key: NoticeKey, verdict: error.Verdict<Text>) {
  if verdict is :outcome_unknown(_) {
    // The server may have been paused since it saved the handover, so the wait has to start again.
    // Until a later email has gone, one wait will do for every try, and leads to one resend.
    tx.execute("""
      delete from {access.handovers_for_job()}
      where permit_id = {key.permit_id} and number = {key.number}
        and not exists (select 1 from {overtaking(key)} later)
      """)
    return add_handover(edit tx, key)
  }

  tx.execute("delete from {access.handovers_for_job()} where id = {id}")
  if verdict is :done(_) { resend_if_overtaken(edit tx, key, none) }
}

pub fn check_when_due() { access.handover_times().when_due(check_unanswered) }

data Handover is Row { key: NoticeKey, check_at: Moment }

fn check_unanswered(_: Text, edit tx: Tx, id: Str) {
  handover = row.required(
    tx.execute_one<Handover>(
      "delete from {access.handovers_for_job()} where id = {id}::text::int8 returning *"
    )
  )
  resend_if_overtaken(edit tx, handover.key, handover.check_at)
}

// The relay has taken this notice by `taken_by`, if it ever will. None stands for now.
fn resend_if_overtaken(edit tx: Tx, key: NoticeKey, taken_by: Moment?) {
  hauler_id = tx.one<Int>("""
    select hauler_id from {access.permits_for_job()} join {access.notices_for_job()} on {is_latest}
    where permit.id = {key.permit_id} and number > {key.number}
      and handed_at <= coalesce({taken_by}, handed_at)
    """)
    else return
  resend_latest(edit tx, hauler_id, key.permit_id)
}
