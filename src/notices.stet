// Emails each of a permit's notices to its hauler.
part handovers, refusals

import error
import json { Json }
import settings
import smtp
import sql { Row }
import time { Date }
import server/config
import server/db { Tx }
import server/jobs
import server/jobs_sql
import server/mail
import server/row
import ./access
import ./calendar
import ./letters { Notice }
import ./postings

data NoticeKey is Row { permit_id: Int, number: Int }
NoticeKey is Json { is_saved = true }

data Notices {}

// It keeps its first name, since the jobs that an older build queued are saved under that.
Notices is jobs_sql.Queue<Text> {
  name = "reissue notices"
  Value = NoticeKey
}

// Each permit has a line of its own, so that the last email about it has its current limit.
fn add_to_line(edit tx: Tx, hauler_id: Int, key: NoticeKey) {
  Notices {}.add(edit tx, "{hauler_id}", key, line: "{key.permit_id}")
}

// A hauler's new notices share this lock, and a resend takes it alone. So either the resend finds a
// notice, or that's queued after it, and goes to any new address.
fn lock_name(hauler_id: Int) -> Text { "notices for {hauler_id}" }

// Call this once a notice has been added.
pub fn queue(edit tx: Tx, hauler_id: Int, permit_id: Int, number: Int) {
  tx.execute("select 1 from pg_advisory_xact_lock_shared(hashtext({lock_name(hauler_id)}))")
  add_to_line(edit tx, hauler_id, NoticeKey { permit_id, number })
}

fn lock_alone(edit tx: Tx, hauler_id: Int) {
  tx.execute("select 1 from pg_advisory_xact_lock(hashtext({lock_name(hauler_id)}))")
}

const as_new_email: Sql = "pending_id = gen_random_uuid(), handed_at = null"

// Call this once a hauler's address has been saved. It queues each permit's latest notice, if
// that's unsent. If it's still in the queue too, the second job finds that it has been sent.
pub fn queue_unsent(edit tx: Tx, hauler_id: Int, is_new_address: Bool) {
  lock_alone(edit tx, hauler_id)

  // The line takes over from any retries.
  tx.execute("""
    delete from {access.refusals_for_job()}
    where permit_id in (
      select permit.id from {access.permits_for_job()} where permit.hauler_id = {hauler_id})
    """)
  if is_new_address { mark_coming_trips_unsent(edit tx, hauler_id) }
  unsent = tx.all<NoticeKey>("""
    select permit_id, number
    from {access.permits_for_job()}
      join {access.notices_for_job()} on permit_id = permit.id and number = notice_count
    where hauler_id = {hauler_id} and pending_id is not null order by permit_id
    """)
  for key in unsent { add_to_line(edit tx, hauler_id, key) }
}

// An email that's on its way to the old address has the old id, so it won't count as sent.
fn mark_coming_trips_unsent(edit tx: Tx, hauler_id: Int) {
  today = calendar.today(edit tx)
  tx.execute("""
    update {access.notices_for_job()} set {as_new_email}
    where (permit_id, number) in (
      select permit.id, permit.notice_count from {access.permits_for_job()}
      where permit.hauler_id = {hauler_id} and permit.travel_on >= {today})
    """)
}

pub fn sender_from_settings() -> smtp.Mailbox {
  address = settings.parsed("MAIL_FROM", smtp.Address.parse, "an email address")
    else fail config.invalid("MAIL_FROM", "it isn't set")
  smtp.Mailbox { name: "Spring Thaw Limits", address }
}

pub fn relay_from_settings() -> mail.Relay {
  relay = mail.relay("SMTP")
  if settings.has("SMTP_LOGIN") { relay.with_login_from_env("SMTP_LOGIN") } else { relay }
}

// A notice keeps its place through an outage of any length, and until the relay takes or refuses
// it. Only an older build gave any up.
pub fn send_queued(relay: mail.Relay, sender: smtp.Mailbox) {
  Notices {}.run(
    :one_peer,
    (_: Text, job: jobs.Job<NoticeKey>) => send(relay, sender, job.value),
    end_job,
    jobs.Options { give_up: :not_ever, lines_skip_given_up: true },
  )
}

data Outgoing is Row {
  email: Text,
  pending_id: Text,
  route_id: Int,
  is_replaced: Bool,
  is_before_move: Bool,
  notice: Notice,
}

fn load(edit tx: Tx, key: NoticeKey) -> Outgoing? {
  var outgoing = try tx.one<Outgoing>("""
    select account.name as hauler, account.email, route.name as route, route_id, travel_on, weight_kg,
      notice.permit_id, pending_id, notice.limit_kg, reissue_number, weakest_structure,
      coalesce(reissue.is_restricted, false) as is_restricted, notice.expected_limit_kg,
      expected_structure, notice.number < notice_count as is_replaced,
      notice.number <= notices_before_move as is_before_move
    from {access.notices_for_job()}
      join {access.permits_for_job()} on permit.id = notice.permit_id
      join {access.accounts_for_job()} on account.id = permit.hauler_id
      join route on route.id = permit.route_id
      left join {access.reissues_for_job()}
        on reissue.permit_id = permit.id and reissue.number = reissue_number
    where notice.permit_id = {key.permit_id} and notice.number = {key.number}
      and pending_id is not null and account.email is not null
    """)

  // The route, the travel day or the restrictions may have changed with no new email.
  if not outgoing.is_replaced {
    (declared, foreseen) = postings.along(edit tx, outgoing.route_id, outgoing.notice.travel_on)
    outgoing.notice.update_names(declared, foreseen)
  }

  outgoing
}

// There's nothing to send if, say, the permit has been canceled.
type Answer =
  | taken(pending_id: Text)
  | refused(why: error.Error, is_for_good: Bool)
  | nothing_to_send

// It fails if the relay defers the email, or gives no answer.
fn send(relay: mail.Relay, sender: smtp.Mailbox, key: NoticeKey) -> Answer {
  // It only says that an email was sent if the relay took it, and never hides one that failed.
  claim if succeeds { (result is :taken(_)) == (hand_over returned some(:done(_))) }
  claim if succeeds and result is :nothing_to_send {
    hand_over never called or hand_over returned none
  }

  outgoing = db.snapshot(tx => load(edit tx, key)) else return :nothing_to_send
  address = smtp.Address.parse(outgoing.email) else panic("an address is checked when it's entered")

  // Every email gives the permit's present day. The latest has that day's limits, but one from
  // before a move may not.
  var letter = letters.write(outgoing.notice)
  if outgoing.is_before_move and outgoing.is_replaced { letter = letters.out_of_date(letter) }
  email = smtp.Mail {
    sender,
    to: [smtp.Mailbox { name: "", address }],
    subject: letter.subject,
    text: letter.text,
    message_id: message_id(outgoing.pending_id, sender),
  }

  match hand_over(relay, email, key, outgoing.pending_id) else return :nothing_to_send {
    :done(_) => :taken(outgoing.pending_id)
    :give_up(why, _) => :refused(why, is_for_good: true)

    // Only the library's words tell a refusal that might pass, such as a 554, from a deferral.
    :retry(why) if "{why}".starts_with("the mail was refused") => :refused(why, is_for_good: false)
    :retry(why) | :busy(why) | :outcome_unknown(why) => fail why
  }
}

// It's the same at every try, so that a mailbox can hide a second copy.
fn message_id(pending_id: Str, sender: smtp.Mailbox) -> Text {
  domain = sender.address.as_str().cut('@').1 else panic("an address has a domain")
  "{pending_id}@{domain}"
}

fn end_job(_: Text, edit tx: Tx, key: NoticeKey, answer: Answer) {
  if answer is :refused(why, _) {
    tx.log_after_commit("email about permit {key.permit_id}: {why}")
  }

  save_answer(edit tx, key, answer)
}

fn save_answer(edit tx: Tx, key: NoticeKey, answer: Answer) {
  match answer {
    :taken(id) => tx.execute("""
      update {access.notices_for_job()}
      set emailed_at = coalesce(emailed_at, now()), pending_id = nullif(pending_id, {id}::text::uuid)
      where permit_id = {key.permit_id} and number = {key.number}
      """)
    :refused(_, is_for_good) => save_refusal(edit tx, key, is_for_good)
    :nothing_to_send => {}
  }
}
