// Tries a permit's latest email again after the relay has refused it. It has left its line by then,
// and these tries have a runner of their own, so they hold up no other email.
part of notices

const retry_wait = 5m

// `is_for_good` is only what the relay said. It may say so of everyone while it's at fault itself.
fn save_refusal(edit tx: Tx, key: NoticeKey, is_for_good: Bool) {
  tx.execute("""
    update {access.refusals_for_job()} set is_for_good = {is_for_good}
    where permit_id = {key.permit_id} and number = {key.number}
    """)
  tx.execute("""
    insert into {access.refusals_for_job()} (permit_id, number, is_for_good, retry_at)
    select id, {key.number}, {is_for_good}, now() + {retry_wait} from {access.permits_for_job()}
    where id = {key.permit_id}
    on conflict (permit_id, number) do nothing
    """)
}

pub fn retry_refused(relay: mail.Relay, sender: smtp.Mailbox) {
  jobs_sql.run_due(
    "refused notices",
    access.refusals_for_job,
    "retry_at",
    once_per: "id",
    begin_retry,
    job => (copy job.value, send(relay, sender, job.value)),
    end_retry,
    pace: :one_peer,
  )
}

data Refusal is Row { id: Int, key: NoticeKey, is_for_good: Bool }

// The tries end here, once the email has gone or a later one replaces it. After the travel day, so
// does a refusal that's for good.
fn begin_retry(edit tx: Tx, refusal: Refusal, _was_cut_short: Bool) -> NoticeKey? {
  Refusal { id, key, is_for_good } = refusal
  today = calendar.today(edit tx)
  travel_on = tx.one<Date>("""
    select travel_on from {access.permits_for_job()} join {access.notices_for_job()} on {is_latest}
    where permit.id = {key.permit_id} and number = {key.number} and {is_unsent}
    """)
  if travel_on is some(day) and (today <= day or not is_for_good) { return key }
  tx.execute("delete from {access.refusals_for_job()} where id = {id}")
  none
}

fn end_retry(edit tx: Tx, found: Refusal?, tried: (NoticeKey, Answer)) {
  save_answer(edit tx, tried.0, tried.1)
  refusal = found else return
  tx.execute(
    "update {access.refusals_for_job()} set retry_at = now() + {retry_wait} where id = {refusal.id}"
  )
}

// Call this when the permits' latest emails go back in their lines.
fn drop_retries(edit tx: Tx, permits: sql.Rows<access.Permits>) {
  tx.execute(
    "delete from {access.refusals_for_job()} where permit_id in (select permit.id from {permits})"
  )
}
