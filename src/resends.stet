// Sends a permit's latest email again, after it has left its line.
part of notices

const as_new_email: Sql = "pending_id = gen_random_uuid(), handed_at = null"

// Call this once a hauler's address has been saved. It queues each permit's latest notice, if
// that's unsent. If it's still in the queue too, the second job finds that it has been sent.
pub fn queue_unsent(edit tx: Tx, hauler_id: Int, is_new_address: Bool) {
  lock_alone(edit tx, hauler_id)

  // The line takes over from any retries.
  tx.execute("""
    delete from {access.refusals_for_job()}
    where permit_id in (
      select permit.id from {access.permits_for_job()} where permit.hauler_id = {hauler_id})
    """)
  if is_new_address { mark_coming_trips_unsent(edit tx, hauler_id) }
  unsent = tx.all<NoticeKey>("""
    select permit_id, number
    from {access.permits_for_job()}
      join {access.notices_for_job()} on permit_id = permit.id and number = notice_count
    where hauler_id = {hauler_id} and pending_id is not null order by permit_id
    """)
  for key in unsent { add_to_line(edit tx, hauler_id, key) }
}

// An email that's on its way to the old address has the old id, so it won't count as sent.
fn mark_coming_trips_unsent(edit tx: Tx, hauler_id: Int) {
  today = calendar.today(edit tx)
  tx.execute("""
    update {access.notices_for_job()} set {as_new_email}
    where (permit_id, number) in (
      select permit.id, permit.notice_count from {access.permits_for_job()}
      where permit.hauler_id = {hauler_id} and permit.travel_on >= {today})
    """)
}
