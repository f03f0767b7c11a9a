// Puts a permit's latest email back in its line, for a saved address or because an older email may
// have followed it.
part of notices

// Call this once a hauler's address has been saved. It's sent each permit's latest email that never
// went, which is then no longer retried. A new address is also sent the latest of each coming trip.
pub fn resend_for_address(edit tx: Tx, hauler_id: Int, is_new_address: Bool) {
  lock_alone(edit tx, hauler_id)
  permits = access.permits_for_job().read_only().where("hauler_id = {hauler_id}")
  drop_retries(edit tx, permits)
  if is_new_address {
    today = calendar.today(edit tx)
    mark_latest_unsent(edit tx, permits.where("travel_on >= {today}"))
  }

  queue_latest_if_unsent(edit tx, hauler_id, permits)
}

fn resend_latest(edit tx: Tx, hauler_id: Int, permit_id: Int) {
  lock_alone(edit tx, hauler_id)
  permit = access.permits_for_job().read_only().where("id = {permit_id}")
  mark_latest_unsent(edit tx, permit)
  queue_latest_if_unsent(edit tx, hauler_id, permit)
}

// Each becomes a new email, which a mailbox won't hide. A try that's under way has the old id, so
// it won't count as having sent it.
fn mark_latest_unsent(edit tx: Tx, permits: sql.Rows<access.Permits>) {
  tx.execute("""
    update {access.notices_for_job()} set pending_id = gen_random_uuid(), handed_at = null
    where exists (select 1 from {permits} where {is_latest})
    """)
}

// If one is still in its line too, the second job finds that it has been sent.
fn queue_latest_if_unsent(edit tx: Tx, hauler_id: Int, permits: sql.Rows<access.Permits>) {
  unsent = tx.all<NoticeKey>("""
    select permit_id, number from {permits} join {access.notices_for_job()} on {is_latest}
    where {is_unsent} order by permit_id
    """)
  for key in unsent { add_to_line(edit tx, hauler_id, key) }
}
