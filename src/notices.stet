// Emails each of a permit's notices to its hauler.
part sending, handovers, refusals, resends

import error
import json { Json }
import smtp
import sql { Row }
import time { Date }
import server/db { Tx }
import server/jobs
import server/jobs_sql
import server/mail
import server/row
import ./access
import ./calendar
import ./letters { Notice }
import ./postings

data NoticeKey is Row { permit_id: Int, number: Int }
NoticeKey is Json { is_saved = true }

// Conditions for a statement that has the tables `notice` and `permit`.
pub const is_latest: Sql = "notice.permit_id = permit.id and notice.number = permit.notice_count"
pub const is_unsent: Sql = "notice.pending_id is not null"

data Notices {}

// It keeps its first name, since the jobs that an older build queued are saved under that.
Notices is jobs_sql.Queue<Text> {
  name = "reissue notices"
  Value = NoticeKey
}

// Each permit has a line of its own, so that the last email about it has its current limit.
fn add_to_line(edit tx: Tx, hauler_id: Int, key: NoticeKey) {
  Notices {}.add(edit tx, "{hauler_id}", key, line: "{key.permit_id}")
}

// A hauler's new notices share this lock, and a resend takes it alone. So either the resend finds a
// notice, or that's queued after it, and goes to any new address.
fn lock_name(hauler_id: Int) -> Text { "notices for {hauler_id}" }

// Call this once a notice has been added.
pub fn queue(edit tx: Tx, hauler_id: Int, permit_id: Int, number: Int) {
  tx.execute("select 1 from pg_advisory_xact_lock_shared(hashtext({lock_name(hauler_id)}))")
  add_to_line(edit tx, hauler_id, NoticeKey { permit_id, number })
}

fn lock_alone(edit tx: Tx, hauler_id: Int) {
  tx.execute("select 1 from pg_advisory_xact_lock(hashtext({lock_name(hauler_id)}))")
}
