// Emails each of a permit's notices to its hauler. A notice is the saved form of one email, and
// this is its life. src/database.stet says what each table and column holds.
//
// 1. Queued (this file). A review adds the notice, and a job at the end of its permit's line. The
//    notice has a `pending_id`, which is its Message-ID, and it's unsent for as long as it has one.
// 2. Tried (src/sending.stet). The job writes the email, for the address and the travel day as they
//    then are. If the relay is down or defers it, the job stays first in line, and is tried again.
// 3. Handed over (src/handovers.stet). Just before the email's final dot, the server checks that it
//    should still go. If so it sets `handed_at`, and saves a `handover` until the relay answers.
// 4. Taken or refused, either of which ends the job.
//    - If the relay takes it, it loses its `pending_id`, and gets an `emailed_at` if it has none.
//    - If the relay refuses it, it gets a `refusal` (src/refusals.stet). That has steps 2 to 4 run
//      again every five minutes, outside the line, while it's the permit's latest notice.
// 5. Resent (src/resends.stet). A permit's latest notice goes back in line, with a new `pending_id`
//    and no `handed_at`, if its hauler gets a new address or an older email may have followed it.
//    Saving any address also puts it back in line if it's unsent.
//
// Canceling a permit deletes its notices, and their jobs then find nothing to send.
part sending, handovers, refusals, resends

import error
import json { Json }
import smtp
import sql { Row }
import time { Date }
import server/db { Tx }
import server/jobs
import server/jobs_sql
import server/mail
import server/row
import ./access
import ./calendar
import ./letters { Notice }
import ./limits { Expected, Kilograms }
import ./postings

data NoticeKey is Row { permit_id: Int, number: Int }
NoticeKey is Json { is_saved = true }

// Conditions for a statement that has the tables `notice` and `permit`.
pub const is_latest: Sql = "notice.permit_id = permit.id and notice.number = permit.notice_count"
pub const is_unsent: Sql = "notice.pending_id is not null"

data Notices {}

// It keeps its first name, since the jobs that an older build queued are saved under that.
Notices is jobs_sql.Queue<Text> {
  name = "reissue notices"
  Value = NoticeKey
}

// Each permit has a line of its own, so that the last email about it has its current limit.
fn add_to_line(edit tx: Tx, hauler_id: Int, key: NoticeKey) {
  Notices {}.add(edit tx, "{hauler_id}", key, line: "{key.permit_id}")
}

// A hauler's new notices share this lock, and a resend takes it alone. So either the resend finds a
// notice, or that's queued after it, and goes to any new address.
fn lock_name(hauler_id: Int) -> Text { "notices for {hauler_id}" }

fn lock_shared(edit tx: Tx, hauler_id: Int) {
  tx.execute("select 1 from pg_advisory_xact_lock_shared(hashtext({lock_name(hauler_id)}))")
}

fn lock_alone(edit tx: Tx, hauler_id: Int) {
  tx.execute("select 1 from pg_advisory_xact_lock(hashtext({lock_name(hauler_id)}))")
}

pub data NewNotice { number: Int, reissue_number: Int?, limit_kg: Kilograms, expected: Expected? }

// Saves a permit's next notice, and queues its email.
pub fn add(edit tx: Tx, hauler_id: Int, permit_id: Int, new: NewNotice) {
  NewNotice { number, reissue_number, limit_kg, expected } = new
  tx.execute("""
    insert into {access.notices_for_job()}
      (permit_id, number, reissue_number, limit_kg, expected_limit_kg, expected_structure)
    values ({permit_id}, {number}, {reissue_number}, {limit_kg}, {expected?.limit_kg}, {expected?.structure})
    """)
  lock_shared(edit tx, hauler_id)
  add_to_line(edit tx, hauler_id, NoticeKey { permit_id, number })
}
