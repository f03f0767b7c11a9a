// Climate zones, each with its own rule for when restrictions start and lift.
import error
import json { Json }
import server/db { Tx }
import server/http { Created, Staff }
import server/verbs { Verbs }
import ./api { Added, Name }
import ./thaw { Fraction, RecoveryDays }

pub fn add_routes(edit router: http.Router<Text>) { router.change("POST /zones", add_zone) }

data NewZone is Json { name: Name, thaw_fraction: Fraction, recovery_days: RecoveryDays }

fn add_zone(_: Staff<Text>, edit tx: Tx, new: NewZone) -> Created<Added> {
  Created(
    tx.execute_one<Added>("""
      insert into zone (name, thaw_fraction, recovery_days)
      values ({new.name}, {new.thaw_fraction}, {new.recovery_days})
      on conflict (name) do nothing returning id
      """)
      else fail error.conflict("another zone has that name", code: "name_taken")
  )
}
