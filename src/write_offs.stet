// The director's decision to stop chasing a claim. What it covers still counts as missing.
import json { Json }
import sql { Row }
import unicode
import server/db { Tx }
import server/verbs { Verbs }
import ./access { Director, OfficeReading }
import ./claims
import ./wire { Day }

pub fn add_routes(edit router: access.Router) {
  router.change("PUT /claims/:id/write-off", set_write_off)
  router.change("DELETE /claims/:id/write-off", delete_write_off)
}

type Reason = Text where not unicode.trim(it).is_empty(), "can't be blank"
pub data WriteOff is Json, Row { written_off_on: Day, reason: Reason }

pub fn of_claim(edit tx: Tx, reader: OfficeReading, claim_id: Int) -> WriteOff? {
  tx.one<WriteOff>("select * from {access.write_offs(reader)} where claim_id = {claim_id}")
}

fn set_write_off(director: Director, edit tx: Tx, id: Int, new: WriteOff) {
  claims.find(edit tx, director.reader(), id).check_day(new.written_off_on)
  tx.execute("""
    insert into {director.write_offs()} (claim_id, written_off_on, reason)
    values ({id}, {new.written_off_on}, {new.reason})
    on conflict (claim_id) do update
    set written_off_on = excluded.written_off_on, reason = excluded.reason
    """)
}

fn delete_write_off(director: Director, edit tx: Tx, id: Int) {
  tx.must_change("delete from {director.write_offs()} where claim_id = {id}")
}
