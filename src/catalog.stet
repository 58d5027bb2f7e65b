// The names that everything else refers to.
import error
import json { Json }
import server/db { Tx }
import server/http { Created }
import server/verbs { Verbs }
import ./access { Office }
import ./wire { Added, Name }

pub fn add_routes(edit router: http.Router<Text>) {
  router.change("POST /processors", add_processor)
}

data NewName is Json { name: Name }

fn add_processor(office: Office, edit tx: Tx, new: NewName) -> Created<Added> {
  created(tx.execute_one<Added>("""
    insert into {office.processors()} (name) values ({new.name}) on conflict do nothing returning id
    """))
}

fn created(added: Added?) -> Created<Added> {
  Created(added else fail error.conflict("That name is taken.", code: "name_taken"))
}
