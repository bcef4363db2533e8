// The central bank's branches.
import error
import json { Json }
import server/db { Tx }
import server/http { Created }
import server/verbs { Verbs }
import ./access { Admin }
import ./wire { Added, Name }

pub fn add_routes(edit router: http.Router<Text>) { router.change("POST /branches", add_branch) }

data NewEntry is Json { name: Name }

fn add_branch(admin: Admin, edit tx: Tx, new: NewEntry) -> Created<Added> {
  added = tx.execute_one<Added>("""
    insert into {access.branches_to_edit(admin)} (name) values ({new.name})
    on conflict (name) do nothing returning id
    """)
  Created(added else fail error.conflict("A branch has that name.", code: "name_taken"))
}
