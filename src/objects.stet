// The routes by which operators keep the inventory.
import error
import json { Json }
import sql { Row }
import server/db { Tx }
import server/http { Created }
import server/row_ids { Id }
import server/verbs { Verbs }
import ./access { Objects, Operator }
import ./inputs { Kind, Name, Namespace }

pub fn add_routes(edit router: http.Router<Text>) { router.change("POST /objects", register) }

data Object is Json, Row {
  id: Id<Objects>,
  kind: Text,
  namespace: Text,
  name: Text,
  is_protected: Bool,
}

data NewObject is Json {
  kind: Kind,
  namespace: Namespace = "",
  name: Name,
  is_protected: Bool = false,
}

fn register(_: Operator, edit tx: Tx, new: NewObject) -> Created<Object> {
  object = tx.execute_one<Object>("""
    insert into {access.objects()} (kind, namespace, name, is_protected)
    values ({new.kind}, {new.namespace}, {new.name}, {new.is_protected})
    on conflict do nothing returning *
    """)
    else fail error.conflict("an object of that kind has that name", code: "name_taken")
  Created(object)
}
