// Shows what deleting an object would do. A preview saves nothing, and reserves nothing.
import format { Flat }
import json { Json }
import server/db { Tx }
import server/http
import ./access { Caller, Operator }
import ./cascade { Obstacle }
import ./cascade_loader
import ./objects { Object }
import ./routes
import ./steps { Step }

pub fn add_routes(edit router: http.Router<Caller>) {
  routes.query(edit router, "GET /objects/:id/preview", preview)
}

data Doomed is Json { object: Flat<Object>, steps: List<Step> }
data Spared is Json { object: Flat<Object>, kept_by: List<Int> }
data Blocker is Json { object: Flat<Object>, reasons: List<Obstacle> }

// What `POST /deletions` takes, to carry a preview out.
pub data Confirmation is Json { root_id: Int, object_ids: Set<Int>, step_ids: Set<Int> }

// Each list is in an order in which its objects could be removed, from the bottom up.
data Preview is Json {
  doomed: List<Doomed> = [],
  spared: List<Spared> = [],
  blockers: List<Blocker> = [],
  confirmation: Confirmation,
}

fn preview(_: Operator, edit tx: Tx, id: Int) -> Preview {
  found = cascade_loader.load(edit tx, id)
  doomed = found.doomed_ids()
  member_ids = found.family.members.map(member => member.id)
  rows = tx.all<Object>("select * from {access.objects()} where id = any({member_ids})")
  objects_by_id = Map.of(rows, object => (object.id.value, object))
  steps_by_id = steps.by_object(edit tx, doomed.keys())

  confirmation = Confirmation { root_id: id, object_ids: doomed, step_ids: found.step_ids(doomed) }
  var shown = Preview { confirmation }
  for member in reverse found.family.members {
    object = Flat(objects_by_id.get(member.id) else panic("both reads see one snapshot"))
    reasons = found.obstacles(member, doomed)
    if not reasons.is_empty() { shown.blockers.push(Blocker { object, reasons }) }

    match cascade.fate(member, doomed) {
      :doomed => shown.doomed.push(Doomed { object, steps: steps_by_id.get(member.id) else [] })
      :spared(kept_by) => shown.spared.push(Spared { object, kept_by })
      :untouched => {}
    }
  }

  shown
}
