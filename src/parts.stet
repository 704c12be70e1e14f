// The parts under each topic. Every member reads them, and the experts look after them.
import calls { Edit, Seen }
import fields
import unicode
import extra/text_order
import server/backend { Tx, User }
import ../share/topics { Topic }
import ./access
import ./state { Part, PartName, State }

pub data NewPart { topic: Topic, name: PartName }
pub data ListedPart { key id: Text, topic: Topic, name: PartName }

pub ListedPart is fields.Fields

fn listed(id: Str, saved: Part) -> ListedPart {
  ListedPart { id, topic: saved.topic, name: saved.name }
}

fn find(db: State, id: Str) -> Part {
  db.parts.get(id) else fail calls.not_found("There's no such part. It may have been removed.")
}

// Topics keep their order, and the parts of each are alphabetical.
export query list(_user: User, db: State) -> List<ListedPart> {
  all = db.parts.all().map(row => listed(row.key(), row.value()))
  all.sorted_by(it => (Int(it.topic), text_order.sort_key(unicode.name_key(it.name))))
}

export mutation add(user: User, edit db: State, edit tx: Tx, new: NewPart) -> Text {
  access.experts_only(user)
  id = tx.new_id()
  check_name_is_free(db, id, new.topic, new.name)
  db.parts.insert(id, Part { topic: new.topic, name: new.name })
  id
}

export mutation rename(user: User, edit db: State, id: Text, change: Edit<PartName>) -> PartName {
  access.experts_only(user)
  saved = find(db, id)
  name = change.over(saved.name)
  check_name_is_free(db, id, saved.topic, name)
  db.parts.put(id, Part { ..saved, name })
  name
}

export mutation remove(user: User, edit db: State, seen: Seen<ListedPart>) {
  access.experts_only(user)
  id = seen.value.id
  seen.check_unchanged(listed(id, find(db, id)))
  db.parts.remove(id)
}

// If a part were listed twice, the answers under one would never be flagged against the other's.
fn check_name_is_free(db: State, id: Str, topic: Topic, name: Str) {
  for row in db.parts.all() {
    other = row.value()
    if row.key() == id or other.topic != topic { continue }
    if unicode.name_key(other.name) == unicode.name_key(name) {
      fail calls.invalid("That topic already has a part with that name.", field: "name")
    }
  }
}
