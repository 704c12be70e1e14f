// The parts under each topic. Every member reads them, and the experts look after them.
import calls { Edit, Seen }
import fields
import unicode
import server/backend { Tx, User }
import ../share/no_part
import ../share/topics { Topic }
import ./access
import ./alphabetical
import ./state { Advice, Answer, Part, PartName, State }

pub data NewPart { topic: Topic, name: PartName }
pub data ListedPart { key id: Text, topic: Topic, name: PartName }

pub ListedPart is fields.Fields

fn listed(id: Str, saved: Part) -> ListedPart {
  ListedPart { id, topic: saved.topic, name: saved.name }
}

fn find(db: State, id: Str) -> Part {
  db.parts.get(id) else fail calls.not_found("There's no such part. It may have been removed.")
}

pub fn named_by(db: State, answer: Answer) -> ListedPart? {
  id = try answer.part_id
  listed(id, db.parts.get(id) else panic("a part isn't removed while an answer names it"))
}

// The part may have been removed since a screen offered it. These refusals name no field, since the
// page drops a select's message when its options change.
pub fn check_choice(db: State, part_id: Text?, advice: Advice) {
  id = part_id else return
  chosen = db.parts.get(id) else fail calls.invalid("That part has been removed. Choose another.")

  if chosen.topic != advice.topic {
    fail calls.invalid(
      "“{advice.title}” is on {advice.topic.label}, so it can't be filed under {chosen.name}, which is a part of {chosen.topic.label}."
    )
  }
}

// "No part" is last. The id keeps two names apart if they only differ in their accents.
pub fn sort_key(choice: ListedPart?) -> (Bool, Text, Text) {
  named = choice else return (true, "", "")
  (false, alphabetical.sort_key(named.name), named.id)
}

export query list(_user: User, db: State) -> List<ListedPart> {
  all = db.parts.all().map(row => listed(row.key(), row.value()))
  all.sorted_by(it => (Int(it.topic), sort_key(it)))
}

export mutation add(user: User, edit db: State, edit tx: Tx, new: NewPart) -> Text {
  access.experts_only(user)
  id = tx.new_id()
  check_name_is_free(db, id, new.topic, new.name)
  db.parts.insert(id, Part { topic: new.topic, name: new.name })
  id
}

export mutation rename(user: User, edit db: State, id: Text, change: Edit<PartName>) -> PartName {
  access.experts_only(user)
  saved = find(db, id)
  name = change.over(saved.name)
  check_name_is_free(db, id, saved.topic, name)
  db.parts.put(id, Part { ..saved, name })
  name
}

export mutation remove(user: User, edit db: State, seen: Seen<ListedPart>) {
  access.experts_only(user)
  id = seen.value.id
  seen.check_unchanged(listed(id, find(db, id)))
  if db.answers.count_by(it => it.part, id) > 0 {
    fail calls.invalid(
      "That part can't be removed while any answer is filed under it, even a withdrawn one."
    )
  }

  db.parts.remove(id)
}

// If a part were listed twice, the answers under one would never be flagged against the other's.
fn check_name_is_free(db: State, id: Str, topic: Topic, name: Str) {
  if unicode.name_key(name) == unicode.name_key(no_part.label) {
    fail calls.invalid(
      "“{no_part.label}” is the heading for answers that have none. Choose another name.",
      field: "name",
    )
  }

  for row in db.parts.all() {
    other = row.value()
    if row.key() == id or other.topic != topic { continue }
    if unicode.name_key(other.name) == unicode.name_key(name) {
      fail calls.invalid("That topic already has a part with that name.", field: "name")
    }
  }
}
