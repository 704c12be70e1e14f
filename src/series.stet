// The number series that the club knows. Every member reads them, and the experts look after them.
import calls { Edit }
import fields
import unicode
import server/backend { Tx, User }
import ../share/serials { Assembly }
import ./access
import ./state { Prefix, Series, SeriesName, State }

pub data Naming { name: SeriesName, prefix: Prefix }
pub data ListedSeries { key id: Text, assembly: Assembly, name: SeriesName, prefix: Prefix }

pub ListedSeries is fields.Fields

fn listed(id: Str, saved: Series) -> ListedSeries {
  ListedSeries { id, assembly: saved.assembly, name: saved.name, prefix: saved.prefix }
}

pub fn find(db: State, id: Str) -> ListedSeries {
  listed(id, db.series.get(id) else panic("a series is never removed"))
}

export query list(_user: User, db: State) -> List<ListedSeries> {
  all = db.series.all().map(row => listed(row.key(), row.value()))
  all.sorted_by(series => (Int(series.assembly), unicode.lower(series.name)))
}

export mutation add(
  user: User,
  edit db: State,
  edit tx: Tx,
  assembly: Assembly,
  naming: Naming,
) -> Text {
  access.experts_only(user)
  id = tx.new_id()
  check_name_is_free(db, id, assembly, naming.name)
  db.series.insert(id, Series { assembly, name: naming.name, prefix: naming.prefix })
  id
}

export mutation rename(user: User, edit db: State, id: Text, change: Edit<Naming>) -> Naming {
  access.experts_only(user)
  saved = db.series.get(id) else fail calls.not_found("There's no such number series.")
  naming = change.over(Naming { name: saved.name, prefix: saved.prefix })
  check_name_is_free(db, id, saved.assembly, naming.name)
  db.series.put(id, Series { ..saved, name: naming.name, prefix: naming.prefix })
  naming
}

// If a series were listed twice, the cars in one would never get the answers in the other.
fn check_name_is_free(db: State, id: Str, assembly: Assembly, name: Str) {
  for row in db.series.all() {
    other = row.value()
    if row.key() == id or other.assembly != assembly { continue }
    if unicode.name_key(other.name) == unicode.name_key(name) {
      fail calls.invalid("There's already a series with that name.", field: "name")
    }
  }
}
