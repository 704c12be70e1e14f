// The library of answers, for any member to search.
import calls
import fields
import text_search
import unicode
import extra/data_table { Query, ServerPage }
import server/backend { User }
import ../share/no_part
import ../share/matching { Scope }
import ../share/serials { Range }
import ../share/topics { Topic }
import ./access
import ./answers
import ./overlaps
import ./parts { ListedPart }
import ./series { ListedSeries }
import ./state { Answer, State }

pub data LibraryRow {
  id: Text,
  revision: Int,
  title: Text,
  topic: Topic,
  part: ListedPart?,
  series: ListedSeries,
  range: Range,
  updated: Moment,
  is_withdrawn: Bool,
  is_flagged: Bool = false,
}

pub LibraryRow is fields.Fields

// Only experts see withdrawn answers here, since they can put one back.
export query search(user: User, db: State, query: Query) -> ServerPage<LibraryRow> {
  check_length(query)
  (words, topics, series_ids) =
    (query.search_words(), query.filter_values("topic"), query.filter_values("holds_for"))
  part_ids = query.filter_values("part")

  var rows = List<LibraryRow>()
  for row in db.answers.all() {
    answer = row.value()
    advice = answer.advice
    if answer.is_withdrawn and not access.is_expert(user) { continue }
    if not allows(topics, advice.topic.name) or not allows(series_ids, advice.scope.series_id) {
      continue
    }

    if not allows(part_ids, answer.part_id else no_part.choice) { continue }
    listed = library_row(db, row.key(), answer)
    if has_words("{advice.title} {listed.part?.name else ""} {advice.body}", words) {
      rows.push(listed)
    }
  }

  sort(edit rows, query.order("topic"))
  var page = query.page_of(rows)
  for topic in Topic.all { mark_flags(db, topic, edit page.rows) }
  page
}

fn mark_flags(db: State, topic: Topic, edit rows: List<LibraryRow>) {
  if not rows.any(row => row.topic == topic) { return }
  others = answers.on_shelf(db, topic)
  for edit row in rows {
    if row.topic == topic {
      row.is_flagged = overlaps.has_flag(db, answers.find(db, row.id), others)
    }
  }
}

// The time to read a Query grows with the square of its length. The filter has room for every
// topic, 400 series and 500 parts.
fn check_length(query: Query) {
  if query.search.char_count() > 300 or query.filter.size > 40_000 or query.sort.size > 100 {
    fail calls.invalid("That search is too long.")
  }
}

// Just enough of an answer to draw its range, and to tell what it overlaps.
pub data Spine { key id: Text, title: Text, scope: Scope, part_id: Text? }

export query shelf(_user: User, db: State, topic: Topic) -> List<Spine> {
  answers.on_shelf(db, topic).map(saved => {
    Answer { advice, part_id, .. } = saved.answer
    Spine { id: saved.id, title: advice.title, scope: advice.scope, part_id }
  })
}

// A filter with nothing ticked lets everything through.
fn allows(ticked: [Text], value: Str) -> Bool { ticked.is_empty() or ticked.any(it => it == value) }

fn has_words(text: Str, words: [Text]) -> Bool {
  words.all(word => text_search.contains(text, word))
}

fn library_row(db: State, id: Str, answer: Answer) -> LibraryRow {
  LibraryRow {
    id,
    revision: answer.revision,
    title: answer.advice.title,
    topic: answer.advice.topic,
    part: parts.named_by(db, answer),
    series: series.find(db, answer.advice.scope.series_id),
    range: answer.advice.scope.range,
    updated: answer.revised?.at else answer.written.at,
    is_withdrawn: answer.is_withdrawn,
  }
}

// Sorts are stable, so ties stay in the order of their ranges.
fn sort(edit rows: List<LibraryRow>, order: data_table.Sort) {
  rows.sort_by(row => (Int(row.series.assembly), row.series.name[..], row.range.first))
  match order.field {
    "title" => rows.sort_by(row => unicode.lower(row.title))
    "part" => rows.sort_by(row => parts.sort_key(row.part))
    "updated" => rows.sort_by(row => row.updated)
    "holds_for" => {}
    else => rows.sort_by(row => row.topic.label)
  }

  if order.is_descending { rows.reverse() }
}
