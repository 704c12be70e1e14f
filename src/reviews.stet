// The experts' side of the members' feedback. None of it is shown to other members, since even a
// count could tell them which car a narrow range was sent to.
import calls { Seen }
import json { Json }
import server/backend { Tx, User }
import server/private_rows { Private }
import ./access { OpenReportCard }
import ./account
import ./answers { ShownAnswer }
import ./cars { Marking }
import ./state { ReportCard, State }

// A card as an expert saw it. A member can report an answer again once their last report has
// stopped counting.
pub data ReportCardId { question_id: Text, answer_id: Text, revision: Int, sequence: Int }

pub data ShownReport { marking: Marking, reason: Text, at: Moment }

// `reports` has the oldest first.
pub data ShownReportCard {
  id: ReportCardId,
  answer: ShownAnswer,
  reporter: Text,
  reports: List<ShownReport>,
}

// A page from an earlier release may still be open, and reads them by this name.
pub ShownReportCard is Json { reports as "findings" }

// One page of the cards that are waiting, and how many there are in all.
pub data Waiting { cards: List<ShownReportCard>, count: Int, page: Int, page_count: Int }

const page_size = 20

// `unreviewed` counts the cards that no expert has dealt with yet.
pub data TrackRecord { solved: Int, unreviewed: Int }

pub fn track_record(db: State, user: User, answer_id: Str) -> TrackRecord? {
  if not access.is_expert(user) { return none }
  TrackRecord {
    solved: db.questions.count_by(it => it.solved_by, answer_id),
    unreviewed: db.report_cards.count_by(it => it.unreviewed, answer_id),
  }
}

export query record_of(user: User, db: State, answer_id: Text) -> TrackRecord? {
  track_record(db, user, answer_id)
}

// The oldest comes first. A page that's past the end gives the last one, since dealing with a card
// can take a page away.
export query unreviewed(user: User, db: State, page: Int) -> Waiting {
  spec has_answers = every key: (Text, Text) {
    db.report_cards.row(key) is none or db.answers.row(key.1) is not none
  }

  claim if has_answers { succeeds == access.is_expert(user) }
  claim if succeeds {
    result.cards.size <= 20 and result.count == in_order(db, user).size
  }

  // Each card is on the page that its place in the order gives it, with all that was reported.
  claim if succeeds {
    every place, key in in_order(db, user) {
      place / 20 < result.page_count
        and if place / 20 + 1 == page {
          place % 20 < result.cards.size and result.cards[place % 20].is_true_to(db, key)
        }
    }
  }

  keys = in_order(db, user)
  page_count = max(1, keys.size.ceil_div(page_size))
  shown_page = page.clamp(1, page_count)
  start = (shown_page - 1) * page_size
  cards = keys[start..min(start + page_size, keys.size)].map(key => open_card(db, user, key))
  Waiting { cards, count: keys.size, page: shown_page, page_count }
}

fn in_order(db: State, user: User) -> List<(Text, Text)> {
  claim succeeds == access.is_expert(user)
  claim if succeeds {
    every key: (Text, Text) { result.has(key) == db.is_in_review(key.0, key.1) }
  }

  keys = access.unreviewed_keys(db, user)
  dated = keys.map(key => {
    (access.first_reported(db, user, key) else panic("an expert can open any card"), copy key)
  })

  sorted = dated.sorted_by(it => it.0)
  prove every it in sorted { keys.has(it.1) }
  prove every key in keys {
    any it in sorted { it.1 == key }
  }

  sorted.map(it => copy it.1)
}

spec fn ShownReportCard.is_true_to(self, db: State, key: (Text, Text)) -> Bool {
  (@id.question_id, @id.answer_id) == key
    and db.saved_report_card(key.0, key.1) is some(saved)
    and @id.sequence == saved.sequence
    and @reports.map(it => it.reason) == saved.reports.map(it => it.reason)
}

fn open_card(db: State, user: User, key: (Text, Text)) -> ShownReportCard {
  shown(db, access.report_card(db, user, key.0, key.1) else panic("an expert can open any card"))
}

fn id_of(found: OpenReportCard) -> ReportCardId {
  OpenReportCard { question_id, answer_id, card, .. } = found
  ReportCardId { question_id, answer_id, revision: card.revision, sequence: card.sequence }
}

fn shown(db: State, found: OpenReportCard) -> ShownReportCard {
  OpenReportCard { answer_id, asker_id, card, .. } = found
  ShownReportCard {
    id: id_of(found),
    answer: answers.shown(db, answers.find(db, answer_id)),
    reporter: account.name_of(db, asker_id),
    reports: card.reports.map(it => ShownReport {
      marking: cars.marking(db, it.assembly, it.stamp),
      reason: it.reason,
      at: it.at,
    }),
  }
}

export mutation mark_reviewed(user: User, edit db: State, edit tx: Tx, seen: Seen<ReportCardId>) {
  // The rules see to it that a card with the same `sequence` has the same reports.
  spec id = seen.value
  claim if succeeds {
    (old db).saved_report_card(id.question_id, id.answer_id)?.sequence == id.sequence
      and db.report_cards.differs_only_at(old db.report_cards, (id.question_id, id.answer_id))
  }

  access.experts_only(user)
  ReportCardId { question_id, answer_id, .. } = seen.value
  found = access.report_card(db, user, question_id, answer_id)
    else fail calls.not_found("That report has gone. Its car may have been removed.")

  seen.check_unchanged(id_of(found))
  if found.card.reviewed is not none { return }
  reviewed = ReportCard { ..found.card, reviewed: state.signed(tx) }
  db.report_cards.put((question_id, answer_id), Private(found.asker_id, reviewed))
}
