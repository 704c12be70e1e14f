// The experts' side of the members' feedback. None of it is shown to other members, since even a
// count could tell them which car a narrow range was sent to.
import calls { Seen }
import server/backend { Tx, User }
import server/private_rows { Private }
import ./access { OpenReport }
import ./account
import ./answers { ShownAnswer }
import ./cars { Marking }
import ./state { Report, State }

// A report as an expert saw it. A member can report an answer again once their last report has
// stopped counting.
pub data ReportId { question_id: Text, answer_id: Text, revision: Int, sequence: Int }

pub data ShownFinding { marking: Marking, reason: Text, at: Moment }

// `findings` has the oldest first.
pub data ShownReport {
  id: ReportId,
  answer: ShownAnswer,
  reporter: Text,
  findings: List<ShownFinding>,
}

// `unreviewed` counts the reports that no expert has dealt with yet.
pub data TrackRecord { solved: Int, unreviewed: Int }

pub fn track_record(db: State, user: User, answer_id: Str) -> TrackRecord? {
  if not access.is_expert(user) { return none }
  TrackRecord {
    solved: db.questions.count_by(it => it.solved_by, answer_id),
    unreviewed: db.reports.count_by(it => it.unreviewed, answer_id),
  }
}

export query record_of(user: User, db: State, answer_id: Text) -> TrackRecord? {
  track_record(db, user, answer_id)
}

// The oldest comes first.
export query unreviewed(user: User, db: State) -> List<ShownReport> {
  claim if succeeds { result.size <= 20 }

  reports = access.unreviewed_reports(db, user).map(found => shown(db, found))
  reports.sorted_by(report => report.findings[0].at)
}

fn id_of(found: OpenReport) -> ReportId {
  OpenReport { question_id, answer_id, report, .. } = found
  ReportId { question_id, answer_id, revision: report.revision, sequence: report.sequence }
}

fn shown(db: State, found: OpenReport) -> ShownReport {
  OpenReport { answer_id, asker_id, report, .. } = found
  ShownReport {
    id: id_of(found),
    answer: answers.shown(db, answers.find(db, answer_id)),
    reporter: account.name_of(db, asker_id),
    findings: report.findings().map(it => ShownFinding {
      marking: cars.marking(db, it.assembly, it.stamp),
      reason: it.reason,
      at: it.at,
    }),
  }
}

export mutation mark_reviewed(user: User, edit db: State, edit tx: Tx, seen: Seen<ReportId>) {
  // The rules see to it that a report with the same `sequence` has the same findings.
  spec id = seen.value
  claim if succeeds {
    (old db).saved_report(id.question_id, id.answer_id)?.sequence == id.sequence
      and db.reports.differs_only_at(old db.reports, (id.question_id, id.answer_id))
  }

  access.experts_only(user)
  ReportId { question_id, answer_id, .. } = seen.value
  found = access.report(db, user, question_id, answer_id)
    else fail calls.not_found("That report has gone. Its car may have been removed.")

  seen.check_unchanged(id_of(found))
  if found.report.reviewed is not none { return }
  reviewed = Report { ..found.report, reviewed: state.signed(tx) }
  db.reports.put((question_id, answer_id), Private(found.asker_id, reviewed))
}
