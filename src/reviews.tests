import test_tabs { css }
import server/scenarios { becomes_true, wait }
import ./club { Club, new_club, stamp }
import ./main { play }
import ./questions
import ./feedback

test "a report keeps the number that it was about, until an expert has dealt with it"
    with scenarios, test_tabs {
  play(() => {
    club = new_club()
    (id, coil) = (club.ask("Misfire"), club.write("Coil", club.series.ke, 0, none))
    club.send(id, coil)
    club.report(id, coil)
    club.swap_engine(stamp(club.series.me, 500))

    tab = club.eve.open_tab("/review")
    expect tab.texts(css(".reported")) == ["It didn't fit ann's engine, KE 12345"]
    expect tab.is_visible("It's too long.") and tab.is_visible("Review 1")
    club.revise_range(coil, 0, 12000)
    expect becomes_true(15s, () => tab.is_visible("Revised since"))
    tab.click("ann's report on Coil is dealt with")
    expect tab.is_visible("Answers that didn't fit (0)")
  })
}

test "experts see how an answer has fared, and members don't" with scenarios, test_tabs {
  play(() => {
    club = new_club()
    coil = club.write("Coil", club.series.ke, 0, none)
    ids = ["First", "Second", "Reopened", "Reported"].map(title => club.ask(title))
    for id in ids {
      club.send(id, coil)
      club.solved(id, coil)
    }

    club.ann.send(Server.questions.reopen(club.seen_question(ids[2])))
    club.report(ids[3], coil)
    tab = club.eve.open_tab("/questions/{club.ask("Another")}")
    record: List<Text> = ["Solved 2 questions", "1 report of not fitting"]
    expect tab.texts(css(".track-record")) == record
    tab.click("Coil")
    expect tab.texts(css(".track-record")) == record
    expect club.ann.send(Server.reviews.record_of(coil)) is none
  })
}

test "only an expert deals with a report, and not with a newer one than they read" with scenarios {
  play(() => {
    club = new_club()
    (id, coil) = (club.ask("Misfire"), club.write("Coil", club.series.ke, 0, none))
    club.send(id, coil)
    club.report(id, coil)
    marking =
      Server.reviews.mark_reviewed(Seen.of(club.eve.send(Server.reviews.unreviewed(1)).cards[0].id))
    expect club.ann.send(marking) fails e and e.kind is :forbidden
    club.revise_range(coil, 1, none)
    club.report(id, coil)
    expect club.eve.send(marking) fails e and e.code == "changed_elsewhere"

    club.ann.send(Server.cars.remove(club.seen_tourer()))
    expect club.eve.send(Server.reviews.unreviewed(1)).cards.is_empty()
    expect club.eve.send(marking) fails e and e.message.contains("That report has gone.")
  })
}

test "a second report doesn't take the first one out of Review" with scenarios, test_tabs {
  play(() => {
    club = new_club()
    (id, coil) = (club.ask("Misfire"), club.write("Coil", club.series.ke, 0, none))
    club.send(id, coil)
    club.report(id, coil)
    club.swap_engine(stamp(club.series.ke, 20000))
    club.revise_range(coil, 1, none)
    club.ann.send(Server.feedback.report(id, club.seen_answer(coil), "It's too wide."))

    tab = club.eve.open_tab("/review")
    expect tab.texts(css(".reported"))
      == ["It didn't fit ann's engine, KE 12345", "It didn't fit ann's engine, KE 20000"]
    expect tab.texts(css("blockquote")) == ["It's too long.", "It's too wide."]

    // Those that have been dealt with don't come back with the next.
    tab.click("ann's report on Coil is dealt with")
    club.revise_range(coil, 2, none)
    club.report(id, coil)
    expect club.eve.open_tab("/review").texts(css("blockquote")) == ["It's too long."]
  })
}

test "a click on Dealt with doesn't cover a report that's made while it's on its way"
    with scenarios, test_tabs {
  play(() => {
    club = new_club()
    (id, coil) = club.ask_and_answer()
    club.report(id, coil)
    tab = club.eve.open_tab("/review")
    tab.set_network(:late_request(2s))
    tab.click("ann's report on Coil is dealt with")
    club.swap_engine(stamp(club.series.ke, 12900))
    club.report(id, coil)
    expect becomes_true(10s, () => tab.screen().contains("changed"))

    tab.set_network(:ok)
    tab.reload()
    expect tab.count(css(".report-card")) == 1
      and tab.texts(css(".reported"))
        == ["It didn't fit ann's engine, KE 12345", "It didn't fit ann's engine, KE 12900"]
    tab.click("ann's report on Coil is dealt with")
    expect tab.is_visible("Answers that didn't fit (0)")
  })
}

// Has Ann report one answer in each of so many questions, and returns the reasons, oldest first.
fn report_many(club: Club, count: Int) -> List<Text> {
  coil = club.write("Coil", club.series.ke, 0, none)
  List.filled_by(count, i => {
    (id, reason) = (club.ask("Misfire"), Text("Reason {i + 1}"))
    club.send(id, coil)
    club.ann.send(Server.feedback.report(id, club.seen_answer(coil), reason))
    reason
  })
}

test "Review shows 20 cards at a time, and the last can be reached without dealing with any"
    with scenarios, test_tabs {
  set_time_limit(2m)
  play(() => {
    club = new_club()
    reasons = report_many(club, 45)
    tab = club.eve.open_tab("/review")
    expect tab.is_visible("Answers that didn't fit (45)") and tab.is_visible("Review 45")
    expect tab.texts(css("blockquote")) == reasons[..20]
    tab.click("Next page")
    expect tab.texts(css("blockquote")) == reasons[20..40]
    tab.click("Next page")
    expect tab.texts(css("blockquote")) == reasons[40..]
    tab.click(css(".report-card:last-of-type button"))
    expect tab.is_visible("Answers that didn't fit (44)") and tab.is_visible("Review 44")
    expect tab.texts(css("blockquote")) == reasons[40..44]
  })
}

test "a page that's slow to come doesn't replace one that was chosen after it"
    with scenarios, test_tabs {
  set_time_limit(2m)
  play(() => {
    club = new_club()
    reasons = report_many(club, 41)
    tab = club.eve.open_tab("/review")
    tab.set_network(:late_reply(5s), only: "unreviewed")
    tab.click(css("nav button", text: "2"))
    tab.click(css("nav button", text: "3"))
    wait(30s)
    expect tab.texts(css("blockquote")) == reasons[40..]
  })
}

test "dealing with the last page's only card goes back a page" with scenarios, test_tabs {
  set_time_limit(2m)
  play(() => {
    club = new_club()
    reasons = report_many(club, 21)
    tab = club.eve.open_tab("/review?page={each(2, 3, Int.max_value())}")
    expect tab.texts(css("blockquote")) == reasons[20..]
    tab.click("ann's report on Coil is dealt with")
    expect tab.texts(css("blockquote")) == reasons[..20] and not tab.is_visible("Next page")
    expect club.eve.send(Server.reviews.unreviewed(Int.min_value())).page == 1

    _ = report_many(club, 1)
    expect becomes_true(15s, () => tab.is_visible("Answers that didn't fit (21)"))
    expect tab.texts(css("blockquote")) == reasons[..20]
  })
}

type CardCount = Int where 0 <= it <= 42
type Picks = List<u8> where it.size <= 4

// The answers are reported in another order than they were written in. A card that's reported again
// keeps its place, unless it had been dealt with.
test "Review's pages have each waiting card once, with the oldest first" (
  count: CardCount,
  dealt_with: Picks,
  reported_again: Picks,
) with scenarios {
  set_time_limit(5m)
  play(() => {
    club = new_club()
    answer_ids = ["A", "B", "C"].map(title => club.write(title, club.series.ke, 0, none))
    all = List.filled_by(count, i => (club.ask("Misfire"), copy answer_ids[2 - i % 3]))
    for (id, answer_id) in all {
      club.send(id, answer_id)
      club.report(id, answer_id)
    }

    var waiting = copy all
    for pick in dealt_with {
      if waiting.is_empty() { break }
      place = pick % waiting.size
      deal_with(club, club.eve.send(Server.reviews.unreviewed(place / 20 + 1)).cards[place % 20].id)
      _ = waiting.remove(place)
    }

    for i, pick in reported_again {
      if all.is_empty() { break }
      key = all[pick % all.size]
      club.revise_range(key.1, i + 1, none)
      club.report(key.0, key.1)
      if not waiting.has(key) { waiting.push(key) }
    }

    for page in 1..=max(1, waiting.size.ceil_div(20)) {
      found = club.eve.send(Server.reviews.unreviewed(page))
      expect (found.count, found.page) == (waiting.size, page)
      expect found.cards.map(it => (copy it.id.question_id, copy it.id.answer_id))
        == waiting[20 * (page - 1)..min(20 * page, waiting.size)]
    }
  })
}

// Ann's engine goes back and forth between two numbers, so two reports can be just alike.
type Step = swap_and_report | revise_and_report | open_review | deal_from_there | deal_afresh
type Steps = List<Step> where it.size <= 12

test "a report stays in Review, with its number, until it's dealt with from a screen that showed it" (
  steps: Steps,
) with scenarios {
  set_time_limit(2m)
  play(() => {
    club = new_club()
    (id, coil) = club.ask_and_answer()
    club.report(id, coil)
    var engine = 12345, screen = card_id(club), is_behind = false
    var waiting: List<Int> = [engine]
    for i, step in steps {
      match step {
        :swap_and_report | :revise_and_report => {
          if step is :swap_and_report {
            engine = if engine == 12345 { 12900 } else { 12345 }
            club.swap_engine(stamp(club.series.ke, engine))
          } else {
            club.revise_range(coil, i, 13000)
          }

          club.report(id, coil)
          waiting.push(engine)
          is_behind = true
        }
        :open_review => if not waiting.is_empty() {
          screen = card_id(club)
          is_behind = false
        }
        :deal_from_there => if is_behind {
          expect deal_with(club, screen) fails e and e.code == "changed_elsewhere"
        } else {
          deal_with(club, screen)
          waiting.clear()
        }
        :deal_afresh => if not waiting.is_empty() {
          deal_with(club, card_id(club))
          waiting.clear()
        }
      }

      reports =
        club.eve.send(Server.reviews.unreviewed(1)).cards.flat_map(card => copy card.reports)
      expect reports.map(it => Int(it.marking.stamp.number else 0)) == waiting
    }
  })
}

fn card_id(club: Club) -> ReportCardId { club.eve.send(Server.reviews.unreviewed(1)).cards[0].id }

fn deal_with(club: Club, id: ReportCardId) {
  club.eve.send(Server.reviews.mark_reviewed(Seen.of(id)))
}
