// Mail that tells a member to look at their question. It has only a link, since a question may
// quote their numbers, and others may read their mail.
import json { Json }
import smtp
import server/backend { Tx }
import server/jobs
import server/mail
import ./mail_settings { Mailer }
import ./state { database, Answer, State }

pub table News | subject: Str {
  replied      | "An expert has replied to your question"
  revised      | "An answer that you were sent has been revised"
  withdrawn    | "An answer that you were sent has been withdrawn"
  put_back     | "An answer that you were sent has been put back, and may have changed"
}

pub News is Json { is_saved = true }

data Notice { question_id: Text, news: News }

Notice is Json { is_saved = true }

data Notices {}

Notices is jobs.Queue {
  name = "notices"
  Value = Notice
}

pub fn tell_of_reply(edit tx: Tx, question_id: Str) {
  Notices {}.add(edit tx, question_id, Notice { question_id, news: :replied })
}

// Filing is no news, and nor is a revision while the answer is withdrawn.
pub fn news_of_change(was: Answer, now: Answer) -> News? {
  match (was.is_withdrawn, now.is_withdrawn) {
    (false, true) => :withdrawn
    (true, false) => :put_back
    (false, false) if now.revision != was.revision => :revised
    else => none
  }
}

// This includes questions that were closed long ago, whose askers may still be following the
// advice.
pub fn tell_of_change(db: State, edit tx: Tx, answer_id: Str, news: News) {
  for (question_id, _) in db.posts.all_with_key(it => it.answer, answer_id).keys() {
    Notices {}.add(edit tx, answer_id, Notice { question_id, news })
  }
}

// Sends the notices until the server stops. If the settings are wrong, account_mail logs that.
pub fn send_all() {
  (mailer, site_url) = (mail_settings.mailer(), mail_settings.site_url()) catch _ { return }
  Notices {}.run_calls(
    database,
    :one_peer,
    job => send(mailer, site_url, job.value, job.idempotency_key),
  )
}

fn send(mailer: Mailer, site_url: Href, notice: Notice, key: Str) {
  asker_id = database.state().questions.get(notice.question_id)?.owner else return
  asker = database.members().get(asker_id) else return
  if asker.disabled { return }
  address = smtp.Address.parse_international(asker.name) else return
  link: Href = "{site_url}/questions/{notice.question_id}"
  message = smtp.Mail {
    sender: smtp.Mailbox { name: "", address: mailer.sender },
    to: [smtp.Mailbox { name: "", address }],
    subject: notice.news.subject,
    text: "{notice.news.subject}. Read more at the club's technical desk:\n\n{link}\n",
  }

  with mail.Transport = mailer.relay { jobs.require_sent(mail.try_send(key, message)) }
}
