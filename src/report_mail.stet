// The mail that tells a librarian of a reported note. A job holds only ids, and each try looks up
// the rest, since the report, the note and the librarian may all have changed while it waited.
import error
import json { Json }
import logging
import smtp
import server/jobs
import server/mail
import server/members { Members }
import server/rules
import server/saved_state { Tx }
import ./account
import ./mail_settings { Mailer }
import ./roles { Role }
import ./state { CountedMail, database, Reported, ReportRef, State }

pub data Delivery { librarian_id: Text, report: ReportRef }

pub Delivery is Json { is_saved = true }

data Deliveries {}

Deliveries is jobs.Queue {
  name = "report mails"
  Value = Delivery
}

// Call this in the change that saves a note's first report.
pub fn queue(edit db: State, edit tx: Tx, report: ReportRef) {
  claim succeeds
  claim db.keeps_recent_mails(old db, old tx.now)

  for member in tx.members.list().items {
    invariant db.keeps_recent_mails(old db, tx.now) and tx.now == old tx.now

    if db.reserve_mail(member, report, tx.now) {
      Deliveries {}.add(edit tx, member.id, Delivery { librarian_id: member.id, report })
    }
  }
}

// ## What it says

pub data Letter { to: Text, subject: Text, text: Text }

// Returns none if she's no longer to get it.
pub fn letter_for(db: State, accounts: Members, delivery: Delivery) -> Letter? {
  claim (result is not none)
    == (db.book is not none
      and accounts.get(delivery.librarian_id) is some(member)
      and db.reported_to(member, delivery.report) is not none)

  librarian = try accounts.get(delivery.librarian_id)
  reported = try db.reported_to(librarian, delivery.report)
  Letter {
    to: librarian.name,
    subject: "A note was reported in {try db.book?.title}",
    text: describe(reported, account.name_of(db, delivery.report.reporter_id)),
  }
}

fn describe(reported: Reported, reporter: Str) -> Text {
  Reported { note, belongs_in } = reported
  var text = "{note.kind.label}: {note.name}\n"
  if note.other_name is some(other) { text.add("Also known as: {other}\n") }
  text.add("Chapter: {note.chapter()}\n\n{note.text}\n\nReported by: {reporter}\n")
  if belongs_in is some(chapter) { text.add("Suggested chapter: {chapter}\n") }
  text
}

// ## Sending it

// Sends until the server stops. If mail isn't set up, the jobs wait for a start when it is.
pub fn send_queued() {
  (mailer, site_url) = (mail_settings.mailer(), mail_settings.site_url()) catch e {
    logging.warn("librarians won't hear of reports until mail can be sent: {e}")
    return
  }

  desk: Href = "{site_url}/desk"
  Deliveries {}.run(
    database,
    :one_peer,
    job => try_to_send(mailer, desk, job),
    finish,
    options: jobs.Options { give_up: :not_ever },
  )
}

// Returns false if the mail is dropped, and fails if it's to be tried again.
fn try_to_send(mailer: Mailer, desk: Href, job: jobs.Job<Delivery>) -> Bool {
  Delivery { librarian_id, report } = job.value
  counted = database.state().counted_mail(librarian_id, report) else return false
  letter = letter_for(database.state(), database.members(), job.value) else return false
  address = smtp.Address.parse_international(letter.to)
    else fail jobs.give_up(error.other("the librarian's address isn't valid"))
  message = smtp.Mail {
    sender: smtp.Mailbox { name: "", address: mailer.sender },
    to: [smtp.Mailbox { name: "", address }],
    subject: letter.subject,
    text: "{letter.text}\nThe librarian's desk:\n{desk}\n",
  }

  // With the key, her mailbox can hide a second copy, which is as well even if it's worded anew.
  var is_released = false
  verdict = mail.try_send_smtp_if(mailer.relay, job.idempotency_key, message, () => {
    is_released =
      database.change(rules.no_caller(), (db, tx) => release(edit db, tx, job.value, letter))
    is_released
  })

  // The relay has refused it after all, so this try doesn't count.
  if is_released and verdict is not :done(_) | :outcome_unknown(_) {
    database.change(rules.no_caller(), (db, _) => db.update_mail(librarian_id, counted))
  }

  jobs.require_sent(verdict)
  true
}

// Says whether the relay may have the letter's last line, which it can take a minute to be ready
// for. The mail counts as sent from here, since a crash could leave that unknown.
fn release(edit db: State, tx: Tx, delivery: Delivery, letter: Letter) -> Bool {
  // It never goes to someone who isn't a librarian by then, or for whom it would be a spoiler.
  claim if result {
    tx.members.get(delivery.librarian_id) is some(member)
      and letter.to == member.name
      and member.role >= Role.librarian.rank()
      and not member.disabled
      and (old db).known(member.id, delivery.report.note_id) is not none
  }

  claim if result {
    db.counted_mail(delivery.librarian_id, delivery.report)?.sent_at == tx.now
  }

  counted = db.counted_mail(delivery.librarian_id, delivery.report) else return false
  if letter_for(db, tx.members, delivery) != letter { return false }
  db.update_mail(delivery.librarian_id, CountedMail { ..counted, sent_at: tx.now })
  true
}

fn finish(edit db: State, edit tx: Tx, delivery: Delivery, was_sent: Bool) {
  counted = db.counted_mail(delivery.librarian_id, delivery.report) else return
  sent_at = if was_sent { some(tx.now) } else { counted.sent_at }
  db.update_mail(delivery.librarian_id, CountedMail { ..counted, is_waiting: false, sent_at })
}
