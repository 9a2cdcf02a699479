// The mail that tells a librarian of a reported note. A job holds only ids, and each try looks up
// the rest, since the report, the note and the librarian may all have changed while it waited.
import error
import json { Json }
import logging
import smtp
import server/jobs
import server/mail
import server/members { Members }
import server/saved_state { Tx }
import ./account
import ./mail_settings { Mailer }
import ./state { database, Reported, ReportRef, State }

pub data Delivery { librarian_id: Text, report: ReportRef }

pub Delivery is Json { is_saved = true }

data Deliveries {}

Deliveries is jobs.Queue {
  name = "report mails"
  Value = Delivery
}

// Call this in the change that saves a note's first report.
pub fn queue(db: State, edit tx: Tx, report: ReportRef) {
  for member in tx.members.list().items {
    if db.reported_to(member, report) is not none {
      Deliveries {}.add(edit tx, member.id, Delivery { librarian_id: member.id, report })
    }
  }
}

// ## What it says

pub data Letter { to: Text, subject: Text, text: Text }

// Returns none if she's no longer to get it.
pub fn letter_for(db: State, accounts: Members, delivery: Delivery) -> Letter? {
  librarian = try accounts.get(delivery.librarian_id)
  reported = try db.reported_to(librarian, delivery.report)
  Letter {
    to: librarian.name,
    subject: "A note was reported in {try db.book?.title}",
    text: describe(reported, account.name_of(db, delivery.report.reporter_id)),
  }
}

fn describe(reported: Reported, reporter: Str) -> Text {
  Reported { note, belongs_in } = reported
  var text = "{note.kind.label}: {note.name}\n"
  if note.other_name is some(other) { text.add("Also known as: {other}\n") }
  text.add("Chapter: {note.chapter()}\n\n{note.text}\n\nReported by: {reporter}\n")
  if belongs_in is some(chapter) { text.add("Suggested chapter: {chapter}\n") }
  text
}

// ## Sending it

// Sends until the server stops. If mail isn't set up, the jobs wait for a start when it is.
pub fn send_queued() {
  (mailer, site_url) = (mail_settings.mailer(), mail_settings.site_url()) catch e {
    logging.warn("librarians won't hear of reports until mail can be sent: {e}")
    return
  }

  desk: Href = "{site_url}/desk"
  Deliveries {}.run_calls(
    database,
    :one_peer,
    job => try_to_send(mailer, desk, job),
    options: jobs.Options { give_up: :not_ever },
  )
}

fn try_to_send(mailer: Mailer, desk: Href, job: jobs.Job<Delivery>) {
  letter = letter_for(database.state(), database.members(), job.value) else return
  address = smtp.Address.parse_international(letter.to)
    else fail jobs.give_up(error.other("the librarian's address isn't valid"))
  message = smtp.Mail {
    sender: smtp.Mailbox { name: "", address: mailer.sender },
    to: [smtp.Mailbox { name: "", address }],
    subject: letter.subject,
    text: "{letter.text}\nThe librarian's desk:\n{desk}\n",
  }

  // With the key, her mailbox can hide a second copy, which is as well even if it's worded anew.
  verdict = mail.try_send_smtp_if(mailer.relay, job.idempotency_key, message, () => {
    // A slow relay may have taken a minute to get this far.
    letter_for(database.state(), database.members(), job.value) == letter
  })

  jobs.require_sent(verdict)
}
