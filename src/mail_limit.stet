// Keeps one reader's reports from flooding a librarian with mail. A mail takes one of ten places
// when it's queued, and keeps it until 24 hours after it's sent, so an outage can't save up more.
part of state

const mails_per_day = 10

// `sent_at` is also set for a mail that only may have been sent, which is then still waiting.
pub data CountedMail { report: ReportRef, is_waiting: Bool = true, sent_at: Moment? = none }

type CountedMails = List<CountedMail> where it.size <= mails_per_day

fn CountedMail.is_recent(self, now: Moment) -> Bool { @sent_at is some(time) and now - time < 24h }

// Returns false if she's not to be mailed about this report, or its reporter has no place left.
pub fn State.reserve_mail(edit self, member: Member, report: ReportRef, now: Moment) -> Bool {
  claim @keeps_recent_mails(old self, now)
  claim if result { @counted_mail(member.id, report) is not none }

  spec taken = ((old @report_mails).row((member.id, report.reporter_id)) else []).count(it => {
    (it.sent_at is some(time) and now - time < 24h)
      or (it.is_waiting and (old self).reported_to(member, it.report) is not none)
  })

  claim result == ((old self).reported_to(member, report) is not none and taken < 10)

  if @reported_to(member, report) is none { return false }
  key = (member.id, report.reporter_id)
  var counted = (@report_mails.get(key) else []).filter(it => {
    it.is_recent(now) or (it.is_waiting and @reported_to(member, it.report) is not none)
  })

  if counted.size >= mails_per_day { return false }
  counted.push(CountedMail { report })
  @report_mails.put(key, counted)
  true
}

// Returns none if the mail has lost its place, and so mustn't be sent.
pub fn State.counted_mail(self, librarian_id: Str, report: ReportRef) -> CountedMail? {
  counted = try @report_mails.get((librarian_id, report.reporter_id))
  counted.first_where(it => it.report == report)
}

pub fn State.update_mail(edit self, librarian_id: Str, take updated: CountedMail) {
  key = (librarian_id, updated.report.reporter_id)
  counted = @report_mails.get(key) else return
  @report_mails.put(key, counted.map(it => if it.report == updated.report { updated } else { it }))
}

// Nothing but the mails has changed, and each that was sent in the last 24 hours keeps its place.
pub spec fn State.keeps_recent_mails(self, before: State, now: Moment) -> Bool {
  identical(self, State { ..before, report_mails: @report_mails }) and every key: (Text, Text) {
    every mail in before.report_mails.row(key) else [] {
      if mail.sent_at is some(time) and now - time < 24h {
        (@report_mails.row(key) else []).has(mail)
      }
    }
  }
}
