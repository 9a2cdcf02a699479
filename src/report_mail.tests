import calls { Edit }
import tasks
import test_tabs { css, open_tab }
import server/scenarios {
  Checkpoint, OutgoingCall, PeerResponse, TestClient, becomes_true, checkpoint, day, kill,
  move_clock, set_peer, start, wait,
}
import ./account { sign_in_by_form, signed_in }
import ./book { Details }
import ./desk
import ./fixtures {
  invited_at, joining, move_note, read_to, report_note, revise_note, seen, take_name, wording,
  write_note,
}
import ./main { play, usual_settings }
import ./notes
import ./people { invited }
import ./reports
import ./state

// Two librarians, of whom Liv is the admin, and two readers. `note` is the id of Ann's note.
data Circle {
  liv: TestClient,
  cara: TestClient,
  ann: TestClient,
  bo: TestClient,
  cara_id: Text,
  ann_id: Text,
  bo_id: Text,
  note: Text,
  since: Checkpoint,
}

const drowning = "Only pretends to drown."

fn Circle.new(title: state.BookTitle = "Saltveien, første bok") -> Circle {
  liv = signed_in("admin")
  details = Details { title, author: "Marit Vik", chapters: 40 }
  _ = liv.send(Server.book.describe(Edit.of(none, some(details))))
  read_to(liv, 40)
  ((cara, cara_id), (ann, ann_id), (bo, bo_id)) =
    (invited_at("cara", 40, :librarian), invited_at("ann", 12), invited_at("bo", 11))
  take_name(bo, "Bo")
  note = write_note(ann, "Aksel Berg", 3, drowning)
  Circle { liv, cara, ann, bo, cara_id, ann_id, bo_id, note, since: checkpoint() }
}

fn Circle.mails_to(self, name: Str) -> List<OutgoingCall> {
  @since.outgoing_calls("MAIL {name}@example.com")
}

// How many mails Liv and Cara have once these have had time to arrive. Nobody else may have any.
fn Circle.mail_counts(self, after: Duration = 20s) -> (Int, Int) {
  wait(after)
  (to_liv, to_cara) = (@mails_to("admin").size, @mails_to("cara").size)
  expect @since.outgoing_calls("MAIL").size == to_liv + to_cara
  (to_liv, to_cara)
}

fn Circle.on_desk(self) -> Int { @liv.send(Server.desk.work()).reported.size }

const link_lines = "\n\nThe librarian's desk:\nhttps://app.example/desk\n"

fn body_of(mail: OutgoingCall) -> Text { mail.body.replace("\r\n", "\n") }

test "each librarian gets her own mail, with a link to the desk" with scenarios, test_tabs {
  play(() => {
    circle = Circle()
    report_note(circle.bo, circle.note, 9)
    expect circle.mail_counts() == (1, 1)
    for (name, other) in [("admin", "cara"), ("cara", "admin")] {
      mail = circle.mails_to(name)[0]
      expect mail.header("subject") == "A note was reported in Saltveien, første bok"
      expect mail.contains("{name}@example.com") and not mail.contains("{other}@example.com")
      expect body_of(mail) == """
        Character: Aksel Berg
        Chapter: 3

        Only pretends to drown.

        Reported by: Bo
        Suggested chapter: 9

        The librarian's desk:
        https://app.example/desk

        """
    }

    // She may not have signed in for weeks.
    tab = open_tab("/desk")
    sign_in_by_form(tab, "cara", "a-password")
    expect tab.texts(css("#reported h3")) == ["Aksel Berg"]
  })
}

test "only a first report is mailed, and the next is a first once all have closed" with scenarios {
  play(() => {
    circle = Circle()
    Circle { liv, ann, bo, note, .. } = circle
    report_note(bo, note, 9)
    expect circle.mail_counts() == (1, 1)
    report_note(ann, note)
    report_note(bo, note, 10)
    expect circle.mail_counts() == (1, 1)

    liv.send(Server.reports.close(note, circle.bo_id))
    report_note(bo, note)
    expect circle.mail_counts() == (1, 1)

    for id in [circle.ann_id, circle.bo_id] { liv.send(Server.reports.close(note, id)) }
    report_note(bo, note)
    expect circle.mail_counts() == (2, 2)
    for name in ["admin", "cara"] {
      expect body_of(circle.mails_to(name)[1]).ends_with("\n\nReported by: Bo{link_lines}")
    }
  })
}

test "no mail goes to the reporter, a disabled librarian or a former one" with scenarios {
  play(() => {
    circle = Circle()
    Circle { liv, cara, bo, cara_id, note, .. } = circle
    report_note(cara, note)
    expect circle.mail_counts() == (1, 0)
    liv.send(Server.reports.close(note, cara_id))
    liv.send(
      each(Server.people.set_disabled(cara_id, true), Server.people.set_role(cara_id, :reader))
    )
    report_note(bo, note)
    expect circle.mail_counts() == (2, 0)
  })
}

test "a report that's refused isn't mailed" with scenarios {
  play(() => {
    circle = Circle()
    expect report_note(circle.bo, circle.note, 2) fails e
      and e.message == "Choose a chapter after 3, or leave this blank."
    expect circle.mail_counts() == (0, 0)
  })
}

test "a librarian hears nothing of a note beyond her bookmark, even once she gets there"
    with scenarios {
  play(() => {
    circle = Circle()
    bookmark = each(0, 2, 3)
    read_to(circle.cara, bookmark)
    report_note(circle.bo, circle.note, 9)
    expected = (1, if bookmark == 3 { 1 } else { 0 })
    expect circle.mail_counts() == expected
    read_to(circle.cara, 40)
    expect circle.mail_counts(after: 30m) == expected
  })
}

test "a mail goes by where a note has been moved, and gives no name that isn't the note's own"
    with scenarios {
  play(() => {
    circle = Circle()
    Circle { liv, ann, .. } = circle
    bay = notes.Wording { ..joining("Saltvik", "The Bay", 2, "Hides a boat."), kind: :place }
    id = ann.send(Server.notes.write(none, bay)).id
    _ = ann.send(Server.notes.write(none, notes.Wording { ..bay, name: "The Grave", chapter: 12 }))
    move_note(liv, id, 6)
    read_to(circle.cara, 5)
    report_note(circle.bo, id)
    expect circle.mail_counts() == (1, 0)
    expect body_of(circle.mails_to("admin")[0])
      == "Place: Saltvik\nAlso known as: The Bay\nChapter: 6\n\nHides a boat.\n\nReported by: Bo{link_lines}"
  })
}

test "no title or note can keep a mail from being sent, or add to its headers" with scenarios {
  play(() => {
    circle = Circle("Salt\r\nBcc: bo@example.com")
    text = each(Text("a\u{0}b\u{1b}c\u{7f}d\u{85}e"), "a\rb\n.\r\nQUIT", "𝔄".repeat(500))
    report_note(
      circle.bo,
      write_note(circle.ann, "A\u{0}\rB", 3, state.NoteText.of(text) else panic("it fits")),
    )
    expect circle.mail_counts() == (1, 1)
    mail = circle.mails_to("cara")[0]
    expect mail.header("subject").ends_with(" Bcc: bo@example.com")
    expect body_of(mail).ends_with("Reported by: Bo{link_lines}")
  })
}

// ## When mail can't be sent

// Longer than the longest wait between two tries.
const retry_time = 15m

fn Circle.texts_to(self, name: Str) -> List<Text> {
  @mails_to(name).map(mail => Text(body_of(mail).lines()[3]))
}

test "a mail outlasts an outage and a restart, unless its report has closed" with scenarios {
  play(() => {
    circle = Circle()
    Circle { ann, bo, bo_id, note, .. } = circle
    second = write_note(ann, "Aksel Berg", 3, "Has a second boat.")
    set_peer("smtp", :down)
    for id in [note, second] { report_note(bo, id) }
    expect circle.on_desk() == 2
    bo.send(Server.reports.close(second, bo_id))
    wait(each(1s, day * 5))
    kill()
    set_peer("smtp", :ok)
    start([])
    expect circle.mail_counts(after: retry_time) == (1, 1)
    expect circle.texts_to("admin") == [drowning] and circle.texts_to("cara") == [drowning]
  })
}

test "with no mail set up, a report gets the usual answer, and its mail waits" with scenarios {
  play(() => {
    circle = Circle()
    reporting = Server.reports.send(seen(circle.bo, circle.note), 9)
    usual = circle.bo.post_call(reporting)
    expect circle.mail_counts() == (1, 1)
    circle.bo.send(Server.reports.close(circle.note, circle.bo_id))

    // With no settings at all, a test's build prints its mail. test/report_mail.py covers that.
    start([each(Text("SMTP="), "MAIL_FROM=", "SITE_URL=")])
    reply = circle.bo.post_call(reporting)
    expect (reply.status(), reply.body) == (200, usual.body) and circle.on_desk() == 1
    expect circle.mail_counts(after: retry_time) == (1, 1)
    start(usual_settings())
    expect circle.mail_counts() == (2, 2)
  })
}

type Mishap = dismissed | removed | moved_later | revised_later | bookmark_back | demoted | disabled

// Returns how many mails Liv is still to get about Bo's report. Cara is at 5, and is to get none.
fn Circle.undergo(self, mishap: Mishap) -> Int {
  match mishap {
    :dismissed => @liv.send(Server.reports.close(@note, @bo_id))
    :removed => @ann.send(Server.notes.remove(seen(@ann, @note)))
    :moved_later => move_note(@liv, @note, 6)
    :revised_later => revise_note(@ann, @note, wording("Aksel Berg", 6, drowning))
    :bookmark_back => read_to(@cara, 2)
    :demoted => @liv.send(Server.people.set_role(@cara_id, :reader))
    :disabled => @liv.send(Server.people.set_disabled(@cara_id, true))
  }

  if mishap is :dismissed | :removed { 0 } else { 1 }
}

test "a waiting mail is dropped if its librarian is no longer to see the report" with scenarios {
  play(() => {
    circle = Circle()
    read_to(circle.cara, 5)
    set_peer("smtp", :down)
    report_note(circle.bo, circle.note, 9)
    wait(5s)
    to_liv = circle.undergo(each(Mishap.all))
    set_peer("smtp", :ok, optional: true)
    expect circle.mail_counts(after: retry_time) == (to_liv, 0)
  })
}

test "a waiting mail says what's so when it's sent, and isn't revived by a new report"
    with scenarios {
  play(() => {
    circle = Circle()
    Circle { ann, bo, bo_id, note, .. } = circle
    set_peer("smtp", :down)
    report_note(bo, note, 9)
    story = each("changed", "made again", "made again after Ann's")
    if story == "made again after Ann's" { report_note(ann, note) }
    if story != "changed" { bo.send(Server.reports.close(note, bo_id)) }
    report_note(bo, note, 10)
    wait(5s)
    set_peer("smtp", :ok, optional: true)
    count = if story == "made again after Ann's" { 0 } else { 1 }
    expect circle.mail_counts(after: retry_time) == (count, count)
    expect circle.mails_to("cara").all(mail => mail.contains("Suggested chapter: 10"))
  })
}

test "a relay that refuses a mail or is slow to confirm it gets it once" with scenarios {
  play(() => {
    circle = Circle()
    (restarts, delay) = each((false, 5m), (true, 20s))  // A shutdown waits for 25 s.
    set_peer("smtp", each(PeerResponse.status(451), :status(550), :slow(delay)))
    report_note(circle.bo, circle.note)
    wait(5s)
    set_peer("smtp", :ok)
    if restarts { start([]) }
    expect circle.mail_counts(after: retry_time) == (1, 1)
  })
}

test "a mail that may have been sent is repeated under the same id" with scenarios {
  play(() => {
    circle = Circle()
    relay = each(PeerResponse.drop, :slow(5m))
    set_peer("smtp", relay)
    report_note(circle.bo, circle.note)
    expect becomes_true(20s, () => circle.since.outgoing_calls("MAIL").size >= 2)
    set_peer("smtp", :ok)
    if relay is :slow(_) { start([]) }
    expect circle.mail_counts(after: retry_time) == (2, 2)
    ids = ["admin", "cara"].map(name => circle.mails_to(name).map(it => it.header("message-id")))
    expect ids.all(it => it[0] == it[1]) and ids[0] != ids[1]
  })
}

test "of several reports on a note at once, one is mailed" with scenarios {
  play(() => {
    circle = Circle()
    reporting = Server.reports.send(seen(circle.bo, circle.note), none)
    readers = [circle.ann, circle.bo, circle.bo]
    simulate(only: [], () => {
      expect tasks.map_index(3, i => readers[i].post_call(reporting).status()) == [200, 200, 200]
    })

    expect circle.mail_counts() == (1, 1)
  })
}

test "whatever fails, a saved report is mailed, and any second copy has the first one's id"
    with scenarios {
  set_time_limit(5m)
  play(() => {
    circle = Circle()
    reporting = Server.reports.send(seen(circle.bo, circle.note), 9)
    reply = simulate(() => {
      sent = circle.cara.post_call(reporting)
      wait(1s)
      sent
    })

    if reply.end is :status(200) { expect circle.on_desk() == 1 }
    wait(retry_time, jumps: 5)
    ids = circle.mails_to("admin").map(mail => mail.header("message-id"))
    expect Set.of(ids).size == circle.on_desk()
    expect circle.since.outgoing_calls("MAIL").size == ids.size
  })
}

// ## Ten a day

// Returns the ids of these notes, whose texts are their numbers.
fn Circle.write_numbered(self, count: Size) -> List<Text> {
  List.filled_by(count, i => write_note(@ann, "Aksel Berg", 3, "{i}"))
}

fn Circle.numbers_to(self, name: Str) -> List<Int> {
  @texts_to(name).map(text => text.to_int() else panic("it isn't numbered")).sorted()
}

const first_ten: List<Int> = [0, 1, 2, 3, 4, 5, 6, 7, 8, 9]

test "a librarian is mailed a reader's first ten reports in 24 hours, and never the rest"
    with scenarios {
  play(() => {
    circle = Circle()
    ids = circle.write_numbered(14)
    gap = each(0s, 4m)
    for id in ids[..12] {
      report_note(circle.bo, id)
      if gap > 0s { wait(gap) }
    }

    expect circle.on_desk() == 12 and circle.mail_counts() == (10, 10)
    report_note(circle.ann, ids[12])
    expect circle.mail_counts() == (11, 11)
    wait(25h)
    report_note(circle.bo, ids[13])
    expect circle.mail_counts() == (12, 12)
    for name in ["admin", "cara"] { expect circle.numbers_to(name) == first_ten + [12, 13] }
  })
}

test "a mail counts for 24 hours, through a restart and though its report is withdrawn"
    with scenarios {
  play(() => {
    circle = Circle()
    Circle { bo, bo_id, note, .. } = circle
    for (pause, tries, total) in [(0s, 1, 1), (20h, 11, 10), (230m, 1, 10), (10m, 3, 11)] {
      kill()
      move_clock(pause)
      start([])
      for _ in 0..tries {
        report_note(bo, note)
        wait(1s)
        bo.send(Server.reports.close(note, bo_id))
      }

      expect circle.mail_counts() == (total, total)
    }
  })
}

test "an outage doesn't save up more than ten mails, and they count from when they're sent"
    with scenarios {
  play(() => {
    circle = Circle()
    ids = circle.write_numbered(14)
    set_peer("smtp", :down)
    for id in ids[..11] { report_note(circle.bo, id) }
    wait(25h)
    report_note(circle.bo, ids[11])
    set_peer("smtp", :ok)
    expect circle.mail_counts(after: 23h) == (10, 10)
    report_note(circle.bo, ids[12])
    expect circle.mail_counts(after: 2h) == (10, 10)
    report_note(circle.bo, ids[13])
    expect circle.mail_counts() == (11, 11) and circle.numbers_to("cara") == first_ten + [13]
  })
}

test "a mail that's dropped unsent doesn't count, and one that may have been sent does"
    with scenarios {
  play(() => {
    circle = Circle()
    Circle { cara, cara_id, note, .. } = circle
    relay = each(PeerResponse.down, :drop, :slow(10s))
    for _ in 0..9 {
      report_note(cara, note)
      wait(1s)
      cara.send(Server.reports.close(note, cara_id))
    }

    set_peer("smtp", relay)
    report_note(cara, note)
    wait(200ms)
    cara.send(Server.reports.close(note, cara_id))
    set_peer("smtp", :ok)
    report_note(cara, note, 9)
    expect circle.mail_counts(after: retry_time) == (10, 0)
    expect circle.mails_to("admin")[9].contains("Suggested chapter: 9") == (relay is :down)
  })
}

test "each librarian has her own ten mails, which notes beyond her bookmark don't use up"
    with scenarios {
  play(() => {
    circle = Circle()
    read_to(circle.cara, 3)
    for _ in 0..10 {
      report_note(circle.bo, write_note(circle.ann, "Holm", 4, "Did it."))
    }

    report_note(circle.bo, circle.note)
    expect circle.mail_counts() == (10, 1) and circle.texts_to("cara") == [drowning]
  })
}

test "reports that are made at once can't get past the limit of ten mails" with scenarios {
  play(() => {
    circle = Circle()
    reporting = circle.write_numbered(12).map(id => Server.reports.send(seen(circle.bo, id), none))
    for call in reporting[..9] { circle.bo.send(call) }
    simulate(only: [], () => {
      _ = tasks.map_index(3, i => circle.bo.post_call(reporting[9 + i]))
    })

    expect circle.on_desk() == 12 and circle.mail_counts() == (10, 10)
  })
}
