import calls { Edit }
import test_tabs { css }
import server/scenarios { Checkpoint, OutgoingCall, TestClient, checkpoint, wait }
import ./account { signed_in }
import ./book { Details }
import ./desk
import ./fixtures { joining, read_to, seen, wording, write_note }
import ./main { play }
import ./moving
import ./notes
import ./people { invited }
import ./reports
import ./state

// The ticket's circle. Liv is the admin, Cara is a librarian, and `note` is the id of Ann's note.
data Circle {
  liv: TestClient,
  cara: TestClient,
  ann: TestClient,
  bo: TestClient,
  cara_id: Text,
  ann_id: Text,
  bo_id: Text,
  note: Text,
  since: Checkpoint,
}

const drowning = "Only pretends to drown."

fn Circle.new(title: state.BookTitle = "Saltveien, første bok") -> Circle {
  liv = signed_in("admin")
  details = Details { title, author: "Marit Vik", chapters: 40 }
  _ = liv.send(Server.book.describe(Edit.of(none, some(details))))
  ((cara, cara_id), (ann, ann_id), (bo, bo_id)) =
    (invited("cara", :librarian), invited("ann"), invited("bo"))
  _ = bo.send(Server.account.rename(Edit.of("bo", "Bo")))
  for (reader, bookmark) in [(liv, 40), (cara, 40), (ann, 12), (bo, 11)] {
    read_to(reader, bookmark)
  }

  note = write_note(ann, "Aksel Berg", 3, drowning)
  Circle { liv, cara, ann, bo, cara_id, ann_id, bo_id, note, since: checkpoint() }
}

fn report(reader: TestClient, note_id: Str, belongs_in: state.Chapter? = none) {
  reader.send(Server.reports.send(seen(reader, note_id), belongs_in))
}

fn Circle.mails_to(self, name: Str) -> List<OutgoingCall> {
  @since.outgoing_calls("MAIL {name}@example.com")
}

// How many mails Liv and Cara have once these have had time to arrive. Nobody else may have any.
fn Circle.mail_counts(self, after: Duration = 20s) -> (Int, Int) {
  wait(after)
  (to_liv, to_cara) = (@mails_to("admin").size, @mails_to("cara").size)
  expect @since.outgoing_calls("MAIL").size == to_liv + to_cara
  (to_liv, to_cara)
}

fn Circle.on_desk(self) -> Int { @liv.send(Server.desk.work()).reported.size }

const link_lines = "\n\nThe librarian's desk:\nhttps://app.example/desk\n"

fn body_of(mail: OutgoingCall) -> Text { mail.body.replace("\r\n", "\n") }

test "each librarian gets her own mail, with a link to the desk" with scenarios, test_tabs {
  play(() => {
    circle = Circle()
    report(circle.bo, circle.note, 9)
    expect circle.mail_counts() == (1, 1)
    for (name, other) in [("admin", "cara"), ("cara", "admin")] {
      mail = circle.mails_to(name)[0]
      expect mail.header("subject") == "A note was reported in Saltveien, første bok"
      expect mail.contains("{name}@example.com") and not mail.contains("{other}@example.com")
      expect body_of(mail) == """
        Character: Aksel Berg
        Chapter: 3

        Only pretends to drown.

        Reported by: Bo
        Suggested chapter: 9

        The librarian's desk:
        https://app.example/desk

        """
    }

    expect circle.cara.open_tab("/desk").texts(css("#reported h3")) == ["Aksel Berg"]
  })
}

test "only a first report is mailed, and the next is a first once all have closed" with scenarios {
  play(() => {
    circle = Circle()
    Circle { liv, ann, bo, note, .. } = circle
    report(bo, note, 9)
    expect circle.mail_counts() == (1, 1)
    report(ann, note)
    report(bo, note, 10)
    expect circle.mail_counts() == (1, 1)

    liv.send(Server.reports.close(note, circle.bo_id))
    report(bo, note)
    expect circle.mail_counts() == (1, 1)

    for id in [circle.ann_id, circle.bo_id] { liv.send(Server.reports.close(note, id)) }
    report(bo, note)
    expect circle.mail_counts() == (2, 2)
    for name in ["admin", "cara"] {
      expect body_of(circle.mails_to(name)[1]).ends_with("\n\nReported by: Bo{link_lines}")
    }
  })
}

test "no mail goes to the reporter, a disabled librarian or a former one" with scenarios {
  play(() => {
    circle = Circle()
    Circle { liv, cara, bo, cara_id, note, .. } = circle
    report(cara, note)
    expect circle.mail_counts() == (1, 0)
    liv.send(Server.reports.close(note, cara_id))
    liv.send(
      each(Server.people.set_disabled(cara_id, true), Server.people.set_role(cara_id, :reader))
    )
    report(bo, note)
    expect circle.mail_counts() == (2, 0)
  })
}

test "a report that's refused isn't mailed" with scenarios {
  play(() => {
    circle = Circle()
    expect report(circle.bo, circle.note, 2) fails e
      and e.message == "Choose a chapter after 3, or leave this blank."
    expect circle.mail_counts() == (0, 0)
  })
}

test "a librarian hears nothing of a note beyond her bookmark, even once she gets there"
    with scenarios {
  play(() => {
    circle = Circle()
    bookmark = each(0, 2, 3)
    read_to(circle.cara, bookmark)
    report(circle.bo, circle.note, 9)
    expected = (1, if bookmark == 3 { 1 } else { 0 })
    expect circle.mail_counts() == expected
    read_to(circle.cara, 40)
    expect circle.mail_counts(after: 30m) == expected
  })
}

test "a mail goes by where a note has been moved, and gives no name that isn't the note's own"
    with scenarios {
  play(() => {
    circle = Circle()
    Circle { liv, ann, .. } = circle
    bay = notes.Wording { ..joining("Saltvik", "The Bay", 2, "Hides a boat."), kind: :place }
    id = ann.send(Server.notes.write(none, bay)).id
    _ = ann.send(Server.notes.write(none, notes.Wording { ..bay, name: "The Grave", chapter: 12 }))
    liv.send(Server.moving.move(seen(liv, id), 6))
    read_to(circle.cara, 5)
    report(circle.bo, id)
    expect circle.mail_counts() == (1, 0)
    expect body_of(circle.mails_to("admin")[0])
      == "Place: Saltvik\nAlso known as: The Bay\nChapter: 6\n\nHides a boat.\n\nReported by: Bo{link_lines}"
  })
}

test "no title or note can keep a mail from being sent, or add to its headers" with scenarios {
  play(() => {
    circle = Circle("Salt\r\nBcc: bo@example.com")
    text = each(Text("a\u{0}b\u{1b}c\u{7f}d\u{85}e"), "a\rb\n.\r\nQUIT", "𝔄".repeat(500))
    report(
      circle.bo,
      write_note(circle.ann, "A\u{0}\rB", 3, state.NoteText.of(text) else panic("it fits")),
    )
    expect circle.mail_counts() == (1, 1)
    mail = circle.mails_to("cara")[0]
    expect mail.header("subject").ends_with(" Bcc: bo@example.com")
    expect body_of(mail).ends_with("Reported by: Bo{link_lines}")
  })
}
