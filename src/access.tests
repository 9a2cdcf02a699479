import calls { Edit, ExportCall, Seen }
import server/access_test { Customer }
import server/scenarios { TestClient, anonymous }
import server/two_worlds
import ./account { joined, signed_in }
import ./early_names
import ./fixtures {
  another_ann, invited_at, join_names, move_note, open_library, read_to, reader_at, replace_note,
  report_note, seen, tag_for, wording, write_note,
}
import ./left_behind
import ./main { play }
import ./moving
import ./notes { Version, Wording }
import ./people { invited }
import ./removals { remove_work_of }
import ./replacements
import ./reports
import ./entries
import ./separate_names
import ./writers

// This fails if a user can see or change what's another's, or use what's only for staff. It finds
// each export by itself. What the whole circle is meant to share is listed here.
test "each route keeps users apart" with scenarios {
  set_time_limit(5m)
  access_test.run(play, set_up_users, [
    :shared("/_calls/account/join"),
    :shared("/_calls/reset/*"),
    :shared("/_calls/book/details /_calls/chapters/* /_calls/circle/readers"),
    :shared(
      "/_calls/entries/* /_calls/search/* /_calls/early_names/* /_calls/notes/whereabouts /_calls/replacements/*"
    ),
    :shared("/_calls/separate_names/*"),
    :shared("/_calls/reports/send"),
    :shared_input("POST /_calls/reports/close", "note_id"),
    :shared_input("POST /_calls/notes/write", "replaces"),
  ])
}

// The test above lets a `:shared` route send anything. This one plays a scene twice, changing only
// a secret, and fails if any route then sends an outsider something different.
test "only staff can tell what a member's email address is" with scenarios {
  set_time_limit(5m)
  two_worlds.run(play, worlds => {
    (admin, (bo, _)) = (signed_in("admin"), invited("bo"))
    _ = worlds.secretly_either(
      owner: admin,
      outsiders: [bo, anonymous()],
      () => admin.post_call(Server.people.invite("Ann", "ann@example.com", :reader)),
      () => admin.post_call(Server.people.invite("Ann", "amy@example.com", :reader)),
    )
  })
}

// The outsiders try every word from the scene, which has her password, so they could sign in as
// her.
test "only staff can tell what a writer's address is, even from her note" with scenarios {
  set_time_limit(5m)
  two_worlds.run(
    play,
    worlds => {
      (admin, cara) = (open_library(), reader_at("cara", 5))
      writing = Server.notes.write(none, wording("Eva", 2, "Sews."))
      _ = worlds.secretly_either(
        owner: admin,
        outsiders: [cara, anonymous()],
        () => another_ann("ann").0.post_call(writing),
        () => another_ann("amy").0.post_call(writing),
      )

      note = copy cara.send(Server.entries.one(tag_for("Eva"))).notes[0]
      expect note.writer == "Ann"
      expect cara.send(Server.writers.of_note(note.id)) fails e and e.kind is :forbidden
    },
    except: ["POST /_calls/account/sign_in"],
  )
}

// no_spoilers.stet proves this of the queries and the mutations. This test and the next add what
// the server does round them, such as the ids that it makes and the headers that it sends.
test "nothing that a reader or a librarian does tells her what's beyond her bookmark"
    with scenarios {
  set_time_limit(5m)
  two_worlds.run(
    play,
    worlds => {
      (librarian, ann, ahead) = (open_library(5), reader_at("ann", 5), reader_at("bo", 30))
      belief = write_note(ann, "Aksel", 3, "Drowned.")
      _ = write_note(ann, "Signe", 1, "Fears Holm.")
      nickname = join_names(ann, "Signe", "The Keeper", 2, "Keeps the light.")
      (leaver, leaver_id) = invited_at("cy", 2)
      rumor = write_note(leaver, "Nils", 2, "Is rich.")
      librarian.send(Server.people.set_disabled(leaver_id, true))
      _ = worlds.secretly(owner: ahead, outsiders: [ann, librarian], () => {
        culprit = write_note(ahead, "Holm", 6, "Sank Aksel's boat.")
        report_note(ahead, culprit, 20)
        _ = join_names(ahead, "Aksel", "Signe", 6, "Wore her coat.")
        _ = replace_note(ahead, nickname, "Signe", 6, "Isn't the keeper.")
        _ = replace_note(ahead, rumor, "Nils", 7, "Is poor.")
        ahead.post_call(Server.notes.write(belief, wording("Aksel", 6, "Fled.")))
      })

      for outsider in [copy ann, copy librarian] {
        _ = outsider.post_call(Server.entries.one(tag_for("Holm")))
        _ = outsider.send(Server.entries.one(tag_for("The Keeper")))
        _ = outsider.send(Server.separate_names.in_draft(:character, "Aksel", 3))
        _ = write_note(outsider, "Holm", 4, "Is rich.")
        doubt = replace_note(outsider, belief, "Aksel", 5, "Is missing.")
        outsider.send(Server.replacements.mark(seen(outsider, belief), seen(outsider, doubt)))
        _ = outsider.send(Server.early_names.in_draft(:character, "Holm", "Sank Aksel's boat.", 1))
        report_note(outsider, doubt, 6)
        _ = outsider.post_call(Server.left_behind.related(belief))
        _ = outsider.post_call(Server.moving.move(seen(outsider, doubt), 6))
      }

      mention = seen(ann, write_note(ann, "Signe", 2, "Misses Aksel."))
      librarian.send(Server.moving.move(seen(librarian, belief), 4, [mention.value]))
      remove_work_of(librarian, leaver_id)
      ann.send(Server.notes.remove(seen(ann, belief)))
    },
    except: ["POST /_calls/bookmarks/move"],
  )
}

// They know these notes' ids and words, from before they moved their bookmarks back. The secret
// stays beyond chapter 5, so they move their bookmarks in the scene, and not wherever they like.
test "nobody can tell what has become of the notes that she has moved her bookmark back from"
    with scenarios {
  set_time_limit(5m)
  two_worlds.run(
    play,
    worlds => {
      (librarian, ann, (ahead, _)) =
        (open_library(), reader_at("ann", 9), invited_at("bo", 30, :librarian))
      belief = write_note(ann, "Aksel", 3, "Drowned.")
      known = ["Holm", "Nils", "Signe"].map(
        name => seen(ann, replace_note(ahead, belief, name, 6, "Hid Aksel."))
      )
      for shown in known { ann.send(Server.reports.send(shown, 8)) }
      for outsider in [copy ann, copy librarian] { read_to(outsider, 4) }
      _ = worlds.secretly(owner: ahead, outsiders: [ann, librarian], () => {
        _ = ahead.send(revision(known[0]))
        ahead.send(Server.replacements.unmark(belief, known[0].value.id))
        ahead.send(Server.moving.move(known[1], 20))
        ahead.post_call(Server.notes.remove(known[2]))
      })

      for outsider in [copy ann, copy librarian] {
        for chapter in [0, 5] { read_to(outsider, chapter) }
        expect read_to(outsider, 41) fails e and e.message == "The book ends at chapter 40."
        for shown in known { try_every_change(outsider, shown, belief) }
        _ = outsider.send(Server.early_names.in_draft(:character, "Holm", "Signe met Mons.", 1))
        _ = outsider.send(Server.separate_names.in_draft(:character, "Holm", 3))
      }

      ann.send(Server.notes.remove(seen(ann, belief)))
    },
    except: ["POST /_calls/bookmarks/move"],
  )
}

fn revision(shown: Seen<Version>) -> ExportCall<Wording> {
  Server.notes.revise(shown.value.id, Edit.of(shown.value.wording, wording("Mons", 7, "A cat.")))
}

fn try_every_change(outsider: TestClient, hidden: Seen<Version>, belief: Str) {
  id = hidden.value.id
  replies = [
    outsider.post_call(revision(hidden)),
    outsider.post_call(Server.moving.move(hidden, 7)),
    outsider.post_call(Server.left_behind.related(id)),
    outsider.post_call(Server.writers.of_note(id)),
    outsider.post_call(Server.notes.remove(hidden)),
    outsider.post_call(Server.notes.write(id, wording("Holm", 5, "Is rich."))),
    outsider.post_call(Server.replacements.mark(seen(outsider, belief), hidden)),
    outsider.post_call(Server.replacements.unmark(belief, id)),
    outsider.post_call(Server.reports.send(hidden, none)),
    outsider.post_call(Server.reports.close(id, "someone")),
  ]

  expect replies.all(reply => reply.status() == 404)
  expect outsider.send(Server.moving.move(seen(outsider, belief), 7, [hidden.value])) fails _
}

test "a note's writer can't tell that it has been reported" with scenarios {
  set_time_limit(5m)
  two_worlds.run(play, worlds => {
    (_, ann, bo) = (open_library(), reader_at("ann", 5), reader_at("bo", 5))
    shown = seen(ann, write_note(ann, "Aksel", 3, "Is alive."))
    _ = worlds.secretly(
      owner: bo,
      outsiders: [ann],
      () => bo.post_call(Server.reports.send(shown, 9)),
    )
    _ = ann.post_call(Server.moving.move(shown, 9))
    _ = write_note(ann, "Aksel", 4, "Is thin.")
  })
}

// List what a lower role may use after `except`, so that a route that's added later is refused too.
const only_for_admins = """
  /_calls/people/* except /_calls/people/list /_calls/people/invite /_calls/people/withdraw
  /_calls/people/rename /_calls/people/set_disabled
  """

// This is called for each of two users, on one server. If the test can't make an export work, it
// prints a line to add here, and a release waits for that.
fn set_up_users(name: Str) -> Customer {
  (user, signed_out, admin) = (joined(name), joined("old-{name}"), open_library())
  read_to(user, name.size)
  belief = write_note(user, "Nils", 1, "A note by {name}")
  correction = replace_note(user, belief, "Nils", 2, "A correction by {name}")
  move_note(admin, correction, 3)
  report_note(user, belief, 2)
  expect signed_out.post("/_calls/sign_out", "").status() == 204
  ((clerk, _), (leaver, leaver_id)) =
    (invited("clerk-{name}", :librarian), invited("left-{name}", :librarian))
  Customer {
    people: [user],
    staff: [copy admin, copy clerk],  // They may see every user's data.
    staff_only: [
      "/_calls/people/* /_calls/book/describe /_calls/moving/move /_calls/desk/work",
      "/_calls/left_behind/* /_calls/removals/* /_calls/writers/*",
    ],
    refused: [(signed_out, "/_calls/account/my_name"), (clerk, only_for_admins)],
    leavers: [(leaver, admin.new_call(Server.people.set_disabled(leaver_id, true)))],
  }
}
