import server/scenarios { anonymous, kill, start }
import ./fixtures { open_library, read_to, reader_at, seen, wording, write_note }
import ./main { play }

test "a note is saved without stray spaces, and outlasts a restart" with scenarios {
  play(() => {
    (_, ann) = (open_library(), reader_at("ann", 5))
    written = ann.send(Server.notes.write(wording(" Old Nils ", 5, "Rows the ferry.\n")))
    expect written.key == "old-nils"
    kill()
    start([])
    expect seen(ann, written.id).value.wording == wording("Old Nils", 5, "Rows the ferry.")
  })
}

test "a note needs an account, a name and a finished chapter" with scenarios {
  play(() => {
    (_, ann) = (open_library(), reader_at("ann", 5))
    expect write_note(anonymous(), "Nils", 1, "Rows.") fails e and e.kind is :signed_out
    expect write_note(ann, "..", 1, "Rows.") fails e and e.message.contains("at least one letter")
    expect write_note(ann, "Nils", 6, "Rows.") fails e and e.message.contains("you've finished")

    id = write_note(ann, "Nils", 5, "Rows.")
    later = Edit.of(wording("Nils", 5, "Rows."), wording("Nils", 6, "Rows."))
    expect ann.send(Server.notes.revise(id, later)) fails e
      and e.message.contains("you've finished")
  })
}

test "only its writer revises a note, and only she or a librarian removes it" with scenarios {
  play(() => {
    (librarian, ann, bo) = (open_library(), reader_at("ann", 5), reader_at("bo", 5))
    id = write_note(ann, "Nils", 2, "Rows.")
    revise =
      Server.notes.revise(id, Edit.of(wording("Nils", 2, "Rows."), wording("Nils", 1, "Sails.")))
    expect bo.send(revise) fails e and e.kind is :forbidden
    expect librarian.send(revise) fails e and e.kind is :forbidden
    expect bo.send(Server.notes.remove(seen(ann, id))) fails e and e.kind is :forbidden

    first_version = seen(ann, id)
    expect ann.send(revise) == wording("Nils", 1, "Sails.")
    expect ann.send(revise) fails e and e.code == "changed_elsewhere"
    expect librarian.send(Server.notes.remove(first_version)) fails e
      and e.code == "changed_elsewhere"
    each(copy ann, librarian).send(Server.notes.remove(seen(ann, id)))
    expect seen(ann, id) fails e and e.kind is :not_found
  })
}

test "a note beyond the bookmark can't be touched, even by its writer or a librarian"
    with scenarios {
  play(() => {
    (librarian, ann) = (open_library(4), reader_at("ann", 5))
    id = write_note(ann, "Nils", 5, "Rows.")
    removal = Server.notes.remove(seen(ann, id))
    read_to(ann, 4)
    expect librarian.send(removal) fails e and e.kind is :not_found
    expect ann.send(removal) fails e and e.kind is :not_found
    expect seen(ann, id) fails e and e.kind is :not_found
  })
}
