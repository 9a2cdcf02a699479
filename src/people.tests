import test_tabs { css, open_tab }
import server/scenarios { TestClient, anonymous, checkpoint }
import ./account { join_by_form, mailed_code, signed_in }
import ./fixtures { bookmark_of, invited_at, open_library, page_for, take_name, write_note }
import ./main { play }
import ./people
import ./reset
import ./roles { Role }

// Returns someone whom the admin has invited, and their account's id.
pub fn invited(name: Str, role: Role = :reader) -> (TestClient, Text) {
  (admin, since) = (signed_in("admin"), checkpoint())
  admin.send(Server.people.invite(name, "{name}@example.com", role))
  anonymous().send(Server.reset.set_password(mailed_code(name, since), "a-password"))
  (signed_in(name), id_of(admin, name))
}

fn id_of(staff: TestClient, name: Str) -> Text {
  everyone = staff.send(Server.people.list())
  copy (everyone.first_where(it => it.email == "{name}@example.com") else panic("not listed")).id
}

test "an admin invites someone as a librarian, demotes them, and disables them"
    with scenarios, test_tabs {
  play(() => {
    (office, since) = (signed_in("admin").open_tab("/account"), checkpoint())
    office.click("Your menu")
    office.click("People")
    office.type("Their name", "ann")
    office.type("Their email", "ann@example.com")
    office.type("Their role", "librarian")
    office.click("Invite")
    anonymous().send(Server.reset.set_password(mailed_code("ann", since), "a-password"))

    ann = signed_in("ann")
    expect ann.send(Server.people.list()).size == 2
    office.click("Options for ann@example.com")
    office.click("Make reader")
    expect ann.send(Server.people.list()) fails e and e.kind is :forbidden
    office.click("Options for ann@example.com")
    office.click("Disable")
    expect ann.send(Server.people.list()) fails e and e.kind is :signed_out
  })
}

test "a withdrawn invitation's link stops working, and its address is free to join with"
    with scenarios, test_tabs {
  play(() => {
    (liv, since) = (open_library(), checkpoint())
    liv.send(Server.people.invite("Cara", "cara@example.com", :reader))
    code = mailed_code("cara", since)
    office = liv.open_tab("/people")
    office.click("Options for cara@example.com")
    office.click("Withdraw the invitation")
    expect office.texts(css(".list small")) == ["admin@example.com"]
    expect anonymous().send(Server.reset.set_password(code, "a-password")) fails e
      and e.kind is :invalid

    tab = open_tab("/")
    join_by_form(tab, "cara")
    expect tab.is_visible("You haven't finished a chapter yet")
  })
}

test "a librarian can't give a role, or change her equals or an admin" with scenarios {
  play(() => {
    ((ann, _), _) = (invited("ann", :librarian), invited("bo", :librarian))
    inviting = Server.people.invite("cy", "cy@example.com", :librarian)
    expect ann.send(inviting) fails e and e.kind is :forbidden
    for person in ann.send(Server.people.list()) {
      expect ann.send(Server.people.set_disabled(person.id, true)) fails e and e.kind is :forbidden
    }
  })
}

test "an admin can disable another, even the first, but not themselves" with scenarios {
  play(() => {
    ((ann, ann_id), first) = (invited("ann", :admin), signed_in("admin"))
    ann.send(Server.people.set_disabled(id_of(ann, "admin"), true))
    expect first.send(Server.people.list()) fails e and e.kind is :signed_out
    expect ann.send(Server.people.set_disabled(ann_id, true)) fails e and e.kind is :forbidden
  })
}

test "a librarian corrects a reader's name, on his notes and in the circle"
    with scenarios, test_tabs {
  play(() => {
    (_, (liv, _), (bo, _)) = (open_library(), invited_at("liv", 3, :librarian), invited_at("bo", 7))
    _ = write_note(bo, "Nils", 1, "Rows.")
    take_name(bo, "Holm killed Aksel")

    tab = liv.open_tab("/people")
    tab.click("Options for bo@example.com")
    tab.click("Rename…")
    field = "Name, as the circle sees it"
    expect tab.value(field) == "Holm killed Aksel"
    tab.type(field, each(Text("  "), "x".repeat(101)))
    tab.click("Save name")
    expect tab.is_visible("Enter a name of up to 100 characters.")
    tab.type(field, "Bo")
    tab.click("Save name")
    expect tab.count(css("dialog")) == 0

    tab.click("Circle")
    expect tab.texts(css(".reader b")) == ["Librarian", "Bo", "liv"] and bookmark_of(bo) == 7
    tab.visit(page_for("Nils"))
    expect tab.texts(css(".writer")) == ["Bo"]
  })
}

test "a librarian can rename just those whom she could disable, whether they're disabled or not"
    with scenarios {
  play(() => {
    (role, other_role) = (each(Role.all), each(Role.all))
    ((ann, ann_id), (_, bo_id)) = (invited("ann", role), invited("bo", other_role))
    admin = signed_in("admin")
    admin.send(Server.people.set_disabled(bo_id, each(true, false)))

    is_allowed = role is :admin or (role is :librarian and other_role is :reader)
    status = if is_allowed { 200 } else { 403 }
    expect ann.post_call(Server.people.rename(bo_id, Edit.of("bo", "Bo"))).status() == status
    expect ann.post_call(Server.people.set_disabled(bo_id, true)).status() == status
    expect admin.send(Server.people.list()).any(it => it.name == "Bo") == is_allowed
    expect ann.send(Server.people.rename(ann_id, Edit.of("ann", "A"))) fails e
      and e.kind is :forbidden
  })
}

test "a rename is refused if the name has changed meanwhile, or there's no such account"
    with scenarios {
  play(() => {
    (admin, (bo, bo_id)) = (signed_in("admin"), invited("bo"))
    take_name(bo, "Bo Vik")
    expect admin.send(Server.people.rename(bo_id, Edit.of("bo", "Bo"))) fails e
      and e.code == "changed_elsewhere"
    expect admin.send(Server.people.rename("nobody", Edit.of("bo", "Bo"))) fails e
      and e.kind is :not_found
  })
}
