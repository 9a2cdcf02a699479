// The frame around every screen that needs an account.
import avatar { Avatar }
import icons { Icon }
import router
import widgets/dialog
import widgets/menus
import widgets/toasts
import ../../src/account
import ../../src/bookmarks
import ../../src/desk
import ../../src/edition
import ./bookmark_dialog { BookmarkButton }
import ./layout { Layout }

pub view Shell(children: view()) in Layout {
  live name = await Server.account.my_name()
  live progress = await Server.bookmarks.mine()
  live is_librarian = await Server.account.is_librarian()
  live waiting = await Server.desk.waiting()
  live current_edition = await Server.edition.current()

  // Shows what the rest of the circle writes meanwhile.
  task live { await Server.follow_changes() }

  // Her bookmark may go back on another device, or someone may take a spoiler out of her guide.
  // Back would then show what this tab had before.
  var last_edition = @current_edition
  task forget_last_edition {
    restart on @current_edition

    if @current_edition == @last_edition { return }
    @last_edition = @current_edition

    // Calling it is enough, and she has nothing to do about a failure.
    await Server.account.forget_screens() catch _ {}
  }

  <div class="shell">
    <header>
      <a class="brand" href="/" aria-label="Companion">
        <Icon name={icons.sailboat}/><span>"Companion"</span>
      </a>
      <nav>
        <NavLink href="/" is_current={section() is "" | "guide"}>
          <Icon name={icons.book_open}/>"Guide"
        </NavLink>
        <NavLink href="/chapters" is_current={section() == "chapters"}>
          <Icon name={icons.list_ordered}/>"Chapters"
        </NavLink>
        <NavLink href="/my-notes" is_current={section() == "my-notes"}>
          <Icon name={icons.feather}/>"My notes"
        </NavLink>
        <NavLink href="/circle" is_current={section() == "circle"}>
          <Icon name={icons.users}/>"Circle"
        </NavLink>
        if @is_librarian {
          <NavLink href="/desk" is_current={section() is "desk" | "book" | "people"}>
            <Icon name={icons.lamp_desk}/>"Desk"
            if @waiting > 0 { <span class="badge warning">{@waiting}</span> }
          </NavLink>
        }
      </nav>
      <div class="row">
        if @progress.chapters > 0 {
          <BookmarkButton progress={@progress} class="ribbon">
            if @progress.bookmark == 0 { "Not started" } else { "Chapter {@progress.bookmark}" }
          </BookmarkButton>
        }
        <AccountMenu name={@name} is_librarian={@is_librarian}/>
      </div>
    </header>
    <main class="flow">children()</main>
  </div>
  <dialog.ConfirmDialog/>
  <toasts.ToastList/>
}

// The first part of the address.
fn section() -> Text { router.segments().first() else "" }

view NavLink(is_current: Bool, children: view(), ...a) {
  <a aria-current={if is_current { "page" }} ...>
    children()
  </a>
}

view AccountMenu(name: Str, is_librarian: Bool) {
  <menus.Menu aria-label="Your menu" class="ghost">
    view label() {
      <Avatar name={name}/>
      <span class="my-name">{name}</span>
    }
    <menus.MenuLink href="/account">"Your account"</menus.MenuLink>
    if is_librarian {
      <menus.MenuLink href="/book">"The book"</menus.MenuLink>
      <menus.MenuLink href="/people">"People"</menus.MenuLink>
    }
    <menus.MenuItem on.click={Server.sign_out("/")}>"Sign out"</menus.MenuItem>
  </menus.Menu>
}
