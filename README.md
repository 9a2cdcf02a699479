# The Spoiler Safe Companion

A reading circle's shared guide to a novel's characters and places, which shows each reader only what is known by her bookmark. Readers write short notes, each tied to a chapter, and mark the ones that replace an earlier belief. They can search the guide, follow the names in a note, look back over a chapter, and see how far it's safe to talk with each other. The librarian has a desk with reported notes and names that come too early, and moves them to a later chapter. NOTES.md has the rules.

    ADMIN_EMAIL=you@example.com ADMIN_PASSWORD=a-long-password stet run --watch

Open http://127.0.0.1:8081, sign in as that first librarian, and describe the book. Anyone can then join, with a code that's mailed to her, which `stet run` prints. Librarians invite and disable readers. Admins also give roles, and can demote or disable each other. It needs Node 22.15 or later.

    stet prove              # proves the claims
    stet test --scripts     # runs the tests, and the built server with 4,000 notes
    stet accept             # records the stored types, after they change

## What's proved

These are about the server, and trust Stet's store and its sign-in.

- **Nothing beyond a reader's bookmark changes what she's told when she reads.** Take two stores that differ only in notes that she hasn't reached, and in the marks and reports on those. Every list, page, search, count and refusal is the same from both, for a librarian too. That covers today's queries, which src/no_spoilers.stet lists.
- **Her guide is built from exactly the notes that she has reached,** and one counts as replaced just when she has also reached a note that's marked as replacing it. None comes before the chapter that its writer chose. Unless she's a librarian, she's given no report but her own.
- **No change can break these,** including one that's added later (src/rules.stet):
  - Only she moves her bookmark, and it's never past the end of the book.
  - Nobody writes for a chapter that she hasn't finished, or changes or removes a note that's beyond her bookmark.
  - A note's words are its writer's own. Only she or a librarian removes it, and only a librarian holds it back to a later chapter or changes the book.
  - A note is only marked as replacing one from an earlier chapter. Marks and reports are made in one's own name, and only their maker or a librarian removes them while their notes exist.

## What's only tested

- Turning those notes into lists, pages, search results and counts, which is also compared with a plain model. Finding the names in a note.
- That the reply to a change gives nothing away. One scene is played with hidden notes and without them, and the replies are compared.
- That allowed changes are saved, and only once, through stale screens, races, lost replies and crashes.
- Accounts, and all that the page draws.

No program can tell that a note's words give away more than its chapter does. The warnings about early names, the reports and the librarian are for that. Nothing hides how long a reply takes.

## Finding your way

src/state.stet has the saved data. Its tables of notes, marks and reports are private fields, so other modules get their rows only from src/access.stet. (They aren't `Private` rows, since what hides a note is its chapter and not its owner.) src/guide.stet assembles a reader's guide, and most other files in src/ export what the screens in site/src/ call.

The page uses Stet's look, dialogs, menus, toasts, combobox, avatars, icons and data table. It leaves out `SearchableSelect`, since a name may be new, and hover cards, since a link also works on a phone. Notes and accounts are lists of things to read or act on, with no columns to compare, so they aren't data tables.

## Putting it online
Stet's pages are experimental.

For a hosting service, run `stet release --verify --target x86_64-linux-gnu` and then `stet deploy docker`, which adds a Dockerfile and out/backup. Ship everything in out/, and give it these settings. `stet doc DEPLOY BACKUPS` has the rest.
- HOST=0.0.0.0 serves other machines, and PORT is 8080 by default. HOSTS lists the names that people call it by, separated by commas, such as notes.example.com or a router's nas.lan or nas.fritz.box. The server refuses any other, apart from an address or a local name such as localhost.
- STET_BEHIND_PROXY=https says that a proxy in front of it handles TLS. With no proxy, as on a local network, set it to `none`. Passwords and cookies then travel unencrypted.
- DATA is the folder that it saves in, which has to be on a disk that lasts. After the first start, set DATA_THERE=1, so that it won't start empty if that disk is missing. Back it up with `out/backup --from FOLDER --to NEW_FOLDER`, and never with cp.
- ADMIN_EMAIL and ADMIN_PASSWORD add an admin, who is the first librarian. Use an address that's yours, since its mail can reset the password. If no admin can sign in, a new address adds another.
- SMTP is the mail relay's HOST:PORT, and SMTP_LOGIN is user:password@HOST if it needs a login. MAIL_FROM is the sender's address, and SITE_URL is where a mail's links lead.
