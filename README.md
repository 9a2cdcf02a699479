# The Spoiler Safe Companion

The Companion is a web app for a reading circle whose members read the same novel months apart. Together they keep a guide to its characters and places, and each of them is shown only what is known by the chapter that she has reached.

Readers write short *notes*, and tie each one to the chapter that reveals it. Everyone sets her own *bookmark*, which is the last chapter that she has finished. When the story overturns a belief, a later note *replaces* the earlier one, but only for those who have read that far.

## Try it

You need Stet, and Node 22.15 or later. Start the server from this folder:

    ADMIN_EMAIL=you@example.com ADMIN_PASSWORD=a-long-password stet run --watch

1. Open http://127.0.0.1:8081, and sign in with that address and password. You're the circle's first librarian.
2. Press **Describe the book**. Enter `The Salt Road` by `Marit Vik`, with `40` chapters, and press **Save**.
3. Press **Move my bookmark**, enter `12`, and press **Move it**. You can only write about chapters that you've finished.
4. Press **Write a note**. Enter the name `Aksel` and the text `Drowned in the storm.`, choose chapter 3, and press **Add to the guide**.
5. Open that note's **⋯** menu, and choose **Write what replaces it**. Enter `Fled to the mainland.`, choose chapter 8, and press **Add to the guide**.
6. Press **Guide**, and move your bookmark to each of these chapters in turn.

| With your bookmark at | The guide says |
|-|-|
| 2 | No notes up to chapter 2 |
| 5 | Aksel: Drowned in the storm. |
| 8 | Aksel: Fled to the mainland. |

At chapter 2 even Aksel's name is hidden, and at chapter 5 nothing hints that he survives. From chapter 8, his page keeps the first note folded away, under "What we used to believe".

Stop the server with Ctrl-C. What you wrote is saved in the folder data/.

## What else it does

Anyone can join, with a code that's mailed to her. When you run it as above, the server prints its mail and doesn't send it.

**A reader** can search the guide, follow the names in a note, look back over a chapter, and see how far it's safe to talk with each of the others. Her note can give another name for a character or a place, and the two names are then one entry for those who have reached that note. If a note gives something away, she can report it.

**A librarian** has a desk, which lists the reported notes and the names that may come too early. She can move a note to a later chapter, along with any others that would still give its name away. She's mailed when a note that she has reached gets its first report. Her own bookmark protects her too, so to look after the whole guide she puts it at the end.

A librarian also invites, renames and disables readers, and can remove a disabled reader's work in one step. Two people may have the same name, so before she disables anyone she should check a note's "Who wrote it?", which gives its writer's email address.

**An admin** is a librarian who also gives out roles. The first librarian is one, and admins can demote or disable each other.

NOTES.md has the rules in detail.

## What's proved

`stet prove` shows that each of these holds for every input. They're about the server, unless they say otherwise. A *subject* is a character or a place, and a *mark* records that one note replaces another.

The proofs trust Stet's store and its sign-in, and say nothing of a call that panics or of how long a reply takes.

- **Nothing beyond a reader's bookmark changes what she's told** (src/no_spoilers.stet). That goes for librarians too. The notes that she hasn't reached, with their marks and reports, make no difference to her. Nor do other readers' reports, unless she's a librarian.
  - They change no list, page, search, count, warning or refusal. So nothing hints that two names will turn out to be one subject, or two again.
  - They don't change the reply to any change that she makes, or anything that she's told afterwards, until she moves her bookmark on. That supposes that a new note's random id isn't in use.
  - They don't change what a mail tells her about a report. That hidden notes don't affect which mails she gets is only tested.
  - This proof leaves out signing in and looking after accounts, which can't call the functions that give out notes. A test fails if anything else is left out.
- **A replaced note stays until she reaches its replacement, and no longer.** A note *stands* if she has reached it, and hasn't reached one that's marked as replacing it.
  - A subject's page, a chapter's recap and her own list show each of their standing notes once, with its whole text. They fold away just those that are replaced.
  - A search has each standing note that matches, and no other note. If over 50 match, it shows 50. That none of those is a repeat is only tested.
  - Two spellings of one name get the same results from a search.
  - The list of names, a search, the chapters and the circle count just the notes that stand. A subject's summary quotes one of those, if it has any.
  - A subject is listed once, and has a page, just when she has reached a note about it. That supposes that no two names get the same address by chance, which is very unlikely.
  - Whether two names are the same, whether a note matches a search, and which names it mentions are only tested.
- **Two names are one subject just when notes that stand for her join them,** directly or through other names (src/joins.stet).
  - Each note that she has reached belongs to exactly one listed subject, and is on its page with its text and both of its names unchanged.
  - The address of a name opens its subject if she has reached a note under it, or a standing note joins it to another. No other address opens anything.
  - A subject is headed by the name that its last joining note is written under. Which note is last is only tested, and so are the other names that a page or a row shows.
- **No change can break these,** including one that's added later (src/rules.stet):
  - Only she moves her bookmark, and it's never past the end of the book.
  - Nobody writes for a chapter that she hasn't finished, or changes or removes a note that's beyond her bookmark, or a mark or a report on one. The exception is that removing a note takes all of its marks with it.
  - A note's words are its writer's own. Only she or a librarian removes it, and only a librarian holds it back to a later chapter or changes the book. Once a note has been moved, it's always held at some chapter.
  - A mark is only made from a note to one in a later chapter, though a move or a revision may then turn them round. Marks and reports are made in one's own name, and only their maker or a librarian removes them while their notes exist.
- **A change that's accepted does what she asked.**
  - A bookmark moves to any chapter of the book, unless it has been moved meanwhile.
  - A note that has been written or moved is in the guide of just the readers who have reached that chapter, and no note comes before the chapter that its writer chose.
  - A move holds a note at that chapter, even if it's the one that its writer chose. A revision keeps the hold where it is, so it can't make the note appear sooner.
  - A note that's written or revised has the kind, names, chapter and text that she typed. One that's removed is in nobody's guide.
  - A mark is there once it's made, alone or with a new note, and gone once it's taken back. A revision changes no mark, and no other note.
  - A note and those that are ticked with it all move, or none does. They move only if each is in the librarian's guide, and unchanged since she saw it. The reports that this answers close, and no other note, mark or report changes.
  - Removing a reader's work takes just those of her notes, marks and reports that the librarian has reached, and the marks and reports on those notes. It needs the reader to be disabled, and the confirmed count to be right.
- **"Who wrote it?" gives the address of the account that wrote the note** (src/writers.stet). It answers just a librarian who has reached that note. That no other reply gives a reader an address is only tested.
- **A report doesn't depend on its mail** (src/reports.stet).
  - Whether it's refused, and why, has nothing to do with mail. One that's accepted is saved with the chapter that she suggested.
  - Mail is only queued for an accepted report on a note that had none open.
- **A report is mailed only to a librarian who may see it, and at most ten of one reader's in 24 hours** (src/report_mail.stet, src/mail_limit.stet). Here the decisions are proved. That the sending obeys them, considers every librarian and keeps a true record of what has gone is only tested.
  - A mail is allowed only while its report is open, and only for a librarian who has reached the note, didn't report it and isn't disabled. A last check before it leaves passes only for such a librarian's own address.
  - It's within her limit just if fewer than ten about that reader's reports are waiting for her, or are recorded as sent in the last 24 hours.

Renaming someone and removing her work are refused unless the librarian may change that account. Which accounts she may change is only tested. That a reader can't otherwise set someone else's name is checked at each change, and isn't proved.

The page's own code can't fail because a number that someone types, or a position in a list, is out of range. The exception is the highlighting of a search's matches, which is checked each time.

## What's only tested

These are checked on examples and on generated inputs, so a rare case could be missed.

- Tests check the order of lists, a subject's connections, the names that a search finds, the warnings about early names and separate ones, and which notes are on the desk. They also compare the list, the pages, the counts, the joins and the names that a draft is offered with a plain model.
- They check which note a name enters with and takes its spelling from, and that a note's own name is refused as its other one.
- What the server adds to a reply, such as its headers, gives nothing away, and new ids don't count the notes. Scenes are played with and without hidden notes, and with those moved, revised and removed, and the replies are compared.
- Allowed changes other than a bookmark's are accepted, and each is saved only once, through stale screens, races, lost replies and crashes.
- No address or title spells out a name or a search. src/addresses.tests follows every link, renames every subject, and compares.
- A move offers to take the right notes along, which is also compared with a plain model. The page sends those that she ticked, as she saw them.
- A mark is refused if it would close a ring of notes that she has reached.
- An open page loses what its reader may no longer see, after her bookmark goes back, a spoiler is taken out, or someone who is behind her signs in. That covers its screens, title, search, suggestions and dialogs, and Back (src/open_pages.tests, in which one test needs Chromium). NOTES.md says what does stay.
- A half-written note, revision or replacement never comes back under another chapter, kind or names (src/unsaved_typing.tests).
- A report's mail says the right things, and arrives once, through refusals, outages, restarts and races. After a crash or a lost confirmation it may come again, with the same Message-ID (src/report_mail.tests, test/report_mail.py).
- A ring of 1,000 names is answered within a second, and its row fits a phone, which needs Chromium.
- Accounts, all else that the page draws, and the example above are only tested too.

## What it can't do

No program can tell that a note's words give away more than its chapter does, or that a reader's name gives something away. The warnings about early names, the reports and the librarian are for that. Nor can it tell whom a name means, so the move dialog only looks for a name's words in a row. When Holm is moved, it misses "Holms båt" and "he fears holm", which a search finds.

Someone who already suspects a name can work out the address of its page, and test the guess against one that he has been sent.

## Working on it

    stet prove              # proves the claims
    stet test --scripts     # runs the tests, and the built server with 9,000 notes and a mail relay
    stet accept             # records the stored types, after they change

The server is in src/, the page is in site/src/, and what they both use is in share/. AGENTS.md says what to keep in mind when you change them.

- src/state.stet has the saved data. Its tables of notes, marks and reports are private fields, so other modules get their rows only from src/access.stet, which says who may see and do what. They aren't `Private` rows, since what hides a note is its chapter and not its owner.
- src/changes.stet makes each change to those tables, and says what it promises. src/rules.stet says what no change may do.
- src/guide.stet assembles a reader's guide, and src/joins.stet works out which of her names are one subject. No join is saved, apart from its note.
- src/report_mail.stet queues and sends the mail about reports, and src/mail_limit.stet counts it.
- Most other files in src/ export what the screens call, and have their tests beside them.

The page uses Stet's look, dialogs, menus, toasts, combobox list, avatars, icons and data table. That list hangs off a plain field, since what's typed in a `Combobox` isn't put back after a reload. It leaves out `SearchableSelect`, since a name may be new, and hover cards, since a link also works on a phone. Notes and accounts are lists of things to read or act on, with no columns to compare, so they aren't data tables.

## Putting it online
Stet's pages are experimental.

For a hosting service, run `stet release --verify --target x86_64-linux-gnu` and then `stet deploy docker`, which adds a Dockerfile and out/backup. Ship everything in out/, and give it these settings. `stet doc DEPLOY BACKUPS` has the rest. Back up before upgrading from a release that didn't mail reports, since that release can't read what this one saves. Reports from that release are never mailed. Earlier releases also didn't record a move to the writer's own chapter, so such a note isn't held until it's moved again.
- HOST=0.0.0.0 serves other machines, and PORT is 8080 by default. HOSTS lists the names that people call it by, separated by commas, such as notes.example.com or a router's nas.lan or nas.fritz.box. The server refuses any other, apart from an address or a local name such as localhost.
- STET_BEHIND_PROXY=https says that a proxy in front of it handles TLS. With no proxy, as on a local network, set it to `none`. Passwords and cookies then travel unencrypted.
- DATA is the folder that it saves in, which has to be on a disk that lasts. After the first start, set DATA_THERE=1, so that it won't start empty if that disk is missing. Back it up with `out/backup --from FOLDER --to NEW_FOLDER`, and never with cp.
- ADMIN_EMAIL and ADMIN_PASSWORD add an admin, who is the first librarian. Use an address that's yours, since its mail can reset the password. If no admin can sign in, a new address adds another.
- SMTP is the mail relay's HOST:PORT, and SMTP_LOGIN is user:password@HOST if it needs a login. MAIL_FROM is the sender's address, and SITE_URL is where a mail's links lead. Without them, reports still work, and their mails wait for a start that has them.
