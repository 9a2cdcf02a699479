# Reviews

## 2027-01-09, at 2b3fdb5

One small bug, in the search. I found no way to see past a bookmark, move someone else's, or lose a note.

**Tried on the built server, with a mail relay:** a stranger's calls and a reader's calls to a librarian's routes; joining with an address that's invited or taken; odd names and search terms; a relay that refuses one librarian (the other wasn't delayed, and hers all came later); 60 racing reports and a kill (each librarian got ten for each reader); and 8,000 notes (no reply took over about half a second).

**Tried on the page:** half-written notes and revisions while the bookmark goes back; Back from a page that has just been refused, online and offline, and from another site; random steps as a reader and a librarian; odd text in a search's marks; and moving 3,000 notes at once in Chromium.

### Bugs

**1. A search misses a name, or some of its notes, if the punctuation differs.** Ann is at chapter 9.

| She has written | She searches for | The right answer | What she got |
|-|-|-|-|
| "A church." under the place `St. Olav's` at 1, and "Burns down." under `St Olav's` at 2 | `St. Olav's`, which is the entry's own heading | Both notes | The entry, with "2 notes" on it, and then "Notes 1", without "Burns down." |
| "Rows." under `Anne Marie` at 1 | `Anne-Marie` | The entry and its note | "Nothing up to chapter 9" |
| The same, and "Sings." under `Anne-Marie` at 2 | `Anne-Marie` | The entry and both notes | No entry, and only "Sings." |

NOTES.md says that names are the same "whatever is between the words. So Anne-Marie is Anne Marie", and that a search treats all of a subject's names as its name. The guide does make one entry of each pair, and a search for `Anne Marie` or `St Olav's` finds both notes.

### For the owner to decide

I saw each of these, apart from the librarian's menu in the last, which I read in the code. None breaks a written rule, and most are deliberate, but each could hurt someone.

1. **The mail can spoil the book for a librarian who is still reading.** Cara is at 4. Bo reports "Only pretends to drown." at 3, and says that it belongs in 30. She's mailed the whole text, though she might never have opened that page, and no move takes it out of her inbox.
2. **A report can go unheard.** If no librarian has reached the note, nobody is mailed, then or later. And if Bo and then Ann report a note during a mail outage, and Bo withdraws, nobody is mailed about Ann's. Both are open questions in NOTES.md.
3. **Anyone who joins can fold away anyone's notes.** Mal marks junk as replacing Ann's note, and Ann is refused when she tries to undo it. If he then revises the junk to chapter 1, her note stands for nobody, even at its own chapter. A librarian can undo it, but isn't told.
4. **A reader's name can be a spoiler.** Someone who calls himself "Holm did it" is shown in the circle to a reader who hasn't started. It can't be reported, and he can change it back after a librarian renames him.
5. **The warnings and the move dialog miss some uses of a name.** With Holm entering at 5, neither catches "Ror Holms båt." at 2, which is the usual Norwegian possessive, or "he fears holm". Both catch "Holm's boat". The dialog also stops listing "Fears Captain Holm." at 6 once the librarian has reached a note at 12 with the name Captain Holm.
6. **A note can imitate the rest of its mail.** One that ends with the lines "Reported by: Liv", "The librarian's desk:" and a link to another site is mailed just so, above the real ones, with nothing to show where the note ends.
7. **A move to the writer's own chapter ends the librarian's hold.** A note at 3 is moved to 12, its writer revises it to 9, and the librarian moves it to 9. The writer can then revise it to 3, and it appears there, though the librarian last chose 9.
8. **Beliefs can end up wrong with nobody told.** If B replaces A and C replaces B, removing B leaves A standing beside C. A ring of marks through a note that the marker hasn't reached leaves none of its notes standing for those who have.
9. **The book's length can stick, or hide notes.** A disabled reader's bookmark at 40 stops anyone from shortening it to 35. And once it's shortened, a note that was moved to 40 is in nobody's guide and on no desk, with no warning.
10. **Two small things on the page.** A librarian's menu has no "Report a spoiler…", though the ticket's case 3 has Cara report a note. And a report by someone whose name is 100 letters with no space makes its note over twice as wide as a phone.
