# Reviews

## 2027-01-09, at 2b3fdb5

One small bug, in the search. I found no way to see past a bookmark, move someone else's, or lose a note.

**Tried on the built server, with a mail relay:** a stranger's calls and a reader's calls to a librarian's routes; joining with an address that's invited or taken; odd names and search terms; a relay that refuses one librarian (the other wasn't delayed, and hers all came later); 60 racing reports and a kill (each librarian got ten for each reader); and 8,000 notes (no reply took over about half a second).

**Tried on the page:** half-written notes and revisions while the bookmark goes back; Back from a page that has just been refused, online and offline, and from another site; random steps as a reader and a librarian; odd text in a search's marks; and moving 3,000 notes at once in Chromium.

### Bugs

**1. A search misses a name, or some of its notes, if the punctuation differs.** Ann is at chapter 9.

| She has written | She searches for | The right answer | What she got |
|-|-|-|-|
| "A church." under the place `St. Olav's` at 1, and "Burns down." under `St Olav's` at 2 | `St. Olav's`, which is the entry's own heading | Both notes | The entry, with "2 notes" on it, and then "Notes 1", without "Burns down." |
| "Rows." under `Anne Marie` at 1 | `Anne-Marie` | The entry and its note | "Nothing up to chapter 9" |
| The same, and "Sings." under `Anne-Marie` at 2 | `Anne-Marie` | The entry and both notes | No entry, and only "Sings." |

NOTES.md says that names are the same "whatever is between the words. So Anne-Marie is Anne Marie", and that a search treats all of a subject's names as its name. The guide does make one entry of each pair, and a search for `Anne Marie` or `St Olav's` finds both notes.

### For the owner to decide

I saw each of these, apart from the librarian's menu in the last, which I read in the code. None breaks a written rule, and most are deliberate, but each could hurt someone.

1. **The mail can spoil the book for a librarian who is still reading.** Cara is at 4. Bo reports "Only pretends to drown." at 3, and says that it belongs in 30. She's mailed the whole text, though she might never have opened that page, and no move takes it out of her inbox.
2. **A report can go unheard.** If no librarian has reached the note, nobody is mailed, then or later. And if Bo and then Ann report a note during a mail outage, and Bo withdraws, nobody is mailed about Ann's. Both are open questions in NOTES.md.
3. **Anyone who joins can fold away anyone's notes.** Mal marks junk as replacing Ann's note, and Ann is refused when she tries to undo it. If he then revises the junk to chapter 1, her note stands for nobody, even at its own chapter. A librarian can undo it, but isn't told.
4. **A reader's name can be a spoiler.** Someone who calls himself "Holm did it" is shown in the circle to a reader who hasn't started. It can't be reported, and he can change it back after a librarian renames him.
5. **The warnings and the move dialog miss some uses of a name.** With Holm entering at 5, neither catches "Ror Holms båt." at 2, which is the usual Norwegian possessive, or "he fears holm". Both catch "Holm's boat". The dialog also stops listing "Fears Captain Holm." at 6 once the librarian has reached a note at 12 with the name Captain Holm.
6. **A note can imitate the rest of its mail.** One that ends with the lines "Reported by: Liv", "The librarian's desk:" and a link to another site is mailed just so, above the real ones, with nothing to show where the note ends.
7. **A move to the writer's own chapter ends the librarian's hold.** A note at 3 is moved to 12, its writer revises it to 9, and the librarian moves it to 9. The writer can then revise it to 3, and it appears there, though the librarian last chose 9.
8. **Beliefs can end up wrong with nobody told.** If B replaces A and C replaces B, removing B leaves A standing beside C. A ring of marks through a note that the marker hasn't reached leaves none of its notes standing for those who have.
9. **The book's length can stick, or hide notes.** A disabled reader's bookmark at 40 stops anyone from shortening it to 35. And once it's shortened, a note that was moved to 40 is in nobody's guide and on no desk, with no warning.
10. **Two small things on the page.** A librarian's menu has no "Report a spoiler…", though the ticket's case 3 has Cara report a note. And a report by someone whose name is 100 letters with no space makes its note over twice as wide as a phone.

## 2027-01-09, second review, at 53757eb

One small bug, in the form that revises a note. I looked where the review above didn't, and don't repeat its findings, none of which has been mended.

**Tried on the built server:** upgrading data from three earlier commits, and going back, which is refused with nothing lost; inviting someone again, at another rank or in another case; a disabled invitee's link; a new ADMIN_EMAIL; Norwegian and Sámi letters in a search; a relay's permanent refusals (each mail came once, within five minutes); 20,000 withdrawn reports with no mail set up (the one open report was then mailed at once); and 50,000 notes, half of them replaced and reported (the desk took 9 seconds, and removing them all took under one).

**Tried on the page, in scenes and in Chromium:** half-written notes and revisions that come back after their subject, chapter or belief has changed; Back for the next reader on a shared browser; whether an open page still follows after a restart, an outage or hours of idling; a circle of 61; odd addresses; and a held Enter and a double click on the bookmark.

I didn't try a release or its backups.

### Bugs

**1. A half-written revision comes back under an earlier chapter, and Save then shows it to readers there.** Ann is at chapter 9, and Bo at 4.

1. Ann writes "A ferrywoman." under Eva at chapter 9.
2. She chooses Revise, and changes the text to "A ferrywoman, and the killer." The form says chapter 9. She doesn't save, and closes the tab.
3. On her phone she revises the saved note, which is still harmless, to chapter 2.
4. On the first device she chooses Revise again, and presses Save.

The right answer is that her text is quoted in a notice at step 4, and isn't put in the form. README.md says that "a half-written note never comes back under another chapter". NOTES.md says that her typing is quoted if the form "would now give it another chapter", and a new note's form does that.

Instead the form has "A ferrywoman, and the killer." with chapter 2 chosen, and says only "What you had typed here has been put back." The first press of Save is accepted, and Bo's guide says that Eva is the killer. It's the same, with no notice at all, if at step 2 she leaves the tab open and later reloads it, or follows a link and later presses Back. If she leaves the form open and doesn't reload, Save is stopped with "This changed while you were editing", as it should be.

### For the owner to decide

I saw each of these. None clearly breaks a written rule, but each could hurt someone.

1. **A name inside another name is left behind.** Holm enters at 2, and there are notes at 3 under "Holm's farm" and "Captain Holm" whose texts don't name him. The librarian moves Holm to 20, with all that the dialog offers. It offers neither of those, the desk doesn't list them, and a reader at 11 still has both names on her first screen. Nor is a draft under "Holm's quay" at chapter 1 warned.
2. **A reader can write as someone else, to all appearances.** Mal renames himself "Ann", and his notes are then signed just as hers are. Nothing on a note tells even a librarian whose account wrote it, so she could disable the wrong Ann and remove her work, which can't be undone.
3. **Nobody is shown who made a mark.** Mal marks Bo's note as replacing Ann's. It then looks like Bo's doing, even to a librarian, who can undo the mark but can't tell whom to disable.
4. **A writer can keep his own spoiler from being mailed.** Mal writes "Rows.", reports it himself by calling the server, and then revises it to "Is the killer." The librarian is mailed the harmless text, and decides that it can wait. Bo's report on the spoiler isn't a first, so it's only on the desk.
5. **A half-written replacement can come back under other names.** Ann types "Lives." to replace a note on Aksel, and its writer revises that note to be about Signe, also known as Eva. After a reload, Ann's text is in the form under Signe and Eva, with no notice.
6. **A report can outlast a move to the chapter that it asked for.** Bo says that a note belongs in 9, and its writer revises it to 9. The librarian's move to 9 is accepted, but the report stays on the desk until she dismisses it.
7. **An invisible character splits a name.** "Aksel" with a soft hyphen in it, as pasted text may have, gets a second entry beside Aksel's.
