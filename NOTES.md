# Notes

## Open questions

Nobody could be asked, so each has an answer for now.

- **Does the librarian see past her own bookmark?** No. She may be reading the novel too. To look after the whole guide, she puts her bookmark at the end.
- **Does a bookmark at chapter 7 include chapter 7?** Yes. It's the last chapter that she has finished, and it starts at 0.
- **What becomes of a replaced note once she reaches its replacement?** It leaves the guide, the search and the counts. She can still unfold it, marked as an earlier belief.
- **May the librarian move a note earlier?** Only back toward the chapter that its writer chose, so a slip of hers can't spoil anything.
- **What if a note's text names someone who has no notes until a later chapter?** It's shown as written, since the book may well give the name sooner than anyone wrote about it. Its writer and the librarians are warned, once they've reached that name.
- **May a name be in a page's address?** Yes, as in /guide/character/holm. The page shows nothing of it to a reader who is behind, but the browser's address bar and its list of visited pages do. Readers who share a device need a browser profile each.
- **What about her own unsaved typing, when her bookmark goes back?** It stays in its form, or is quoted in a notice if the form has gone or would now give it another chapter, since losing it seemed worse. Nobody else is shown it.
- **Is there more than one novel?** No, a site has one. Changing the book's title keeps its notes and bookmarks.
- **Who may join?** Anyone who can reach the site and has an email address. share/joining.stet makes it by invitation only.

## Rules that always hold

A *visitor* can only join or sign in. A *reader* keeps a bookmark, reads the guide, and writes, marks and reports notes. A *librarian* is a reader who also describes the book, moves and removes notes, and invites and disables readers. An *admin* is a librarian who also gives out roles.

1. Nothing beyond my bookmark reaches me: not a note, a name, a search result or a count. That goes for librarians too, and for notes that I wrote myself.
2. Asking for something beyond my bookmark gets the same answer as asking for something that doesn't exist.
3. A replaced note stays in my guide until I reach the chapter of its replacement, and nothing hints that it will be replaced.
4. Only I can move my bookmark, and it's never past the end of the book.
5. I can only write about chapters that I've finished, and can't touch a note that's beyond my bookmark, or a mark or a report on one. If I remove a note, all its marks go with it.
6. Nobody else can write in my name or change my words. Only I or a librarian can remove my note.
7. A note never appears before the chapter that its writer chose. Only a librarian can move it to a later one, and its writer can't undo that.
8. A note can only be marked as replacing one from an earlier chapter. Only whoever marked it, or a librarian, can take that back.
9. Only librarians see what I've reported, and nobody can report in my name.
10. Only a librarian can change the book's details.

## Other rules

- A character or a place is in my guide from the first note about it that I've reached, and that note decides its spelling.
- Names that differ only in case, spacing or punctuation are the same name. Accents count, except in a search. Two characters with one name need telling apart, as Old Nils and Young Nils.
- A note links to a name that it gives in full. If the name's last word has a capital, it needs one in the note too.
- A name has up to 60 characters, a note up to 500, and a book up to 500 chapters. A search lists its first 50 notes, and counts them all.
- Any reader may mark anyone's notes as replacing each other, even under different names. If several replace one note, the earliest counts.
- A mark outlasts a move or a revision. If that puts a belief at or after its replacement, it's only ever shown as an earlier belief. Removing a replacement brings the belief back.
- A mark is refused if notes that she has reached would then replace each other in a ring.
- A bookmark can go back, which hides those chapters again. Everyone in the circle can see where it is, until its reader is disabled.
- A search is cleared if it was typed at a later bookmark than the reader's, whoever typed it. A link to the form for a note only fills in a name that's in her guide.
- If it's online, an open page follows within a few seconds when a bookmark is moved on another device, or a note is moved, revised or removed. Back then asks the server, and doesn't show the screen as it was. A page that's offline keeps what it had.
- A report has no words, only an optional chapter, which a librarian sees even if it's beyond her bookmark. The note stays visible meanwhile. Moving it later closes the reports that asked for no more than that.
- A librarian may move a note beyond her own bookmark, and then can't see it or move it back until she gets there.
- The book can't be shortened past anyone's bookmark. Notes don't stop it, since that would reveal them, so any beyond the new end wait until it's lengthened.
