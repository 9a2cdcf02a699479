# Notes

## Open questions

Nobody could be asked, so each has an answer for now. The first six can do harm, so decide them before a release.

- **What if a note's text names someone who has no notes until a later chapter?** It's shown as written, and a search finds it, since the book may well give the name sooner than anyone wrote about it. Its writer and the librarians are warned, but only once they've reached that name. So a librarian who moves Holm's only note past her own bookmark also loses the warnings on the notes that name him. The alternative is to hold such notes back, which would itself hint that the name matters later.
- **Who may join, and how much may she write?** Anyone who can reach the site and has an email address, with no limit. One account can add 4,000 notes full of names in seconds, after which their chapter's page and their subjects' pages fail for everyone. Disabling her leaves her notes and marks, which a librarian removes one at a time. share/joining.stet makes it by invitation only. The other choices are a daily limit, or a way to remove all that one reader wrote.
- **May a name be in a page's address?** Yes, as in /guide/character/holm, and in its title. The page shows nothing of it to a reader who is behind, but the browser's address bar and its list of visited pages do. Readers who share a device need a browser profile each. The alternative is addresses and titles with no names.
- **Does a mark still count once its belief is at or after its replacement?** Yes, whether a move or a revision put it there, so that belief never stands for anyone. Three or more notes can then replace each other in a ring, and all leave the guide, if whoever makes the last mark hasn't reached one of them. Taking back any of the marks mends that. The alternative is to ignore a mark while it's out of order, which shows an outdated belief as current.
- **May a reader call herself anything?** Yes, even a spoiler, "Librarian" or another reader's name, and everyone sees it. Nobody else can change it, and it stays on her notes once she's disabled. The alternative is to let a librarian rename her.
- **Does a disabled reader's bookmark stop the book from being shortened?** Yes, since only she may move it. So if 400 chapters were typed for 40, and she left at 400, the length can't be corrected. The alternative is to let her bookmark stay past the end.
- **Does the librarian see past her own bookmark?** No. She may be reading the novel too. To look after the whole guide, she puts her bookmark at the end.
- **Does a bookmark at chapter 7 include chapter 7?** Yes. It's the last chapter that she has finished, and it starts at 0.
- **What becomes of a replaced note once she reaches its replacement?** It leaves the guide, the search and the counts. She can still unfold it, marked as an earlier belief.
- **May the librarian move a note earlier?** Only back toward the chapter that its writer chose, so a slip of hers can't spoil anything.
- **What about her own unsaved typing, when her bookmark goes back?** It stays in its form, or is quoted in a notice if the form has gone or would now give it another chapter, since losing it seemed worse. Nobody else is shown it.
- **May a librarian see a report's chapter, if it's beyond her bookmark?** Yes, so that she can move the note there. It does tell her that the note bears on that chapter.
- **Is there more than one novel?** No, a site has one. Changing the book's title keeps its notes and bookmarks.

## Rules that always hold

A *visitor* can only join or sign in. A *reader* keeps a bookmark, reads the guide, and writes, marks and reports notes. A *librarian* is a reader who also describes the book, moves and removes notes, and invites and disables readers. An *admin* is a librarian who also gives out roles.

1. Nothing beyond my bookmark reaches me: not a note, a name, a search result or a count. That goes for librarians too, and for notes that I wrote myself.
2. Asking for something beyond my bookmark gets the same answer as asking for something that doesn't exist.
3. A replaced note stays in my guide until I reach the chapter of its replacement, and nothing hints that it will be replaced.
4. Only I can move my bookmark, and it's never past the end of the book.
5. I can only write about chapters that I've finished, and can't touch a note that's beyond my bookmark, or a mark or a report on one. If I remove a note, all its marks go with it.
6. Nobody else can write in my name or change my words. Only I or a librarian can remove my note.
7. A note never appears before the chapter that its writer chose. Only a librarian can hold it back to a later one, and no revision undoes that.
8. A note can only be marked as replacing one that's in an earlier chapter at the time. Only whoever marked it, or a librarian, can take that back.
9. Only librarians see what I've reported, and nobody can report in my name.
10. Only a librarian can change the book's details.

## Other rules

- A character or a place is in my guide from the first note about it that I've reached, and that note decides its spelling.
- Names with the same words are the same name, whatever their case and whatever is between the words. So Anne-Marie is Anne Marie, but not Annemarie. Accents count, except in a search. Two characters with one name need telling apart, as Old Nils and Young Nils.
- A note links to a name that it gives in full. If the name's last word has a capital, it needs one in the note too. Punctuation is ignored, so "He was old. Nils came" links to Old Nils. If a character and a place share a name, it links to the one that comes first.
- A name has up to 60 characters, a note up to 500, and a book up to 500 chapters. A search lists its first 50 notes, and counts them all.
- Any reader may mark anyone's notes as replacing each other, even under different names. If several replace one note, the earliest counts.
- A mark outlasts a move or a revision. Removing a replacement brings the belief back.
- A mark is refused if notes that she has reached would then replace each other in a ring.
- A bookmark can go back, which hides those chapters again. Everyone in the circle can see where it is, until its reader is disabled.
- A search is cleared if it was typed at a later bookmark than the reader's, whoever typed it. A link to the form for a note only fills in a name that's in her guide.
- If it's online, an open page follows within a few seconds when a bookmark is moved on another device, or a note is moved, revised or removed. Back then asks the server, and doesn't show the screen as it was. A page that's offline keeps what it had.
- A report has no words, only an optional chapter. The note stays visible meanwhile. Moving it later closes the reports that asked for no more than that.
- A librarian may move a note beyond her own bookmark, and then can't see it or move it back until she gets there.
- The book can't be shortened past anyone's bookmark. Notes don't stop it, since that would reveal them, so any beyond the new end wait until it's lengthened.
