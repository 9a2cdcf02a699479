# Notes

## Open questions

Nobody could be asked, so each has an answer for now.

- **Does the librarian see past her own bookmark?** No. She may be reading the novel too. To look after the whole guide, she puts her bookmark at the end.
- **Does a bookmark at chapter 7 include chapter 7?** Yes. It's the last chapter that she has finished, and it starts at 0.
- **What becomes of a replaced note once she reaches its replacement?** It leaves the guide, the search and the counts. She can still unfold it, marked as an earlier belief.
- **May the librarian move a note earlier?** Only back toward the chapter that its writer chose, so a slip of hers can't spoil anything.
- **Who may join?** Anyone who can reach the site and has an email address. share/joining.stet makes it by invitation only.

## Rules that always hold

A *visitor* can only join or sign in. A *reader* keeps a bookmark, reads the guide, and writes, marks and reports notes. A *librarian* is a reader who also describes the book, moves and removes notes, and invites and disables readers. An *admin* is a librarian who also gives out roles.

1. Nothing beyond my bookmark reaches me: not a note, a name, a search result or a count. That goes for librarians too, and for notes that I wrote myself.
2. Asking for something beyond my bookmark gets the same answer as asking for something that doesn't exist.
3. A replaced note stays in my guide until I reach the chapter of its replacement, and nothing hints that it will be replaced.
4. Only I can move my bookmark, and it's never past the end of the book.
5. I can only write about chapters that I've finished, and can't touch a note that's beyond my bookmark.
6. Nobody else can write in my name or change my words. Only I or a librarian can remove my note.
7. A note never appears before the chapter that its writer chose. Only a librarian can move it to a later one, and its writer can't undo that.
8. A note can only be marked as replacing one from an earlier chapter. Only whoever marked it, or a librarian, can take that back.
9. Only librarians see what I've reported, and nobody can report in my name.
10. Only a librarian can change the book's details.
