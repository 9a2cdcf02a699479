# Notes

## Open questions

None.

## Rules that always hold

A *visitor* can only join or sign in. A *reader* keeps a bookmark, reads the guide, and writes, marks and reports notes. A *librarian* is a reader who also describes the book, moves and removes notes, and invites, renames and disables readers. An *admin* is a librarian who also gives out roles. A librarian *may change* a reader's account, and an admin any account but her own. A note *stands* for a reader who has reached it, and hasn't reached one that replaces it.

1. Nothing beyond my bookmark reaches me, or changes anything that I'm told: not a note, a name, a join, a search result, a count or a dialog's list. Asking for it gets the same answer as asking for something that doesn't exist. That goes for librarians too, and for notes that I wrote myself.
2. A replaced note stays in my guide until I reach the chapter of its replacement, and nothing hints that it will be replaced.
3. Only I can move my bookmark, and it's never past the end of the book. Only a librarian can change the book's details.
4. I can only write about chapters that I've finished, and can't touch a note that's beyond my bookmark, or a mark or a report on one. If I remove a note, all its marks go with it.
5. Nobody else can write or report in my name, or change my words. Only I or a librarian can remove my note, and only I or a librarian who may change my account can change my name.
6. A note never appears before the chapter that its writer chose, or before the one to which a librarian last moved it, even if that was its writer's own choice at the time. Only a librarian can move it, and no revision undoes that. Notes that are moved together all move, or none does, and no other note changes.
7. A note can only be marked as replacing one that's in an earlier chapter at the time. Only whoever marked it, or a librarian, can take that back.
8. Two names are one subject for me just when notes that stand for me join them, directly or through other names. Joining and parting lose no note: each one that I've reached belongs to exactly one subject, with its words unchanged.
9. Two spellings of one name get the same results from a search, if they differ only in case or in what's between their words.
10. Only librarians see what I've reported, or are sent my email address.
11. My report is saved, and gets the same answer, whatever becomes of its mail. It never brings a librarian two mails, unless a failure leaves it unknown whether the first was sent.
12. No address or title that the app makes spells out a name from the guide, or what was searched for.
13. My unsaved typing never comes back in a form with another chapter, kind or names than it had when I left it.

## Other rules

### The book and the circle

- A site has one novel, and changing its title keeps its notes and bookmarks. It can't be shortened past anyone's bookmark, even a disabled reader's. Notes don't stop that, since it would reveal them, so any beyond the new end wait until it's lengthened.
- A bookmark starts at 0, and can go back, which hides those chapters again. Everyone in the circle can see where it is, until its reader is disabled.
- A book has up to 500 chapters, a note up to 500 characters, a name in the guide up to 60, and a reader's own name up to 100. A reader may write any number of notes.
- A librarian can rename a reader, disabled or not, and the reader can change her name again. "Who wrote it?" answers for a disabled writer too.
- Before she removes a disabled reader's work, a librarian is told how many notes will go, earlier beliefs included. Whenever her bookmark is short of the end, she's told that anything further on stays. If the count or her bookmark changes meanwhile, nothing goes until she confirms again.

### Names

- Names with the same words are the same name, whatever their case and whatever is between the words. So Anne-Marie is Anne Marie, but not Annemarie, and accents count. Two characters with one name need telling apart, as Old Nils and Young Nils.
- A name enters her guide with the first note that she has reached which has it in either field, even an earlier belief, and that note decides its spelling. A name with no notes of its own links and opens only while it's joined. Warnings and the move dialog still go by it afterwards, since readers who are behind still have it.
- A note's "Also known as" can be any name but its own, and the field suggests those of the same kind in her guide. A place never joins a character. The other name is part of the note's words, so it's shown, revised, moved and removed with them, and "Write what replaces it" fills in both names.
- A joined subject dates from its earliest note. It's headed by the name that its last standing joining note is written under, by chapter and then by time of writing. Links to it have its heading's address, and "Add a note" and "Add another name" fill in its heading. Its other names are on its page, and in its row as far as they fit, in the order that they entered. A note shows the name that it was written under, if that isn't the heading.
- A note links to any other subject whose name it gives in full. If the name's last word has a capital, it needs one in the note too. Punctuation is ignored, so "He was old. Nils came" links to Old Nils. If a character and a place share a name, it links to the one that had the name first.
- A note that gives a name before that name enters the guide is still shown and found as written. Its writer and the librarians are warned, once they've reached the name. That goes by the name and not by its subject, and in a draft it covers the two name fields too.
- A draft is also warned if its subject has notes by the draft's chapter, earlier beliefs included, under names that aren't joined there to the one that she typed. Its own "Also known as" doesn't count as a join. She can still save, or switch to any of those names in one press, which clears "Also known as" if it had that name.
- A name's address is a row of digits that's worked out from it and its kind, so it outlasts any of its notes. Its tab is titled "Character" or "Place". A link to the form for a note only fills in a name that's in her guide.

### Replacements

- Any reader may mark anyone's notes as replacing each other, even under different names. If several replace one note, the earliest counts, and removing them brings the belief back.
- A mark outlasts a move or a revision, and counts even when it's then out of order, so that its belief never stands. A mark is refused if notes that she has reached would then replace each other in a ring. A ring can still form through a note that she hasn't reached, and is mended by taking back any of its marks.

### Searches

- A search ignores accents, and treats all of a subject's names as its name. Punctuation only separates its words, and with no words it finds nothing. Each word may be any part of a longer one, and is marked in the notes' texts, so "Olav's" also looks for "s", and marks each one. It lists the first 50 notes, and counts them all.

### Reports and their mail

- A report has no words, only an optional chapter, which a librarian sees even if it's beyond her bookmark. The note stays visible meanwhile. Moving it later closes the reports that asked for no more than that.
- Only a report on a note that has no open one is mailed. Each librarian who has reached the note by then gets a mail of her own, unless she's the reporter or is disabled. One who gets there later has it on her desk, so if no librarian has reached a note, nobody hears of its report. A further report or a changed one sends nothing, even if the first closes before its mail is sent.
- The mail's subject is "A note was reported in" and the book's title. It gives the name that the note is written under and any other, its chapter and text, the reporter, any chapter that she suggests, and a link to the desk. Those are as they are when it's sent.
- A mail that can't be sent is tried again for as long as its report is open. It's dropped if by then that has closed, even if its reporter has made another, or if the librarian has been disabled or made a reader, or the note is beyond her bookmark.
- A librarian gets at most ten mails in 24 hours for one reader's reports, and the rest are never mailed. A mail counts for as long as she could still be sent it, and then for 24 hours from when it's sent, so the end of a long outage brings her his first ten at most. One that's dropped unsent doesn't count, and one that has to be repeated counts once.

### Moves

- A librarian may move a note beyond her own bookmark, and then can't see it or move it back until she gets there. She can move one back only as far as the chapter that its writer now has.
- When she moves a note later, the dialog follows each of that note's names that enters her guide at its chapter. It lists her other notes from before the chapter that she has typed, earlier beliefs included, which have the name's words in a row in either of their names or in their text. So moving Holm lists "Captain Holm", "Holm's farm" and a place called Holm, but not "Holmen". In a text, a capital is needed as it is for a link. The listed notes' own names aren't followed, so if Eva's only note goes along with Holm's, the notes that name Eva stay.
- None is ticked at first. Those that are listed and ticked move with the note, up to 16 MB of them, which is some 25,000 of full length in a Latin script. If one has changed since she ticked it, even so as to leave the list, nothing moves and she's told. Those that are still listed stay ticked for her next press.

### An open page

- If it's online, an open page follows within a few seconds when a bookmark is moved on another device, or a note is moved, revised or removed. Back then asks the server, and doesn't show the screen as it was. A page that's offline keeps what it had.
- Back and Forward bring a search back. It's cleared by a reload or a sign-out, or if it was typed at a later bookmark than hers is now.
- Her own unsaved typing stays when her bookmark goes back, and nobody else is shown it. When she returns to a note's form, by a reload, Back or a new tab, it's put back, or else quoted in a notice. It's quoted if the form no longer has the chapter, kind and names that she left, if she picked a suggested name, or if her note's chapter, kind or names were revised elsewhere while she was typing. It may be quoted if she left the suggestions open, or chose a chapter or a kind and the guide has changed since.
