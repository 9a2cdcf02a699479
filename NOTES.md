# Notes

## Open questions

None.

## Rules that always hold

A *visitor* can only join or sign in. A *reader* keeps a bookmark, reads the guide, and writes, marks and reports notes. A *librarian* is a reader who also describes the book, moves and removes notes, and invites, renames and disables readers. An *admin* is a librarian who also gives out roles. A librarian *may change* a reader's account, and an admin any account but her own.

1. Nothing beyond my bookmark reaches me: not a note, a name, a search result or a count. That goes for librarians too, and for notes that I wrote myself.
2. Asking for something beyond my bookmark gets the same answer as asking for something that doesn't exist.
3. A replaced note stays in my guide until I reach the chapter of its replacement, and nothing hints that it will be replaced.
4. Only I can move my bookmark, and it's never past the end of the book.
5. I can only write about chapters that I've finished, and can't touch a note that's beyond my bookmark, or a mark or a report on one. If I remove a note, all its marks go with it.
6. Nobody else can write in my name or change my words. Only I or a librarian can remove my note.
7. A note never appears before the chapter that its writer chose, or before the one to which a librarian last moved it, even if that was its writer's own choice at the time. Only a librarian can move it, and no revision undoes that.
8. A note can only be marked as replacing one that's in an earlier chapter at the time. Only whoever marked it, or a librarian, can take that back.
9. Only librarians see what I've reported, and nobody can report in my name.
10. Only a librarian can change the book's details.
11. Only I, or a librarian who may change my account, can change my name.
12. Nothing beyond a librarian's bookmark changes what her dialogs list, count or answer, and they touch no note beyond it.
13. No address or title that the app makes spells out a name from the guide, or what was searched for.
14. Notes that are moved together all move, or none does, and no other note changes.
15. Two names are one subject for me just when notes that stand for me join them, directly or through other names.
16. Nothing that I see or am told hints at a join that I haven't reached.
17. Joining and parting lose no note. Each one that I've reached belongs to exactly one subject, with its words unchanged.
18. My report is saved, and gets the same answer, whatever becomes of its mail.
19. One report never brings a librarian two mails, unless a failure leaves it unknown whether the first was sent.
20. My unsaved typing never comes back in a form with another chapter, kind or names than it had when I left it.
21. Only librarians are sent my email address.
22. Two spellings of one name get the same results from a search, if they differ only in case or in what's between their words.

## Other rules

- A site has one novel. Changing its title keeps its notes and bookmarks.
- Anyone with an email address may join, and write without limit.
- A bookmark is the last chapter that she has finished, and starts at 0. To look after the whole guide, a librarian puts hers at the end.
- A note's text is shown as written, and a search finds it, even if it gives a name that enters the guide later. Its writer and the librarians are warned, once they've reached that name. That goes by the name, and not by its subject. A draft is also warned about the names in its two fields.
- A name that only a replaced note gave as its other one no longer links or opens anything. Warnings and the move dialog still go by it, since readers who are behind still have it.
- A name enters her guide with the first note that she has reached which has it in either field, even an earlier belief, and that note decides its spelling. A name with no notes of its own is in her guide only while it's joined.
- A note may give one other name for its subject, under "Also known as". That can be any name but the note's own, and the field suggests those of the same kind in her guide. It's part of the note's words, so it's shown, revised, moved and removed with it. "Write what replaces it" fills in both names.
- While that note stands for her, it *joins* its two names. Joins chain, and a repeat or a ring does no harm. A place never joins a character.
- A joined subject is listed and counted once, and dates from its earliest note. It's headed by the name that its last standing joining note is written under, by chapter and then by time of writing. Its other names are on its page, and in its row as far as they fit, in the order that they entered. A note shows the name that it was written under, if that isn't the heading.
- Any of a subject's names links to it, except in its own notes, and a search treats all of them as its name. Links to it have its heading's address. "Add a note" and "Add another name" fill in its heading.
- A draft is warned if its subject has notes by the draft's chapter, earlier beliefs included, under names that aren't joined there to the one that she typed. One press switches to any of those, and clears "Also known as" if it had that name. She can still save. That goes by the Name field and the saved notes, so a draft is warned even if its own "Also known as" makes the join.
- Names with the same words are the same name, whatever their case and whatever is between the words. So Anne-Marie is Anne Marie, but not Annemarie. Accents count, except in a search. Two characters with one name need telling apart, as Old Nils and Young Nils.
- Punctuation in a search only separates its words, as it does in a name, and a search with no words finds nothing. Each word may be any part of a longer one, and is marked in the notes' texts. So "Olav's" also looks for "s", and marks each one.
- A note links to a name that it gives in full. If the name's last word has a capital, it needs one in the note too. Punctuation is ignored, so "He was old. Nils came" links to Old Nils. If a character and a place share a name, it links to the one that had the name first.
- A name has up to 60 characters, a note up to 500, and a book up to 500 chapters. A search lists its first 50 notes, and counts them all.
- Any reader may mark anyone's notes as replacing each other, even under different names. If several replace one note, the earliest counts.
- Once she reaches its replacement, a note leaves the guide, the search and the counts. She can still unfold it, marked as an earlier belief.
- A mark outlasts a move or a revision, and counts even when it's then out of order, so that its belief never stands. Removing a replacement brings the belief back.
- A mark is refused if notes that she has reached would then replace each other in a ring. A ring can still form through a note that she hasn't reached, and is mended by taking back any of its marks.
- A bookmark can go back, which hides those chapters again. Everyone in the circle can see where it is, until its reader is disabled.
- Her own unsaved typing stays when her bookmark goes back, and nobody else is shown it. When she returns to a note's form, by a reload, Back or a new tab, it's put back if the form has the chapter, kind and names that she left. Otherwise it's quoted in a notice.
- It's also quoted if she picked a suggested name, or if her note's chapter, kind or names were revised elsewhere while she was typing. It may be if she left the suggestions open, or chose a chapter or a kind and the guide has changed since.
- Each name has an address, a row of digits that's worked out from it and its kind. It opens the name's subject for anyone who has the name in her guide, whichever notes are removed, and for anyone else it's like an address for nobody. Its tab is titled "Character" or "Place".
- Someone who already suspects a name can work out its address, and test the guess against one that he has been sent.
- Back and Forward bring a search back. It's cleared by a reload or a sign-out, or if it was typed at a later bookmark than hers is now. A link to the form for a note only fills in a name that's in her guide.
- If it's online, an open page follows within a few seconds when a bookmark is moved on another device, or a note is moved, revised or removed. Back then asks the server, and doesn't show the screen as it was. A page that's offline keeps what it had.
- A report has no words, only an optional chapter, which a librarian sees even if it's beyond her bookmark. The note stays visible meanwhile. Moving it later closes the reports that asked for no more than that.
- When a note that has no open report gets one, each librarian who has reached the note is sent a mail of her own, unless she's the reporter or is disabled. A further report or a changed one sends nothing, and nor does one that was saved before the app mailed them.
- A librarian who hasn't reached the note isn't mailed when she gets there either, since her desk then has it. So if no librarian has reached a note, nobody hears of its report.
- If a first report closes before its mail is sent, a second one on that note isn't mailed in its place, and the note is only on the desk.
- The mail's subject is "A note was reported in" and the book's title. It gives the name that the note is written under and any other, its chapter and text, the reporter, any chapter that she suggests, and a link to the desk. Those are as they are when it's sent.
- A librarian gets at most ten of these mails in 24 hours for one reader's reports, and the rest are never mailed. One that's dropped unsent doesn't count, and one that has to be repeated counts once.
- A mail that's waiting counts toward the ten for as long as she could still be sent it, and then for 24 hours from when it's sent. So the end of a long outage brings her ten of a reader's at most, which are his first.
- A mail that can't be sent, even because mail isn't set up, is tried again for as long as its report is open. It's dropped if by then that has closed, even if its reporter has made another, or if the librarian has been disabled or made a reader, or the note is beyond her bookmark.
- A librarian may move a note beyond her own bookmark, and then can't see it or move it back until she gets there. She can move one back only as far as the chapter that its writer now has.
- Earlier releases didn't record a move to the writer's own chapter, so such a note isn't held until it's moved again.
- When she moves a note later, the dialog follows each of its names that enters her guide at its chapter. It lists the other notes that she has reached which have that name's words in a row, in either of their names or in their text, and come before the chapter that she has typed. That includes earlier beliefs. None is ticked at first. Those that are listed and ticked move with it, and their reports close as for any move.
- Only the first note's names are followed. If Eva's only note goes along with Holm's, the notes that name Eva stay where they are, unless the librarian moves Eva's note by itself first.
- Those words count even as part of a longer name, or as a namesake's, so moving Holm lists "Captain Holm", "Holm's farm" and a place called Holm, but not "Holmen". If the name's last word has a capital, it needs one in a text, as for a link.
- If a note has changed since she ticked it, even so as to leave the list, nothing moves and she's told. Those that are still listed stay ticked for her next press.
- One move can carry 16 MB of ticked notes, which is some 25,000 of full length in a Latin script.
- A librarian can remove, in one step, the work of a disabled reader whose account she may change. It covers just the notes that the librarian has reached: those that the reader wrote, and the reader's marks between and reports on the rest. Each note goes as any removed note does.
- She first confirms that, and is told how many notes will go, earlier beliefs included. Whenever her bookmark is short of the end, she's told that anything further on stays. If the count or her bookmark changes meanwhile, nothing goes until she confirms again.
- On any note in her guide, a librarian can choose "Who wrote it?", which gives its writer's name and email address, even if he's disabled.
- A reader may call herself anything of up to 100 characters, even someone else's name. A librarian can rename her, disabled or not, which doesn't stop her from changing it again.
- The book can't be shortened past anyone's bookmark, even a disabled reader's. Notes don't stop it, since that would reveal them, so any beyond the new end wait until it's lengthened.
