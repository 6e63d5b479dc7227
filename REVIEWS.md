# Reviews

## 2027-01-08, at 87caa08: no bug found

### What was tried
All of it was on the built server, through Chromium or by direct calls.
- **Results:** 45 random rounds of up to 11 people, with ties, skips, unfinished ranges, and days from 0.01 to 1,000. The page's agreed and planning ranges, the history's scores and a plan's running totals matched a model written for this review.
- **Searching:** punctuation, emoji, several alphabets, very long phrases, 300 matches, typing on a slow line, an outage, Back and reloads.
- **Input:** odd numbers of days, blank and overlong texts, 23 awkward pasted lists, and posting with 5,908 tasks on the shelf.
- **Doing things twice or late:** a double click on an answer, a redo or a close while a note is being typed, a rewording during the question before a close, and clearing a task's days and recording them again.
- **Other callers:** a visitor, an engineer making a lead's calls, and a lead changing an admin's invitation. Then 40 closes, each racing 11 people who sent their answer twice, followed by a kill and a restart. No accepted answer was lost or doubled.
- **Secrecy:** what a teammate's open tab receives while someone answers. It gets one update, as they begin, however many answers follow.

### For the owner to decide
None of these is counted as a bug. The likeliest to hurt is first.
1. **Someone can pass for a teammate.** Bo renamed himself "Ann" followed by a zero-width space, and the results then had two ranges under "Ann". A Cyrillic "А" was accepted too. README.md names this gap. Should such names be refused?
2. **A search can miss words that are there.** "first, then" doesn't find a note with a line break after "first,", and "to pdf" doesn't find a title with two spaces in "to  PDF". NOTES.md has both as rules. "한글" and "データ" don't find the same words stored in decomposed form, as they may be when copied from a file's name. A lead could conclude that the team has never met the task.
3. **A pasted list can be misread,** though its preview shows the titles and days that will be saved.
   - "Fix typo-0,5" is read as "Fix typo-0", of 5 days, as "ENG-123,5" deliberately is.
   - Three tab-separated rows, with `"Done at last` as the first one's note and `size 5"` as the third's, were saved as one task with the other two inside its note. A spreadsheet's cell of several lines looks just the same.
4. **Clearing a task's days loses its edits on the shelf.** After the days were recorded again, its title and note were the round's, and what a lead had since written was gone. The form says only that the task comes off the shelf.
5. **Whoever runs the server can learn about an open round.** A hidden note could be read in the data folder. The log also has a line for each answer, with who gave it, and with a shelf of 1, 2, 3, 5, 8, 13, 21 and 34 days, only the ranges below 2 days take four answers. That matters if a lead runs the server.
6. **A plan's "Find a task" doesn't ignore outer spaces,** as the Rounds search does. "Newcomer " gave "No matches" for the task "Newcomer", and a phone's keyboard often adds that space.
7. **A one-letter search can hold up the page.** "e" took 10 s with 50 rounds listed, each with a description and eight notes of 2,000 characters. "migration" took 1.6 s.

The timing hint that README.md names was tried on a shelf of two tasks. "Bigger" ends after one answer and "smaller" doesn't, but the team sees "Comparing" for both until the person says that they're done.
