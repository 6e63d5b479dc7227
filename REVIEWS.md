# Reviews

Each review describes the program as it was then. The owner has since had points 2, 4 and 6 of the first changed, and points 1 and 2 of the second. The other points stay as they are.

## 2027-01-08, at 87caa08: no bug found

### What was tried
All of it was on the built server, through Chromium or by direct calls.
- **Results:** 45 random rounds of up to 11 people, with ties, skips, unfinished ranges, and days from 0.01 to 1,000. The page's agreed and planning ranges, the history's scores and a plan's running totals matched a model written for this review.
- **Searching:** punctuation, emoji, several alphabets, very long phrases, 300 matches, typing on a slow line, an outage, Back and reloads.
- **Input:** odd numbers of days, blank and overlong texts, 23 awkward pasted lists, and posting with 5,908 tasks on the shelf.
- **Doing things twice or late:** a double click on an answer, a redo or a close while a note is being typed, a rewording during the question before a close, and clearing a task's days and recording them again.
- **Other callers:** a visitor, an engineer making a lead's calls, and a lead changing an admin's invitation. Then 40 closes, each racing 11 people who sent their answer twice, followed by a kill and a restart. No accepted answer was lost or doubled.
- **Secrecy:** what a teammate's open tab receives while someone answers. It gets one update, as they begin, however many answers follow.

### For the owner to decide
None of these is counted as a bug. The likeliest to hurt is first.
1. **Someone can pass for a teammate.** Bo renamed himself "Ann" followed by a zero-width space, and the results then had two ranges under "Ann". A Cyrillic "А" was accepted too. README.md names this gap. Should such names be refused?
2. **A search can miss words that are there.** "first, then" doesn't find a note with a line break after "first,", and "to pdf" doesn't find a title with two spaces in "to  PDF". NOTES.md has both as rules. "한글" and "データ" don't find the same words stored in decomposed form, as they may be when copied from a file's name. A lead could conclude that the team has never met the task.
3. **A pasted list can be misread,** though its preview shows the titles and days that will be saved.
   - "Fix typo-0,5" is read as "Fix typo-0", of 5 days, as "ENG-123,5" deliberately is.
   - Three tab-separated rows, with `"Done at last` as the first one's note and `size 5"` as the third's, were saved as one task with the other two inside its note. A spreadsheet's cell of several lines looks just the same.
4. **Clearing a task's days loses its edits on the shelf.** After the days were recorded again, its title and note were the round's, and what a lead had since written was gone. The form says only that the task comes off the shelf.
5. **Whoever runs the server can learn about an open round.** A hidden note could be read in the data folder. The log also has a line for each answer, with who gave it, and with a shelf of 1, 2, 3, 5, 8, 13, 21 and 34 days, only the ranges below 2 days take four answers. That matters if a lead runs the server.
6. **A plan's "Find a task" doesn't ignore outer spaces,** as the Rounds search does. "Newcomer " gave "No matches" for the task "Newcomer", and a phone's keyboard often adds that space.
7. **A one-letter search can hold up the page.** "e" took 10 s with 50 rounds listed, each with a description and eight notes of 2,000 characters. "migration" took 1.6 s.

The timing hint that README.md names was tried on a shelf of two tasks. "Bigger" ends after one answer and "smaller" doesn't, but the team sees "Comparing" for both until the person says that they're done.

## 2027-01-08, at 88042bc: no bug found

This one looked where the review above didn't.

### What was tried
All of it was on the built server, through Chromium or by direct calls.
- **Accounts:** links that were used, withdrawn, or sent before a disabling or a new password. Odd and repeated addresses, two admins demoting each other at once 30 times, a demotion and a disabling with the page open, and restarts with other admin settings.
- **A shared browser:** signing out with a second tab open, going Back, and someone else signing in after a session had ended. None of them showed the first person's range or unsent note.
- **Mail:** a relay that was down across a kill and a restart, and then refused two addresses among good ones. Each good invitation came once and worked, and a withdrawn one never came.
- **Saved data:** a journal that was cut short, altered or missing, and a second server on the same folder. Each start was refused or had all the data. An upgrade from 776b6a7, with an old tab still open, kept the answers and hid a withdrawn note.
- **Size:** 1,500 closed rounds of eight people, with 400 of them in a plan. The history, the plan, the shelf and a round each opened within half a second. Posting worked with 2,000 tasks on the shelf, each with the longest note.
- **Changes under someone's hands:** a note edited on two devices or while it was being saved, a shelf task edited by two leads, a round posted while a task was being picked, a plan's row removed while another was being moved, and Back during the question before a close or a deletion.
- **The page:** double clicks on roles, "Disable" and a plan's "Remove", keys with Ctrl, Alt, Shift or Meta held, days typed in four locales, another time zone, sorting the history, a chart of 12 ranges on a phone, and ten tabs at once.

Backups weren't tried.

### For the owner to decide
None of these is counted as a bug, and NOTES.md has the rules behind all but 4 and 7. The likeliest to hurt is first.
1. **One unfinished range can undo a round's planning range.** Three people finished at 8–13 days, and a fourth left after one answer, at "Over 5 days". The results said "All 4 ranges agree" on 8–13 days, but the planning range was "Over 5 days". A plan of 100 days with only that task got "Might fit", and no number of days would make it fit. Should an unfinished range count towards the planning range?
2. **Correcting the shelf doesn't reach an open round, and the form doesn't say so.** A task was saved as 50 days in place of 5, and corrected after a round was posted but before anyone had answered. That round still gave the range "21–50 days". Taking a task off the shelf does warn of this.
3. **A lead can let someone back in whom an admin disabled.** Lee enabled Ann, and she signed in with her old password. Leads can invite engineers anyway, but an admin may expect a disabling to last.
4. **Nobody is told that an invitation couldn't be delivered.** The relay refused the address, and the server gave up. The person stayed listed as invited, like anyone else, and only the log said why.
5. **One skip can hide the widest disagreement from "Where people differ".** Ann skipped the first task and ended at "Under 1 day", and Bo ended at "Over 21 days". The section was left out, though the chart showed both ranges.
6. **A title that's corrected on the shelf isn't found under its new spelling.** The finished round "Imoprt users" was renamed "Import users" there, and a search of the rounds for "import" found nothing. The round itself can't be reworded once anyone has answered.
7. **The tables' searches miss words that their rows show.** "2.5 days" found nothing in the history or on the shelf, where a row read just that. Nor did "No agreement" or "Not finished" in the history, though "2.5" worked there.
