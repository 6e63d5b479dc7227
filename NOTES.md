# Notes

## Open questions
None.

## Rules that always hold
Who may do what:
- A visitor sees nothing of the team's work. People join by invitation only.
- An engineer sees the shelf, the rounds, the results and the plans, and answers for themselves.
- A lead does that too. Only a lead changes the shelf or a plan, or posts, rewords, closes or deletes a round. A lead can invite engineers, and may enable any engineer, whoever disabled them.
- An admin is a lead who also gives out roles.

Names:
- No rename, invitation or added admin makes two people share a name who didn't before. Names are the same if they differ only in capitals, in spaces at either end, or in the number of spaces between words.
- Capitals follow Unicode's default, which pairs I with i and not with ı. So the Turkish "IŞIK" and "Işık" are different names, as are "Sıla" and "Sila".

Rounds:
- Nobody sees another person's range, answers or note until the round closes. That includes leads and admins.
- Nobody is sent another person's note unless the round has closed with that person done, however long ago it closed.
- Once a round has closed, everyone sees every range, and where they agree. A range still counts if its owner has been disabled, before the close or after.
- Once a round has closed, no answer is added, changed or taken back, and the round never opens again.
- Nobody gives, changes or removes someone else's answer. A lead can only delete a whole round, open or closed.
- Nobody's "I'm done" or note is accepted for a range other than the one that they were shown.
- Everyone in a round compares with the same finished tasks: the shelf as it was when the round was posted.
- A new task isn't reworded once anyone has answered, even if they take that answer back.
- A deleted round leaves no answers behind.
- A finished round and its task on the shelf show the same days.
- Clearing a round's days and recording them again loses nothing that a lead wrote on the shelf.

Ranges:
- A range runs from the longest task called smaller to the shortest task called bigger. It stays open at an end that has no such task.
- "The new task is bigger" calls the finished task smaller, so that its days become the low end.
- Each comparison comes from the middle of the finished tasks that remain.
- Nobody is asked something that their answers already settle, so no range runs backwards.
- An unfinished range counts. Whatever someone has answered when the round closes is their range, and it's marked as unfinished.
- Ranges that only touch, such as 3–5 days and 5–8 days, don't agree. If all the ranges meet at one number, the result says so.
- Cutting down unfinished ranges never widens a planning range, and changes none whose ranges are all finished.

Plans:
- A plan never says "Fits" unless its tasks would fit with every one at the top of what it counts for.
- A plan gives away nothing about anyone's answers in an open round.
- No task is in two plans or twice in one, and no deleted round is in any, even when leads act at once.

Searching:
- A round is listed only if it has the phrase, and never twice.
- Searching changes nothing that's saved.
- A note that someone may not see has no effect on what their search lists or counts.

## Other rules
- A task takes more than 0 days and at most 1,000, to two decimal places. A title has up to 120 characters, and a description or a note up to 2,000. A plan's days available and its name have the limits of a task's days and title.
- A rename or an invitation is refused if someone else has the name, even if they're invited or disabled. The form says that it's in use and keeps what was typed, and nothing is saved or mailed. A rename or a withdrawn invitation frees a name.
- Nobody clashes with their own name, so they can change its capitals, or be invited again under it. That includes people who already share a name, who keep it until one of them takes another.
- A name is saved as it was typed. In comparing names, a tab or a no-break space is a space, and an accented letter is the same whether it's typed as one character or two.
- A long name wraps, except for someone's own name in the header, which is cut short, or left to its initials on a narrow screen.
- An admin whom the server's settings add gets the first free name of "Admin", "Admin 2", "Admin 3" and so on.
- A pasted list is added whole or not at all. Pasting it again adds its tasks again. A line is refused if its last comma could be inside a number, as in "Fix typo, 0,5" or "Python 3,5".
- Cancel or Escape discards a form that opens over the screen. A click beside it does nothing. A task's edit form shuts if the task leaves the shelf, and stays shut if it comes back.
- The shelf's edit form and "Correct the days" always say that rounds already open will still use the task as it was, even if none is open just then.
- No task can be posted while the shelf is empty.
- The middle is counted in tasks, not days. Of two middle tasks, the longer is shown.
- One answer settles every task that took the same days. "Can't tell" skips just that task, and moves neither end.
- A comparison doesn't show the finished task's days until it's answered. They aren't a secret, since anyone can open the shelf.
- Redoing an answer also takes back the later ones.
- While a round is open, everyone sees who hasn't started, who is comparing and who has said "I'm done", as it happens, since a lead needs that before closing. Being done takes a finished range, and a redo withdraws it. A range counts either way.
- "I'm done" and "Save the note" are refused if the person's range is no longer the one that was on their screen when they pressed. Nothing is saved, and they're told that their range has changed. Only the range counts, so a redo that ends at the same one doesn't stop them.
- A redo also withdraws the note. While the round is open, its text is back in the box when its writer finishes comparing, and "I'm done" hands in whatever the box then holds. The results leave out a withdrawn note even for its writer, who sees what the team sees.
- A round waits for everyone who can sign in, but a lead can close it at any time, after being told who isn't done. If anyone else is comparing by the time that they confirm, it stays open, and they're told who.
- The agreed range is the stretch of days that the most ranges cover. A tie is shown as a split, or as "No agreement" if no two ranges overlap. Someone who only skipped is listed, but not counted. Someone who took every answer back isn't listed, and nor is their note.
- "Where people differ" lists only the finished tasks that were judged both ways. After a skip, two ranges can differ with nothing listed.
- Recording a closed round's days puts its task on the shelf, and clearing them takes it off. Removing the task from the shelf leaves the round's days, and deleting the round leaves the task.
- A round's task comes back with the title and note that it last had on the shelf, even if a lead had taken it off. It takes the round's title and description only the first time, or if it left the shelf under a build that didn't keep them. An edit on the shelf never rewords the round.
- The history has two scores for finished tasks. One is for those that had one agreed range, even if that was one person's. The other is for those whose planning range has an end. Landing exactly on an end counts as in range. Wherever a task is said to have been in range, or to have taken longer or less, the words name the range.
- A closed round's planning range comes from the ranges that have an end, finished or not, and there's none without any. Each unfinished one is first cut down to its part between the finished ones' lowest low end and highest high end, which may be open. It stays whole if it only touches that stretch or misses it, or if none of them is finished. Then for every full five, the lowest low end and the highest high end are set aside, an open end being the most extreme. It runs from the lowest low end that's left to the highest high end that's left, and either or both may be open. Everywhere else, an unfinished range is shown and counted whole.
- Plans are listed newest first, and two may have the same name. Deleting one asks first, and leaves its rounds. It's refused if its name, days or tasks have changed since the lead saw them.
- A plan's tasks are rounds, open or closed, in the order that leads give them. One is added at the end. Adding it to another plan moves it, once the lead has been shown which plan it will leave. If it has gone into some other plan by then, it stays there, and they're told which.
- Any round can be added, even a finished one. The latest 100 whose titles match "Find a task" are offered. It matches as the Rounds search does, and a blank box matches them all.
- A lead whose screen is out of date is refused if they add a task that's already in the plan, remove or move one that has left it, or move one to just above a task that has left it.
- A task counts for its recorded days, even once it's off the shelf, or else for its planning range, with an open low end as 0. If its round is open or has no ranges, it's "Not estimated" for everyone, and counts from 0 with an open high end. A planning range that's open at both ends counts the same, but reads "Unknown", and isn't among those that the plan says are not estimated.
- Each row of a plan has the total down to it, and the plan has its last row's, or "0 days". A total adds the low ends and the high ends exactly, and one open high end makes its own open. It reads "16–26 days", "12 days", "At least 16 days", "Up to 5 days" or "Unknown".
- A total "Fits" if its high end is at most the days available, and "Doesn't fit" if its low end is more than those. Otherwise it "Might fit".
- A total is drawn as a bar against a line for the days available. The line is always halfway along, so the bar stops at twice those days.
- Anyone on the team can search on the Rounds screen. It finds rounds, open or closed, by their title, their description or a note. It doesn't search the shelf, people's names or plans' names.
- The notes that are searched are those of people who are done, even if they've since been disabled. In an open round that's only the searcher's own, which says that only they can see it. Another person's isn't searched until the round closes. A withdrawn note is found by nobody, not even its writer.
- What's typed is one phrase, matched anywhere within one text, and no character is special. Capitals, accents and spaces at either end are ignored. Any run of spaces, tabs or line breaks counts as one space, in the phrase and in the text, and so do other kinds of space, such as a no-break one. Composed and decomposed text match alike, so part of a letter finds neither: "テ" doesn't find "デ". Texts are saved as they were written. As in the history's search, "ss" finds "ß", and a straight quote finds a curly one.
- While the box is blank, or has only what's ignored, the screen has the open rounds and the latest results. Otherwise the matches take their place, after a short pause in the typing, and follow changes as they happen. The search is in the address, so Back and a reload keep it. So does "Back to the rounds" in a round that was opened from it.
- The screen says how many rounds match, or "No round matches". It lists the latest to be posted first, and if there are more than 50, it lists the latest 50 and says so.
- Each match links to its round, and says whether that's open or closed. Under its title are its description if that matched, and then the notes that matched, in order of their writers' present names. They're shown whole, with the phrase marked wherever it matched, in whole letters. Of two matches that overlap, the first is marked.
