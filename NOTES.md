# Notes

## Open questions
None.

## Rules that always hold
Who may do what:
- A visitor sees nothing of the team's work, and people join by invitation only.
- An engineer sees the shelf, the rounds, the results and the plans, and answers for themselves. Nobody gives, changes or removes someone else's answer, except by deleting the whole round.
- A lead does that too. Only a lead changes the shelf or a plan, or posts, rewords, closes or deletes a round. A lead can invite engineers, and may enable any engineer, whoever disabled them.
- An admin is a lead who also gives out roles.
- No rename, invitation or added admin makes two people share a name who didn't before.

Who sees what:
- Until a round closes, nobody learns another person's range, answers or note, not even a lead or an admin. Then everyone sees every range and where they agree, but only the notes of those who were done at the close. No plan, search or count gives away more than that.

Rounds:
- Everyone in a round compares with the same finished tasks: the shelf as it was when the round was posted.
- A new task isn't reworded once anyone has answered, even if they take that answer back.
- Nobody's "I'm done" or note is accepted for a range other than the one that they were shown.
- Once a round has closed, no answer is added, changed or taken back, and the round never opens again.
- A round can be deleted whether it's open or closed, and leaves no answers behind.
- A finished round and its task on the shelf show the same days. Clearing those and recording them again loses nothing that a lead wrote on the shelf.

Ranges:
- A range runs from the longest task called smaller to the shortest task called bigger, and stays open at an end that has no such task. "The new task is bigger" calls the finished task smaller.
- Each comparison comes from the middle of the finished tasks that remain. Nobody is asked something that their answers already settle, so no range runs backwards.
- Whatever someone has answered when the round closes is their range. It counts even if they aren't done or have been disabled, and it's marked if it's unfinished.
- Ranges that only touch, such as 3–5 days and 5–8 days, don't agree. If all the ranges meet at one number, the result says so.
- Cutting down unfinished ranges never widens a planning range, and changes none whose ranges are all finished.

Plans and searches:
- A plan never says "Fits" unless its tasks would fit with every one at the top of what it counts for.
- No task is in two plans or twice in one, and no deleted round is in any, even when leads act at once.
- A search lists a round only if it has the phrase, and never twice. It changes nothing that's saved.

## Other rules
Names:
- Two names are the same if they differ only in capitals, in how an accented letter is composed, or in the kind or number of spaces around their words. Capitals follow Unicode's default and not Turkish, so "IŞIK" and "Işık" differ, as do "Sıla" and "Sila".
- A rename or an invitation is refused if someone else has the name, even if they're invited or disabled. The form says that it's in use and keeps what was typed, and nothing is saved or mailed. Nobody clashes with their own name, even if they already share it. A rename or a withdrawn invitation frees a name.
- A long name wraps, except for someone's own name in the header, which is cut short, or left to its initials on a narrow screen.

The shelf and the forms:
- A pasted list is added whole or not at all, and pasting it again adds its tasks again. A line is refused if its last comma could be inside a number, as in "Fix typo, 0,5" or "Python 3,5".
- Cancel or Escape discards a form that opens over the screen, and a click beside it does nothing. A task's edit form shuts if the task leaves the shelf, and stays shut if it comes back.
- The shelf's edit form and "Correct the days" always say that rounds already open will still use the task as it was.
- Recording a closed round's days puts its task on the shelf, and clearing them takes it off. Removing the task from the shelf leaves the round's days, and deleting the round leaves the task.
- A round's task comes back with the title and note that it last had on the shelf, even if a lead had taken it off. It takes the round's title and description only the first time, or if it left the shelf under a build that didn't keep them. An edit on the shelf never rewords the round.

An open round:
- The middle is counted in tasks, not days, and of two middle tasks the longer is shown. One answer settles every task that took the same days. "Can't tell" skips just that task, and moves neither end.
- A comparison doesn't show the finished task's days until it's answered, though anyone can look them up on the shelf.
- Everyone sees who hasn't started, who is comparing and who has said "I'm done", as it happens. Being done takes a finished range.
- Redoing an answer takes back the later ones too, and withdraws "I'm done" and the note. The note's text is back in the box when its writer finishes comparing, and "I'm done" hands in whatever the box then holds. Until then it's in no result or search, even its writer's.
- If someone's range has changed since they pressed "I'm done" or "Save the note", they're told so and nothing is saved. A redo that ends at the same range doesn't stop them.
- A round waits for everyone who can sign in, but a lead can close it at any time, after being told who isn't done. If anyone else is comparing by the time that they confirm, it stays open, and they're told who.

Results:
- If stretches tie for the agreed range, that's shown as a split, or as "No agreement" if no two ranges overlap. Someone who only skipped is listed, but not counted. Someone who took every answer back isn't listed.
- "Where people differ" lists only the finished tasks that were judged both ways. After a skip, two ranges can differ with nothing listed.
- The planning range comes from the ranges that have an end, and there's none without any. Each unfinished one is first cut down to its part between the finished ones' lowest low end and highest high end, if it overlaps that stretch and doesn't just touch it. Then for every full five ranges, the lowest low end and the highest high end are set aside, an open end being the most extreme. It runs from the lowest low end that's left to the highest high end that's left, and either or both may be open.
- The history has two scores for finished tasks. One is for those that had one agreed range, even if that was one person's. The other is for those whose planning range has an end. Landing exactly on an end counts as in range. Wherever a task is said to have been in range, or to have taken longer or less, the words name the range.

Plans:
- Plans are listed newest first, and two may have the same name. Deleting one asks first, and leaves its rounds. It's refused if its name, days or tasks have changed since the lead saw them.
- A plan's tasks are rounds, whether open, closed or finished, in the order that leads give them. "Find a task" offers the latest 100 whose titles match, and a blank box matches them all. One is added at the end. Adding it to another plan moves it, once the lead has been shown which plan it will leave.
- A lead whose screen is out of date is refused if they add a task that's already in the plan, remove or move one that has left it, or move one to just above a task that has left it. If a task has gone into a plan that they weren't shown, it stays there, and they're told which.
- A task counts for its recorded days, even once it's off the shelf, or else for its planning range, with an open low end as 0. If its round is open or has no ranges, it's "Not estimated" for everyone, and counts from 0 with an open high end. A planning range that's open at both ends counts the same, but reads "Unknown", and isn't among those that the plan says are not estimated.
- Each row has the total down to it, and the plan has its last row's, or "0 days". One open high end makes a total's open. It reads "16–26 days", "12 days", "At least 16 days", "Up to 5 days" or "Unknown". Only a plan's figures have commas, as in "1,000 days".
- A total "Fits" if its high end is at most the days available, and "Doesn't fit" if its low end is more than those. Otherwise it "Might fit". It's drawn as a bar against a line for the days available, which is always halfway along, so the bar stops at twice those days.

Searching:
- The Rounds screen finds rounds, open or closed, by their title, their description or a note, and not by the shelf, people's names or plans' names. It searches the notes of those who are done, even if they've since been disabled. In an open round that's just the searcher's own, which says that only they can see it.
- There and in "Find a task", what's typed is one phrase, matched anywhere within one text, and no character is special. Capitals, accents and spaces at either end are ignored, and any run of spaces or line breaks counts as one space. "ss" finds "ß", and a straight quote finds a curly one. Composed and decomposed text match alike, so part of a letter finds neither: "テ" doesn't find "デ".
- While the box is blank, or has only what's ignored, the screen has the open rounds and the latest results. Otherwise the matches take their place, after a short pause in the typing, and follow changes as they happen. The search is in the address, so Back and a reload keep it. So does "Back to the rounds" in a round that was opened from it.
- The screen says how many rounds match, or "No round matches". It lists the latest to be posted first, and if there are more than 50, it lists the latest 50 and says so.
- Each match links to its round, and says whether that's open or closed. Under its title are its description if that matched, and then the notes that matched, in order of their writers' present names. They're shown whole, with the phrase marked wherever it matched, in whole letters. Of two matches that overlap, the first is marked.
