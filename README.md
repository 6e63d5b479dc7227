# Bigger or Smaller

An estimating tool for one engineering team. A lead keeps a shelf of finished tasks, with the days that each took, and posts new ones. Each engineer says whether a new task is bigger or smaller than a few finished ones, which narrows it to a range. When the lead closes the round, everyone sees where the ranges agree and where people differ. Once the work is done it joins the shelf, and the history shows how the estimates held up. Each closed round also has a planning range, and a lead lines tasks up in a plan to see how many fit in a sprint. Anyone on the team can search the rounds by their titles, descriptions and notes.

**The planning range guesses at unfinished ranges.** Nobody knows where someone who left early would have ended, so their range is cut down to the stretch that the finished ones span. That can be too hopeful: beside a finished 8–13 days, "Over 5 days" counts as 8–13, and a plan of 13 days "Fits", though that person might have gone on to "Over 21 days". And a range that doesn't overlap the stretch stays whole, as does any in a round with no finished range: beside 3–5 days, "Over 5 days" still leaves the planning range open, and its plan can't say "Fits".

## Trying it
    ADMIN_EMAIL=you@example.com ADMIN_PASSWORD=choose-a-password SMTP=log stet run

Open http://127.0.0.1:8080 and sign in with those. Stock the shelf, post a task, and invite the team from People. `SMTP=log` prints each invitation's link in place of mailing it. The server also starts with no settings, but then it has no account to sign in to. Admins give out roles, and can demote or disable each other.

[NOTES.md](NOTES.md) has the rules and the open questions. To read the code, begin with share/comparing.stet and share/agreement.stet, and then src/state.stet and src/access.stet. Plans are in share/totals.stet and src/plans.stet, and searching is in share/phrases.stet and src/search.stet. The page is in site/.

## What's proved and what's tested
`stet prove --thorough` proves the rules in these lists. The proofs trust Stet's store, and its sign-in to say who is calling. They say nothing of a call that panics, or of what the page draws.

**Comparing** (share/comparing.stet and src/estimates.stet)
- A range runs from the longest task called smaller to the shortest called bigger, and is open just where there's no such task.
- The next task is from the middle of those that the answers leave unsettled, and there is one as long as any is unsettled. No answer about it can contradict an earlier one.
- An open round's page is sent that person's own saved answers, their range and their next task.
- An answer is accepted just when its round is open and it's about that person's next task. It's saved as it was given.
- Redoing an answer drops it and the later ones. "I'm done" changes no answer, and answering never marks anyone as done.
- "I'm done", or saving the note, is accepted only for the finished range that the page says it showed. If it's refused, nothing changes.

Which of two middle tasks is shown, that the page sends the range that was on the screen at the press, and that a valid "I'm done" is accepted with the note as typed, are only tested.

**Secrecy** (src/access.stet and src/privacy.stet)
- Only one function can look inside someone's saved answers and note. It gives them only to that person until the round closes, and then to the whole team. It leaves out the note of someone who wasn't done at the close, and changes nothing else.
- While a round is open, nothing that anyone else is sent depends on a person's answers or note, not even a refusal. Others can still see whether they've begun, and whether they've said that they're done.
- The same goes for the note of someone who isn't done, even once the round has closed.

Those last two are proved one call at a time, in src/privacy.stet. That leaves out the calls about accounts, those that change the shelf directly or start or edit a plan, fetching the accounts for the progress list, and any call that's added later. Those are only tested, by playing a round twice with different answers or notes, and comparing what the others are sent.

**Nothing is hidden from whoever runs the server.** They can read its data folder, and its log has a line for each answer, with who gave it.

Nothing is proved about timing. It's tested that an engineer's queries don't copy someone else's hidden answers, which would make them slower for some answers than for others. The team does see who is comparing and who is done as it happens, and on a tiny shelf that timing can hint at a range: with two tasks, "bigger" takes one answer and "smaller" takes two.

**Results** (src/results.stet, share/agreement.stet and share/planning.stet)
- A closed round lists everyone who has an answer in it, once each, with their own name and range, and with their note just if they were done. That includes someone who has since been disabled.
- The agreed range is exactly the days that the most ranges cover. In a split, the sides make up those days between them, and don't overlap.
- The number said to agree is the number whose ranges cover the agreed range, or each side of the split. The total counts every range that has an end.
- It's "No agreement" just when there are several ranges and no two overlap, and "No ranges" just when there are none.
- For the planning range, an unfinished range is cut down to its part in the stretch that the finished ones span, if it overlaps that, and every other range stays whole. It then runs from the lowest low end to the highest high end, after one of each is set aside for every full five ranges. It never runs backwards, and there's none just when no range has an end.
- Cutting never widens the planning range, and changes nothing if every range is finished. If every unfinished range overlaps that stretch, the planning range lies within it.

The last five rules are proved of whatever ranges the code is given. **That the results, the history and a plan each start from all of the round's ranges, and from which of them are finished, is only tested.** So are the history's list and scores, whether a task finished in range, that a split has no more sides than it needs, and what's under "All ranges together" and "Where people differ".

**Plans** (src/plans.stet and share/totals.stet)
- A plan is sent with each of its tasks once, in order, and no others. A task counts for its recorded days, or else its planning range. It's "Not estimated" just when it has neither or its round is open, whoever is looking.
- A total is exactly the sum of the low ends and of the high ends, and is open just when some task's high end is. That goes for each running total too.
- A total "Fits" just when the tasks would fit with every one at its high end. Otherwise it "Doesn't fit" just when they wouldn't even at their low ends.
- A lead can add any task that's in no plan, and it goes at the end. One that's in another plan is moved just if the lead was shown that it would leave that plan.
- A task can be removed or reordered just when it's still in the plan, and so is any task that it's to go above. A move puts it where the lead asked, keeps the plan's other tasks in order, and changes no task's plan.
- Deleting a plan frees its tasks, and changes no round and no other plan.

The page works out each row's running total with those proved functions. That it gives them the rows in the order that it draws them is only tested. So are the page's report of which plan it showed the lead, when deleting a plan is accepted, the wording of a total, the count of tasks that aren't estimated, that plans are listed newest first, and which tasks are offered for adding.

**Searching** (src/search.stet)
- A round is listed only if it has the phrase, and never twice. The phrase has to be within its title, its description or one note that the searcher may see.
- Every such round is counted, and the latest 50 are listed, latest first. That order trusts Stet to give a later round a higher id.
- Each is sent with its title, whether it's open, its description just if that matched, and just the notes that matched, once each and under their writers' names.
- A search never shows a note that its writer withdrew by a redo, or another person's from an open round. By the proof under Secrecy, such a note can't change what others' searches list or count either.

Searching changes nothing that's saved, since it's a query, which the compiler doesn't let edit the data. What counts as a match, there and in a plan's "Find a task", is in share/phrases.stet, and is only tested: that capitals, accents and outer spaces are ignored, that a run of spaces or line breaks counts as one space, that composed and decomposed text match alike, and that no character is special. So are the order of a round's notes, the marks, following changes and going back.

**Names** (src/state.stet and src/account.stet)
- No change gives anyone a name that someone else has, unless it was already theirs. That covers renames, invitations and admins whom the settings add.
- The function that sets a name in a rename or an invitation refuses it just when it's someone else's and not already that person's own.

Which spellings are the same name, that a refusal saves and mails nothing, and that an added admin gets the first free one, are only tested. Capitals and extra spaces are ignored, but **names that merely look alike are allowed,** such as "Bo" with a Cyrillic "о" or with an invisible character in it.

**Saved data** (src/state.stet, src/rounds.stet and src/shelf.stet)
- No change adds, alters or removes an answer after its round has closed, or for another person, except by deleting the whole round. A deleted round leaves no answers behind.
- Only a lead or an admin changes the shelf, a round or a plan. A round keeps its copy of the shelf until it closes, never reopens, and isn't reworded once anyone has answered.
- Whatever takes a round's task off the shelf, the round keeps the title and note that it had there, for as long as it's off. Recording days after they were cleared puts it back with those, and correcting the days changes neither.
- No deleted round is in a plan, and no task is in a deleted plan. A task's place is saved under its round's id, so it can't be in two plans or twice in one.
- A lead can post a task just when the shelf isn't empty, and its round gets every task's title, days and note.
- A lead can close an open round just when they've been warned of everyone who is still comparing, and its title, description and poster's name are as they saw them. Answers may have changed meanwhile. No other round closes with it. That the page reports rightly whom it warned them of is only tested.

**Checked as the server runs,** and not proved: a round shows the same days as its task on the shelf.

**Only tested,** by `stet test --thorough --scripts`, which needs Node 22.15 or later and Chromium:
- That a visitor is refused, and who may invite people, disable them and give roles.
- That titles, descriptions, shelf tasks and days are saved as a lead typed them, that clearing a round's days takes its task off the shelf, and how a pasted list is read.
- That the calls work together. src/routes.tests and src/plans.tests compare the server with plain models after each of a series of generated steps.
- The words, figures and drawings on the screens.
- Races, lost replies, screens that are out of date, crashes and restarts.

## Stet's parts
The page uses the look, data_table, sortable, combobox, dialog, menus, shortcuts, relative_time, avatar and icons. The range chart, the bookshelf and a plan's bars are drawn by hand, since there's no part for charts. People is still the starter's list and not a data_table, as it has no columns to compare. A search's matches are a list, since their order is fixed and each has whole notes under it, and its box is a plain field, since a combobox only picks an option. Plans and their tasks are lists too: their order is fixed or is the lead's, sorting would make nonsense of a running total, and sortable doesn't suit a table. There are no toasts, since each change shows where it's made, no tabs, since each section has an address, and no tooltips, since the chart prints each range.

## Putting it online
Stet's pages are experimental, and `stet doc KNOWN.pages` lists their known bugs.

For a hosting service, run `stet release --verify --target x86_64-linux-gnu` and then `stet deploy docker`, which adds a Dockerfile and out/backup. Ship everything in out/, and give it these settings. `stet doc DEPLOY BACKUPS` has the rest.
- HOST=0.0.0.0 serves other machines, and PORT is 8080 by default. HOSTS lists the names that people call it by, separated by commas, such as notes.example.com or a router's nas.lan or nas.fritz.box. The server refuses any other, apart from an address or a local name such as localhost.
- STET_BEHIND_PROXY=https says that a proxy in front of it handles TLS. With no proxy, as on a local network, set it to `none`. Passwords and cookies then travel unencrypted.
- DATA is the folder that it saves in, which has to be on a disk that lasts. After the first start, set DATA_THERE=1, so that it won't start empty if that disk is missing. Back it up with `out/backup --from FOLDER --to NEW_FOLDER`, and never with cp. Do that before each update too, since an older build may refuse the data afterwards. One from before Plans does, once there's a plan, and so does one that didn't keep a task's words when it left the shelf, once a round has kept some.
- ADMIN_EMAIL and ADMIN_PASSWORD add an admin. Use an address that's yours, since its mail can reset the password. If no admin can sign in, a new address adds another, who is called "Admin 2" or the like if "Admin" is taken.
- SMTP is the mail relay's HOST:PORT, and SMTP_LOGIN is user:password@HOST if it needs a login. MAIL_FROM is the sender's address, and SITE_URL is where a mail's links lead.
