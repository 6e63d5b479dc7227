# Bigger or Smaller

Bigger or Smaller helps an engineering team estimate new work without guessing at days. A lead keeps a shelf of finished tasks, with the days that each took. For each new task the lead opens a round, in which every engineer says whether it's bigger or smaller than a few of the finished ones. That gives each of them a range of days, which nobody else sees until the lead closes the round.

The team then sees where the ranges agree. A history shows how the estimates held up, a plan shows how many tasks fit in a sprint, and anyone on the team can search the rounds.

## Running a round
Start the server from this folder, and wait until it prints `ready 8080`.

    ADMIN_EMAIL=you@example.com ADMIN_PASSWORD=choose-a-password SMTP=log stet run

1. Open http://127.0.0.1:8080, and sign in with that address and password. You're an admin, who can do all that a lead does.
2. Go to **Shelf** and press **Paste a list**. Paste these lines, and press **Add them all**.

   ```
   Typo, 1
   Export, 2
   Login, 3
   Webhooks, 5
   Search, 8
   Billing, 13
   Migration, 21
   ```

3. Go to **People**, and invite Ann at ann@example.com. Because of `SMTP=log`, the server prints her link and doesn't mail it. Open that link in a private window, choose a password, and sign in there as Ann.
4. Back in your own window, go to **Rounds** and press **Post a task**. Call it "Single sign-on", and press **Open the round**.
5. Say that it's **Bigger** than Webhooks, **Smaller** than Billing and **Bigger** than Search. Your range is 8–13 days. Press **I'm done**.
6. In Ann's window, open the round and answer **Bigger**, **Smaller** and **Can't tell**. Her range is 5–13 days. Press **I'm done**.
7. In your own window, press **Close the round**, and then **Close and reveal**.

Both windows now show the result. "Where the ranges agree" is **8–13 days**, which is the stretch that the most ranges cover. "Planning range" is **5–13 days**, which is what the task counts for in a plan. It spans everyone's ranges, less the lowest low end and the highest high end for every full five.

When the work is finished, press **Record how long it took**, and the task joins the shelf for later rounds. The server keeps everything in the folder data/.

## What's proved and what's tested
`stet prove --thorough` proves the rules below for every input. The proofs trust Stet's store, and its sign-in to say who is calling. They say nothing about timing, a call that panics, or what the page draws.

- **Comparing.** A range runs from the longest task called smaller to the shortest called bigger. The next task comes from the middle of those still unsettled, so no answer can contradict another. An answer is saved as it was given, just when its round is open and it's about that person's next task. A redo drops that answer and the later ones. "I'm done" is accepted only for the finished range that the page says it showed.
- **Secrecy.** Until a round closes, no reply to anyone else depends on a person's answers or note, though others see whether they've begun or are done. The note of someone who isn't done stays hidden after the close too. This is proved one call at a time, in src/privacy.stet, so it leaves out any call that's added later, and the few that are listed below as tested.
- **Results.** A closed round lists everyone who answered once, with their own name and range. The agreed range is exactly the days that the most ranges cover, and the number said to agree is right. The planning range follows its rule in NOTES.md, never runs backwards, and is never widened by cutting down an unfinished range.
- **Plans.** A plan is sent with each of its tasks once, in order, and each counts for its recorded days, or else its planning range, or else is "Not estimated". Totals are exact, and one "Fits" just when its tasks would fit with every one at its high end. Adding, moving or removing a task leaves the plan's other tasks in it and in order, and a task never moves out of a plan that the page didn't name.
- **Searching.** A search counts just the rounds that have the phrase, and lists the latest 50 once each, with just the texts that matched. It never shows a withdrawn note, or another person's from an open round.
- **Saved data.** Only a lead or an admin changes the shelf, a round or a plan. Nobody changes an answer that's someone else's or in a closed round, except by deleting the round. A round keeps its copy of the shelf until it closes, never reopens, and isn't reworded once anyone has answered. A lead can't close it without having been warned of everyone who is still comparing. A round's task comes back to the shelf with the words that it left with. A deleted round leaves no answers behind and is in no plan, and nobody is given a name that someone else has.

One rule is checked on every change and isn't proved: a round shows the same days as its task on the shelf.

The rest is only tested, by `stet test --thorough --scripts`, which needs Node 22.15 or later and Chromium.
- Tests check that a visitor is refused, and who may invite people, disable them and give roles.
- They check secrecy for the calls about accounts, changing the shelf directly, and starting or editing a plan, and for fetching the accounts in the progress list. They play a round twice with different answers, and compare what others are sent.
- They check that the results, the history and a plan each start from all of a round's ranges, and from which of those are finished. They also check the history's scores, "All ranges together" and "Where people differ".
- They check which of two middle tasks is shown, which spellings are the same name, what counts as a match in a search, and how a pasted list is read.
- They check that a valid "I'm done" is accepted, and that names, titles, notes and days are saved as they were typed.
- They check the words, figures and drawings on the screens, and that the page reports rightly the range, plan or warning that it showed.
- They try races, lost replies, screens that are out of date, crashes, restarts and older data, and compare the server with plain models over generated steps.

## Limits
- A task takes more than 0 days and at most 1,000, to two decimal places. A title has up to 120 characters, and a description or a note up to 2,000. A plan's days and name have the same limits as a task's.
- No task can be posted while the shelf is empty.
- The planning range guesses at an unfinished range, by cutting it down to the stretch that the finished ones span. That can be too hopeful: beside a finished 8–13 days, "Over 5 days" counts as 8–13. One that overlaps no such stretch stays whole, so beside 3–5 days, "Over 5 days" leaves the planning range open and its plan can't say "Fits".
- Nothing is hidden from whoever runs the server. They can read its data folder, and its log has a line for each answer, with who gave it.
- The team sees who is comparing and who is done as it happens, and on a tiny shelf that timing can hint at a range.
- Names that merely look alike are allowed, such as "Bo" with a Cyrillic "о" or with an invisible character in it.
- A pasted "Fix typo-0,5" is read as 5 days, and a pasted note that opens with a quote can swallow the next rows.
- Only the log says that an invitation couldn't be delivered.
- The tables' searches find "2.5", but not "2.5 days" or "No agreement".
- A one-letter search of many long notes takes seconds to draw.
- A "Redo" that arrives late also takes back answers given meanwhile on another device.
- Stet's pages are experimental, and `stet doc KNOWN.pages` lists their known bugs.

## Putting it online
For a hosting service, run `stet release --verify --target x86_64-linux-gnu` and then `stet deploy docker`, which adds a Dockerfile and out/backup. Ship everything in out/, and give it these settings. `stet doc DEPLOY BACKUPS` has the rest.
- HOST=0.0.0.0 serves other machines, and PORT is 8080 by default. HOSTS lists the names that people call it by, separated by commas, such as notes.example.com or a router's nas.lan or nas.fritz.box. The server refuses any other, apart from an address or a local name such as localhost.
- STET_BEHIND_PROXY=https says that a proxy in front of it handles TLS. With no proxy, as on a local network, set it to `none`. Passwords and cookies then travel unencrypted.
- DATA is the folder that it saves in, which has to be on a disk that lasts. After the first start, set DATA_THERE=1, so that it won't start empty if that disk is missing. Back it up with `out/backup --from FOLDER --to NEW_FOLDER`, and never with cp. Do that before each update too, since an older build may refuse the data afterwards. One from before Plans does, once there's a plan, and so does one that didn't keep a task's words when it left the shelf, once a round has kept some.
- ADMIN_EMAIL and ADMIN_PASSWORD add an admin. Use an address that's yours, since its mail can reset the password. Without them a new server has no account to sign in to. Admins can demote or disable each other, and if none can sign in, a new address adds another. They get the first free name of "Admin", "Admin 2" and so on.
- SMTP is the mail relay's HOST:PORT, and SMTP_LOGIN is user:password@HOST if it needs a login. MAIL_FROM is the sender's address, and SITE_URL is where a mail's links lead.

## Reading the code
[NOTES.md](NOTES.md) has the rules in full. The server is in src/, the page is in site/, and what both may use is in share/. Begin with share/comparing.stet, share/agreement.stet and share/planning.stet, and then read src/state.stet and src/access.stet.

The page uses Stet's look, data_table, sortable, combobox, dialog, menus, shortcuts, relative_time, avatar and icons. The range chart, the bookshelf and a plan's bars are drawn by hand, since there's no part for charts. People, a search's matches, the plans and their tasks are lists and not tables, since they have no columns to compare or their order matters. The search box is a plain field, since a combobox only picks an option. There are no toasts, tabs or tooltips, since each change shows where it's made, each section has an address, and the chart prints each range.
