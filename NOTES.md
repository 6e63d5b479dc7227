# Notes

## Open questions
- **Which task is "called smaller"?** An engineer judges the new task, but the brief's range speaks of the finished ones. We take "the new task is bigger" to call the finished task smaller, so that its days become the low end. The other reading would run every range backwards.
- **Do ranges that only touch agree?** We say no. With 3–5 days and 5–8 days, two people gave opposite answers about a 5-day task. If all the ranges meet at one number, the result says so.
- **Does an unfinished range count?** We say yes. Whatever someone has answered when the round closes is their range, and it's marked as unfinished.
- **Who may join?** A server is for one team, and its plans aren't public, so people join by invitation only.

## Rules that always hold
Who may do what:
- A visitor sees nothing of the team's work.
- An engineer sees the shelf, the rounds and the results, and answers for themselves.
- A lead does that too. Only a lead changes the shelf, or posts, rewords, closes or deletes a round. A lead can invite engineers.
- An admin is a lead who also gives out roles.

Rounds:
- Nobody sees another person's range, answers or note until the round closes. That includes leads and admins.
- Once a round has closed, everyone sees every range, and where they agree.
- Once a round has closed, no answer is added, changed or taken back, and the round never opens again.
- Nobody answers for someone else. Answers only go otherwise when their whole round is deleted.
- Everyone in a round compares with the same finished tasks: the shelf as it was when the round was posted.
- A new task isn't reworded while anyone has an answer about it.

Ranges:
- A range runs from the longest task called smaller to the shortest task called bigger. It stays open at an end that has no such task.
- Each comparison comes from the middle of the finished tasks that remain.
- Nobody is asked something that their answers already settle, so no range runs backwards.
