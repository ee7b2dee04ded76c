# Notes

## Open questions
None.

## Rules that always hold

### Who may do what
1. A visitor can only join, sign in or reset a password.
2. A member sees every question, approved reply, line and diagram, and their own replies. They ask, reply, pass their own turn, accept an answer to their own question, and start or end their own break.
3. A steward also reads and checks the replies to other people's questions, takes additions down, withdraws questions, looks after the subjects, and invites and disables members. Only stewards see email addresses. An admin is a steward who also gives out roles.
4. Nobody asks, replies or approves in someone else's name, and nobody can choose a name that another account has, even if two try at once.

### Lines and turns
5. Only the asker accepts an answer, only an approved one, and only once. That puts them at the front of the subject's line, and nothing else changes a line.
6. A question goes to the most recently helped member on its subject who isn't its asker, isn't disabled or on a break, and has no other question waiting. So at most one ever waits for a member.
7. A turn lasts 48 hours from when the question was asked, and is never handed to someone else or given back. The question opens sooner only if its member passes, starts a break or is disabled.
8. During a turn, only its member or a steward can reply. After it, anyone can, until the question is answered or withdrawn. An asker never replies to their own question.
9. No question is held for a member who's disabled or on a break, even one that they've answered, or one that's asked at that very moment or just after a restart.
10. Nobody sets or ends another member's break. Only its member is shown when it ends or why it began.

### Safety
11. An asker never sees a reply that a steward hasn't approved, even if the asker is a steward.
12. What a steward approved is what's shown: the words of a question, an addition or a reply never change.
13. A reply that was sent back or taken down is never approved.
14. Once an addition is taken down, only its asker and the stewards are told anything of its words.
15. Whenever a reply or an addition is taken down, the asker is warned by email, and so is the reply's author, apart from whoever took it down. A warning goes even to someone who has turned mail off or been disabled, and is tried until the mail relay takes it.
16. No email speaks well of a reply that was taken down before it was sent.

### Search, dates and daily limits
17. A search tells nobody anything about the words of a reply that they may not read.
18. A search finds every question on its tab and subject whose title and details have all its words, and lists each question once.
19. Everything is dated by the server's clock when it's saved, and keeps that date.
20. Nobody gets more than 10 questions or 30 replies saved as a member in any 24 hours, even by sending many at once, across a restart, or with the clock set back. Each counts for exactly 24 hours from its date, even if it's withdrawn, taken back or sent back. A refused attempt doesn't count, and nor does a post by a steward or from before there were limits.

## Other rules

### Questions and additions
- A new board has six subjects. Their names are unique, whatever their case. A retired subject takes no new questions.
- A post that's over a daily limit is refused as it's sent, even on the member's own turn, with a message that gives the limit. What was typed stays.
- An asker can add to their question up to ten times, until it's closed. A steward has to have seen each addition before deciding on a reply. An earlier approval stands, and says that it came before the addition.
- A withdrawn question is listed only for its asker, though its link still works. Its unchecked replies are never checked.
- In the diagram, an answer follows from the last help that its author accepted on that subject before writing it. If there was none, it starts a chain.
- The diagram first appears with its names and titles at least 11 pixels in size, in any window from 320 to 2,560 pixels wide, even if it then has to be panned.

### Turns
- A question *waits* for its turn's member until a reply of theirs is approved. They can then be offered another, on any subject, though the first one's two days still run. A member whose own question is unanswered still takes turns.
- If nobody in line is free, a question opens to everyone at once. A pass opens it to everyone too, and not to the next in line.
- Taking a reply down doesn't end a turn. Its member can reply again or pass, though the question doesn't wait for them again.
- The questions that open because their member is disabled say that the member had left. Their approved replies stay, and can be accepted.

### Missed turns
- A question *needs help* while it's neither answered nor withdrawn, and no reply to it stands approved. A turn is *idle* while its question needs help and its member has no reply on it. A reply that they took back doesn't count, but any other does.
- A turn that's idle when it runs out is missed. A member's second miss, on any subject, starts a break until they come back. It begins the instant the turn runs out, even if the server is stopped.
- Sending any reply, passing, or the start of a break sets a member's count of misses to zero. Nothing else does.

### Breaks
- A break lasts until its member comes back, or for 1 to 90 whole days of 24 hours from when it's saved. A new one replaces the old, and they can end it at any time. Nothing else ends it early, not even being disabled and enabled.
- A member has to confirm a break that would pass a turn of theirs. Their replies stay.
- Lines show a member as "On a break". They can still do all else, and accepting still moves them to the front.
- Their board and their account screen say when the break ends or why it began, beside "I'm back".

### Replies
- Everyone can see how many replies are with a steward, but not whose they are.
- A member has at most one unchecked reply to a question. They can take it back to edit it, which adds its words to their draft.
- A draft stays on its author's device until it's sent or discarded, for up to six months, even through a sign-out. They can still read it if the question has closed.
- A reply that was sent back is shown at the top of its author's board for three days.

### Checking and taking down
- A steward has to give a reason for sending a reply back, and may add a caution when approving one.
- A steward's own reply waits for approval like any other. A steward who asks needs another steward, both to check the replies and to take them down.
- If someone else's reply arrives while a steward's screen is open, they press Check it before they can decide, since it may have replaced one that they'd read.
- Taking down an approved reply or an addition needs a reason, and is final. Everyone then sees a warning and the reason in its place.
- If the reply had been accepted, the question stays answered, the asker stays in line, and the diagram strikes it out.
- Any steward can take an addition down, even on their own question or a closed one. It still counts as one of the ten.

### Email
Each email below links to its question, and quotes no reply, addition or steward's note. Anyone can turn off all but the warnings, and a break stops only the call for help.
- Members are emailed about their turns, approved replies to their questions, and replies of theirs that are sent back or accepted. If the question is already answered, an approval's email is "Your question has another reply", and says nothing of accepting.
- Stewards are emailed about replies to check. For each addition to a question with a reply that stands approved, every steward but the asker gets "A question has changed since its reply was checked".
- The warnings are "Don't follow a reply that you were given", "A reply of yours was taken down" and "An addition of yours was taken down".
- Taking a reply down drops any unsent email about its approval or acceptance. A try that's waiting for the relay is stopped within a tenth of a second, but what the relay has been given can't be recalled.
- The reminder, "One day left on your turn", goes once to a member whose turn is running and idle 24 hours after it began. If the server or its mail was down then, it's sent later, provided that the turn is still running and idle. A turn that only becomes idle later gets none.
- A member whose second miss starts a break gets "We've paused your turns".
- The call for help, "A question is open to everyone", is made if a question needs help when it opens, for any reason, and never later. It goes once to every steward and the first five in its line. Left out, before the five are counted, are the asker, the member whose turn it was, and anyone who's disabled, on a break or has mail off. For a turn that ran out while the server was stopped, that's judged when it starts again.

### Members' names
- Joining, inviting and renaming refuse a name that another account has, even an invited or disabled one, with "Someone already has that name." What was typed stays. README.md says which names are the same.
- Someone who's joining is told before their code is mailed, and again if the name has been taken by the time that they enter it.
- Someone who hasn't accepted can be invited again under the same name. Withdrawing their invitation frees it.
- Accounts that already share a name keep it, in any case or spacing, until they choose another. An admin whom the server's settings add is "Admin", whoever else is.

### Search
- A search has at most 200 characters. Its words match in any order, as part of a longer word, and whatever their case or accents.
- A question matches if each word is in its title, its details, or an addition or a reply that the searcher may read. For an author or a steward, that includes some that are unchecked, sent back or taken down. Different words may be in different places, but one word can't run from one place into the next.
- Members' names, subjects' names and stewards' notes and reasons aren't searched.
- If a question matches only thanks to its replies, its row says "Found in a reply by Ann", or "by you". That's the author of the first such reply to be sent that has a word which the question and its readable additions lack.
- A search that's on screen keeps up with the board, and answers within a second on a board of 2,000 questions, each with a reply of 500 characters.
