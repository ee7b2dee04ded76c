# Notes

## Open questions
None.

## Who may see and do what
- **A visitor** can only join, sign in or reset a password.
- **A member** sees every question, approved reply, line and diagram, and their own replies. They ask, reply, pass their own turn, accept an answer to their own question, and start or end their own break.
- **A steward** also reads and checks the replies to other people's questions, replies during anyone's turn, takes additions down, withdraws questions, looks after the subjects, and invites and disables members. Only stewards see email addresses.
- **An admin** is a steward who also gives out roles.

## Rules that always hold
1. A question goes to the most recently helped member on its subject who has no other question waiting. A member who's disabled or on a break is skipped.
2. Nobody is offered their own question, and nobody replies to it.
3. Nobody is offered a question while another is waiting for them, so at most one ever is.
4. A turn lasts two days, and is never handed to someone else. The question opens sooner only if its member passes, which starting a break does for them, or their account is disabled.
5. During a turn, only its member or a steward can reply. After it, anyone but the asker can, until the question is answered or withdrawn.
6. An asker never sees a reply that a steward hasn't approved, even if the asker is a steward.
7. What a steward approved is what's shown: the words of a question, an addition or a reply never change.
8. Only the asker accepts an answer, only an approved one, and only once.
9. Accepting an answer puts the asker at the front of that subject's line. Nothing else changes a line.
10. Nobody asks, replies or approves in someone else's name.
11. A reply that was sent back or taken down is never approved.
12. Everything is dated by the server's clock when it's saved, and keeps that date.
13. Nobody gets more than 10 questions or 30 replies saved as a member in any 24 hours, even by sending many at once or across a restart.
14. Disabling a member leaves no question held for them.
15. Whenever a reply is taken down, its asker is warned, and so is its author unless they took it down.
16. No question is offered to, or held for, a member who's on a break, even one asked as the break begins or just after a restart.
17. A break never changes the order of a line, and never hands a turn to someone else.
18. Nobody sets or ends another member's break. Only its member is shown when it ends or why it began.
19. A search tells nobody anything about the words of a reply that they may not read.
20. A search finds every question on its tab and subject whose title and details have all its words, and lists each question once.
21. No email speaks well of a reply that was taken down before it was sent.
22. Once an addition is taken down, only its asker and stewards are told anything of its words.
23. Nobody can choose a name that another account has, even if two try at once.

## Other rules
- Two days are 48 hours from when the question was asked.
- "Waiting" means waiting for that member to answer, on any subject. A member whose own question is unanswered still takes turns.
- Passing, answering or letting a turn run out costs no place in line.
- If nobody in line is free, a question opens to everyone at once. A pass opens it to everyone too, and not to the next in line.
- A question stops waiting for a member once a reply of theirs is approved, so they can be offered another. Its two days still run.
- Taking a reply down doesn't end a turn. Its member can reply again or pass, though the question doesn't wait for them again, so their board doesn't remind them of it.
- Disabling a member ends every turn of theirs that's still running on an unanswered question, whatever became of their replies. Those questions open to everyone, and say that the member had left. Their approved replies stay, and can be accepted. Enabling them gives no turn back.
- Everyone can see how many replies are with a steward, but not whose they are.
- A member has at most one unchecked reply to a question. They can take it back to edit it, which adds its words to their draft.
- A reply's draft stays on its author's device until it's sent or discarded, for up to six months, even through a sign-out. They can still read it if the question has closed.
- If someone else's reply arrives while a steward's screen is open, they press Check it before they can decide, since it may have replaced one that they'd read.
- A steward may approve their own reply, as a separate step.
- A steward who asks needs another steward, both to check the replies and to take them down.
- A steward has to give a reason for sending a reply back, and may add a caution when approving one.
- A steward can take an approved reply down for good, which leaves their warning in its place. If it had been accepted, the question stays answered, the asker stays in line, and the diagram strikes it out.
- An asker can't edit a question, but can add to it up to ten times. A steward has to have seen each addition before deciding, and an earlier approval says that it came before one.
- For each addition to a question with a reply that stands approved, every steward but the asker gets "A question has changed since its reply was checked". It links to the question, quotes no reply or addition, and is turned off with the rest. The reply stays approved unless a steward takes it down.
- Any steward can take an addition down for good, with a reason, even on their own question or a closed one. Everyone then sees the warning and the reason, as for a reply. It still counts as one of the ten, and nothing else about the question changes.
- Its asker then gets "An addition of yours was taken down", unless they took it down. That's sent as the warnings about a reply are, and quotes neither the addition nor the reason.
- A withdrawn question is listed only for its asker, though its link still works. Its unchecked replies are never checked.
- A question or a reply counts toward its limit for exactly 24 hours from when it was saved, even if it's withdrawn, taken back or sent back. That goes by its date, so setting the clock back makes no room. A refused attempt doesn't count, and nor does a post from before there were limits.
- One more is refused when it's sent, even on the member's own turn, with a message that gives the limit. Nothing is saved, nobody is offered a turn or emailed, and what was typed stays.
- Stewards aren't limited, and what they post as stewards isn't counted. Nothing else has a daily limit, and anyone may join.
- A new board has six subjects. Names are unique, whatever their case. A retired subject takes no new questions.
- In the diagram, an answer follows from the last help that its author accepted on that subject before writing it. If there was none, it starts a chain. A clock that's set back may split a chain, as README.md says.
- Members are emailed about their turns, approved replies to their questions, and replies of theirs that are sent back or accepted. Stewards are emailed about replies to check. Anyone can turn these off, and they're given up if they can't be sent for three days.
- If a question is already answered when a reply is approved, the asker's email is "Your question has another reply", and says nothing of accepting.
- When a reply is taken down, its asker gets "Don't follow a reply that you were given", and its author gets "A reply of yours was taken down". Each links to the question, and quotes neither the reply nor the warning. They're sent even to someone who has turned mail off or been disabled, and are tried until the mail relay takes them. Members further down the chain aren't emailed.
- Taking a reply down drops any unsent "Your question has a reply", "Your question has another reply" or "Your answer was accepted" that's about it. Mail about other replies still goes. A try that's waiting for the relay is stopped within a tenth of a second, but what the relay has been given can't be recalled.
- The board reminds an author of a reply that was sent back for three days.
- The diagram first appears with its names and titles at least 11 pixels in size, in any window from 320 to 2,560 pixels wide, even if it then has to be panned.

### Members' names
- Joining, inviting and renaming refuse a name that another account has, even an invited or disabled one, with "Someone already has that name." Nothing is saved, and what was typed stays. README.md says which names are the same.
- Someone who's joining is told before their code is mailed, and again if the name has been taken by the time that they enter it.
- Someone who hasn't accepted can be invited again under the same name. Withdrawing their invitation frees it.
- Accounts that already share a name keep it, in any case or spacing, until they choose another. An admin whom the server's settings add is "Admin", whoever else is.

### Search
- A search has at most 200 characters. Its words match in any order, as part of a longer word, and whatever their case or accents.
- A question matches if each word is in its title, its details, or an addition or a reply that the searcher may read, accepted or not. For an author or a steward, that includes some that are unchecked, sent back or taken down. Different words may be in different places, but one word can't run from one place into the next.
- Members' names, subjects' names and stewards' notes and reasons aren't searched.
- If a question matches only thanks to its replies, its row says "Found in a reply by Ann", or "by you". That's the author of the oldest such reply with a word that the title, the details and the additions that the searcher may read all lack. The oldest is the first that was sent, even if another was approved sooner.
- A search that's on screen keeps up with the board.
- A search answers within a second on a board of 2,000 questions, each with a reply of 500 characters.

### Breaks
- A break lasts until its member comes back, or for 1 to 90 whole days of 24 hours from when it's saved. A new one replaces the old, and they can end it at any time. Nothing else ends it early, not even being disabled and enabled.
- A member on a break keeps their places, and lines show them as "On a break". They can do all that they could before, and accepting still moves them to the front.
- Starting a break passes every turn of theirs that's still running, even one that they've answered, once they've confirmed that. Their replies stay, and coming back gives no turn back.
- Their board and their account screen say when the break ends or why it began, beside "I'm back".

### Turns that nobody takes
- A question *needs help* while it's neither answered nor withdrawn, and no reply to it stands approved. A turn is *idle* while its question needs help and its member has no reply on it. A reply that they took back doesn't count, but any other does.
- If a turn is running and idle 24 hours after it began, its member gets "One day left on your turn", once. If the server or its mail was down then, that's sent later, provided that the turn is still running and idle. A turn that only becomes idle later gets none.
- A turn that's idle when it runs out is missed. A member's second miss, on any subject, starts a break until they come back, and they get "We've paused your turns". The break begins the instant the turn runs out, even if the server is stopped.
- Sending any reply, passing, or the start of a break sets a member's count of misses to zero. Nothing else does.
- A turn that was running when reminders and misses were introduced is reminded and counted like any other.
- If a question needs help when it opens to everyone, for any reason, every steward and the first five in its line get "A question is open to everyone", once each. Left out, before the five are counted, are the asker, the member whose turn it was, and anyone who's disabled, on a break or has mail off. For a turn that ran out while the server was stopped, that's judged when it starts again.
- A question that's already open gets no call, even if its approved reply is then taken down.
- Those three emails link to their question, quote no reply, and are turned off with the rest. A break stops no other email.
