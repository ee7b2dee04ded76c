# Reviews

## 2027-01-08, after search was extended to replies
One small bug. Nothing that was tried lost data, gave a turn to the wrong member or showed a hidden reply.

**Tried on the built server,** with a local mail relay:
- Calls by a visitor, a demoted steward and a disabled member. Three accepts at once, four askers for one free member, 30 questions at once against the daily limit, and two admins demoting each other.
- A kill while it was saving, which lost nothing that it had confirmed. Warnings that the relay refused, which arrived after a restart and held up no one else's mail. Control characters in a title that's mailed.
- Searches with curly quotes, ligatures and the case and accents of five alphabets. On 2,000 answered questions in Russian, Vietnamese or Korean, none took over 0.13 s.
- In Chromium, pressing Approve just as another reply moves under the pointer. The press is stopped at 0.2 s, and counts after a second.

**Tried through the page, in scenes:** drafts across questions, tabs, reloads, lost requests and a closed question; an addition under a steward's screen; the clock set back over a restart; a board link with bad parameters; and a chain of 40 on a phone.

### Bug
1. **An older page that empties says that the whole list is empty.**
   - Input: 26 questions are open. Bo chooses Open and then "Older questions", which lists the oldest. Its asker accepts an answer.
   - Right: the 25 that are still open, or a message that there are no *older* ones.
   - Seen: "No questions are open to everyone right now.", above the "Newest questions" button. If the oldest is withdrawn instead, Latest's second page says "No questions yet. Ask the first one, and you'll start a chain.", even after a reload. The second page of a search that matches the other 25 says "No questions match."

### For the owner to decide
Each of these was seen, and could hurt someone. NOTES.md or README.md allows all but the third.
1. **Unsafe advice that has been passed on isn't recalled.** Bo accepts Ann's reply, Cy accepts Bo's, and Ann's is taken down. Cy gets no email, and is offered the next question. Bo is emailed, but his next turn says "You were helped with Focusing", with no warning.
2. **An accepted reply that's taken down can't be replaced.** Even a steward's safe reply is refused, with "This question has already been answered." Its row says "Answered by ann" and "No replies", and nothing on the asker's board warns them.
3. **A member can take a steward's name.** Bo renames himself "Admin" and replies. Once that's approved, the asker sees "Admin replied" and "Checked for safety by Admin". Rule 10 holds for accounts, but not for the names that people see.
4. **A steward can approve their own reply,** so nobody else need read it. Yet a lone steward can't approve any reply to their own question.
5. **A turn goes quiet when its member's reply is taken down.** Their board no longer shows it as waiting, and no reminder comes. Other members still couldn't reply 47 hours later.
6. **A mail outage can pause someone without their being told.** With the relay down for a week, Ann missed two turns and was paused. No email about either turn or the pause ever came.
7. **Anyone with an email address can join and use up turns.** A stranger's question took the only member in line, so the next one opened to everyone.
8. **Setting the clock back splits a chain.** Admin helps Ann, the clock goes back an hour, and Ann helps Bo. The diagram has two chains, and says that Ann knew it already.
