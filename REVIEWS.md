# Reviews

## 2027-01-08, after search was extended to replies
One small bug. Nothing that was tried lost data, gave a turn to the wrong member or showed a hidden reply.

**Tried on the built server,** with a local mail relay:
- Calls by a visitor, a demoted steward and a disabled member. Three accepts at once, four askers for one free member, 30 questions at once against the daily limit, and two admins demoting each other.
- A kill while it was saving, which lost nothing that it had confirmed. Warnings that the relay refused, which arrived after a restart and held up no one else's mail. Control characters in a title that's mailed.
- Searches with curly quotes, ligatures and the case and accents of five alphabets. On 2,000 answered questions in Russian, Vietnamese or Korean, none took over 0.13 s.
- In Chromium, pressing Approve just as another reply moves under the pointer. The press is stopped at 0.2 s, and counts after a second.

**Tried through the page, in scenes:** drafts across questions, tabs, reloads, lost requests and a closed question; an addition under a steward's screen; the clock set back over a restart; a board link with bad parameters; and a chain of 40 on a phone.

### Bug
1. **An older page that empties says that the whole list is empty.**
   - Input: 26 questions are open. Bo chooses Open and then "Older questions", which lists the oldest. Its asker accepts an answer.
   - Right: the 25 that are still open, or a message that there are no *older* ones.
   - Seen: "No questions are open to everyone right now.", above the "Newest questions" button. If the oldest is withdrawn instead, Latest's second page says "No questions yet. Ask the first one, and you'll start a chain.", even after a reload. The second page of a search that matches the other 25 says "No questions match."

### For the owner to decide
Each of these was seen, and could hurt someone. NOTES.md or README.md allows all but the third.
1. **Unsafe advice that has been passed on isn't recalled.** Bo accepts Ann's reply, Cy accepts Bo's, and Ann's is taken down. Cy gets no email, and is offered the next question. Bo is emailed, but his next turn says "You were helped with Focusing", with no warning.
2. **An accepted reply that's taken down can't be replaced.** Even a steward's safe reply is refused, with "This question has already been answered." Its row says "Answered by ann" and "No replies", and nothing on the asker's board warns them.
3. **A member can take a steward's name.** Bo renames himself "Admin" and replies. Once that's approved, the asker sees "Admin replied" and "Checked for safety by Admin". Rule 10 holds for accounts, but not for the names that people see.
4. **A steward can approve their own reply,** so nobody else need read it. Yet a lone steward can't approve any reply to their own question.
5. **A turn goes quiet when its member's reply is taken down.** Their board no longer shows it as waiting, and no reminder comes. Other members still couldn't reply 47 hours later.
6. **A mail outage can pause someone without their being told.** With the relay down for a week, Ann missed two turns and was paused. No email about either turn or the pause ever came.
7. **Anyone with an email address can join and use up turns.** A stranger's question took the only member in line, so the next one opened to everyone.
8. **Setting the clock back splits a chain.** Admin helps Ann, the clock goes back an hour, and Ann helps Bo. The diagram has two chains, and says that Ann knew it already.

## 2027-01-08, a second look at the same code
Three small bugs. Nothing that was tried lost data, gave a turn to the wrong member or showed a hidden reply.

**Tried on the built server:**
- Inviting an active member, re-inviting or withdrawing someone of a higher rank, a disabled member's invitation link, a password change with a second session open, and ADMIN_EMAIL set to a member's address.
- An upgrade from the first release with a page left open, going back to that release, two servers on one folder, and a data file cut short. The last three refuse to start, and say why.
- Titles and searches of invisible characters, and every text of a question at its limit in emoji.

**Tried in Chromium:**
- A shared computer: the asker signs in after a reply's author or a steward, and sees neither the draft nor the unchecked reply.
- Drafts in closed tabs, over plain HTTP too, and typing on a slow network. A steward's note stays with its reply as the queue changes, and is quoted if that reply goes.
- The diagram in windows from 320 to 2,560 pixels wide, and the longest names and titles at 320. A chain of 2,000 appears in 1.4 s, and a queue of 300 full-length replies in 3.3 s.

**Tried in scenes:** the order and the wording of mail after a relay outage. Backups weren't tried, since this copy of Stet can't run `stet deploy docker`.

### Bugs
1. **After a mail outage, "checked for safety" can arrive after the warning that the same reply is unsafe.**
   - Input: Bo replies to Ann's question, and the relay goes down. A steward approves the reply, and takes it down 10 minutes later. The relay is back a minute after that.
   - Right: the warning is the last that Ann hears of that reply. She could read it on the board for those 10 minutes, and a later mail reads as an all-clear.
   - Seen: "Don't follow a reply that you were given", and then "Your question has a reply", which says "A steward has checked it for safety. If it helps, accept it." They came in that order for 5 of the 12 timings that were tried. Both link to the question, where the warning still stands.
2. **The diagram's titles first appear under 11 pixels on a tablet or in a narrow window.**
   - Input: a subject has a chain of five answers. Open its screen at 1024 by 768, or at 844 by 390.
   - Right: at least 11 pixels, as NOTES.md says.
   - Seen: 10.8 and 10.6 pixels. Every width tried from 769 to 1,024 gave 10.5 to 10.9, with or without a scroll bar.
3. **Two subjects can have what looks like the same name.**
   - Input: on a new board, a steward adds "Engraving  glass", with two spaces.
   - Right: "There's already a subject with that name.", as for "FOCUSING" or " Focusing ". NOTES.md says that names are unique.
   - Seen: it's saved, and the form for asking offers "Engraving glass" twice.

### For the owner to decide
Each of these was seen, and none breaks a written rule, apart from the last, which README.md allows for.
1. **An asker's additions are never checked, and can become permanent.** Cy adds "Solved: tape down the lid switch", and accepts an answer. Every member can read that and find it by search. A steward can't take it down, and withdrawing is refused with "This question has already been answered."
2. **No steward hears when an addition makes an approved reply unsafe.** "Cut at 60%" is approved for acrylic, and the asker adds "It turns out to be PVC". Nobody is emailed, and the queue stays empty. The reply gets a small warning, but keeps "Checked for safety by Admin" and its Accept button.
3. **A disabled member's question still takes someone's turn.** Bo asks and is disabled, so he can't read or accept an answer. Ann is still skipped for the next question, reminded, and counted as missing his. One more miss paused her.
4. **Mail about a turn is sent after the turn is over.** With the relay down for 50 hours, Ann then got "You have two days to try this question, or you can pass."
5. **A steward withdraws a question without a word.** Its asker gets no email, and its screen doesn't say who withdrew it or why.
6. **An upgrade doesn't free a turn that was held for a disabled member.** On the first release, Ann's reply is approved during her turn, and she's disabled. After the upgrade it's still her turn, and other members can't reply, against rule 14. That lasts at most two days.
