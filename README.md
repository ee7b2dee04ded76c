# Your Turn to Answer

A help board for a makerspace's laser cutter. Each question goes first to the last member who was helped with its subject. They have two days to try, or can pass, before it opens to everyone and others are emailed to help. Members can take a break from turns, and one begins by itself when they miss two. A steward checks every reply for safety, a search looks in the replies as well as the questions, and a diagram shows how the knowledge has traveled from member to member. NOTES.md has the rules.

A steward can take down a reply or an asker's addition, but not a question's title or details.

Nobody can choose a name that another account has. Names are the same if they differ only in case, in spaces at either end, in how many spaces are between words, or in whether an accent was typed as a character of its own. Other look-alikes aren't caught, such as "Adrnin", a Cyrillic "А" or an invisible character.

    ADMIN_EMAIL=you@example.com ADMIN_PASSWORD=… stet run --watch    # http://127.0.0.1:8081
    stet test
    stet prove

It needs Node 22.15 or later. It starts with no settings too, but replies then wait until there's an admin, who is the first steward and appoints the others under People. Admins can demote or disable each other. Anyone can join with a mailed code, unless share/joining.stet says otherwise, and `stet run` prints the mail.

Start reading at src/state.stet and src/rules.stet. src/lines.stet picks whose turn it is, src/breaks.stet and src/misses.stet say who is away, src/help.stet who is called instead, src/access.stet says who may do what, src/daily_limits.stet how often, src/search.stet what a search finds, and src/journey.stet traces the diagram. The screens are in site/src/.

## What's proved
The proofs are about the server, and none covers the page. They trust Stet's store and its sign-in, and say nothing of a call that panics or a query that fails. Where they mention an email, it's proved to be asked for. That it's then sent, and that timed jobs run on time, is only tested.

**The saved data.** Every change that this release makes keeps the rules below, which are also checked as it's saved. Data that an earlier release saved is only checked for the second. If that stops a new release from starting, run the earlier one for a minute, so that it saves the turns that have run out.

*Turns*
- A new question is offered, for 48 hours, to the first member in its subject's line who isn't the asker, isn't marked as disabled, isn't on a break and has no question waiting. It opens at once only if there's no such member.
- No two questions ever wait for the same member, even if the clock is set back.
- A member counts as having answered their turn once a reply of theirs to that question is approved, and no sooner. They still do if it's then taken down.
- Accepting an answer moves the asker to the front of the line, and nothing else changes a line.
- A turn is never given to someone else, and one that has ended never comes back. The question opens early only if its member passes, goes on a break or is marked as disabled, which only a steward can do.
- No question stays held for a member who's marked as disabled or starts a break. None is offered to them during the break, even if the clock is set back.

*Breaks and misses.* A turn is *idle* if its question is neither answered nor withdrawn, has no approved reply, and has no reply from the turn's member.
- Only the member, or their second miss, starts their break. Nobody else ends it early.
- A turn is only counted as missed if it ran out idle. Each such turn is counted, and the second starts a break. If the member acts before the server has saved the turn's end, that it's still counted is only tested.
- Replying, passing or starting a break clears a member's misses. Nobody else can clear them, unless that leaves the member on a break.

*Questions and replies*
- During a turn, only its member or a steward replies. An asker never replies, and nobody has two unchecked replies to one question.
- Only a steward who isn't the asker checks a reply, though that may be the steward who wrote it.
- A verdict and its note are final, except that an approved reply can be taken down. So one that was sent back or taken down is never approved.
- A verdict records how many additions its question had.
- The words of a question, an addition or a reply never change. Only the asker adds to a question, at most ten times, and not once it's closed.
- Only a steward takes an addition down, in their own name and with a reason, and that's final.
- Only the asker accepts an answer, only an approved one, and only once.
- No member has over 10 questions or 30 replies dated within any 24 hours, counting those that were withdrawn or taken back. What they post as a steward isn't counted.
- Each question, addition, reply, verdict and acceptance is dated by the server's clock as it's saved, and keeps that date. If that clock is set back, the diagram can put answers in the wrong order, and split a chain in two.

*Names*
- No account is given a name that another has, apart from a new admin who adds themselves as "Admin", as the server's settings do. Which spellings count as the same name is only tested.

**A break starts and ends on time.** It begins at the instant of a second miss, and is over at the instant of its end, even if the server is late in saving that. Nothing that another member does changes what break someone is on.

**What's allowed works.**
- Asking, replying, passing, checking and accepting each succeed just when the rules and the daily limits allow, and save what was sent.
- A verdict is refused unless the steward's page sent the current number of additions. Sending back or taking down needs a reason.
- A steward who gives a reason can take down any addition that's still up. That saves their reason, and changes no other addition, question, reply or line.
- The check on a name refuses it just when another account has it and this one doesn't. That joining, inviting and renaming then work is only tested.
- Starting a break saves the length that was sent. If it would pass a turn and that wasn't confirmed, it saves nothing. Coming back always works.

**Who is emailed.**
- When a reply is taken down, its asker is warned, and so is its author unless they took it down. When an addition is, its asker is warned unless they took it down.
- An email about an approval or an acceptance names its reply, and each try at sending it first checks that the reply stands approved. That the check sees the latest data and works for mail that an earlier release queued, and that a takedown stops a try that's under way, is only tested.
- Adding to a question that has an approved reply emails every steward but the asker. Finding the stewards, and that no other addition emails them, is only tested.
- A member is reminded at most once in a turn: just if it's idle when the server first looks at it in its last 24 hours.
- A call for help never goes to the asker, the member whose turn it was, or anyone who's disabled, on a break or has mail off. That it's made when it's needed, once, and goes to the other stewards and the first five in line, is only tested.

**Who reads a reply or an addition.**
- A reply's words and its steward's note are only sent for a question's screen, the turn at the top of a member's board, and the stewards' queue. Search looks at the words too, but gives back none of them.
- In those three places, the reply's author and the stewards get all of it, unless they asked the question.
- Everyone else gets it only while it stands approved. They get just the warning for one that was taken down, and neither words nor note for any other.
- No reply that the reader may see is left out of its question. Its words are the author's, and its verdict and note are the steward's.
- An addition's words are only sent in the same three places, where no addition is left out. Once it's taken down, everyone gets the reason, and only its asker and the stewards get its words.
- A member's board is sent the question that's waiting for them, if there is one. A steward's queue has every question with a reply that's waiting for their check.

That nothing else gives hidden words away, such as by comparing them with a guess, is only tested.

**What a search matches.**
- A question matches just when each word is in its title, its details, or an addition or a reply to it that the searcher may read. So a steward's note or reason, or anything that they may not read, never decides that.
- A match names a reply's author just when the title, the details and those additions lack a word. The searcher may read that reply, and it has such a word.

That it's the oldest such reply is only tested. So is the board's use of this: searching as the member who's signed in, splitting what they typed into words, ignoring case and accents, and listing the matches.

**The diagram.**
- A subject's accepted answers are all gathered, once each, with the right members and times, in the order that they were accepted.
- Each answer gets one arrow, from its helper to its learner. It follows from the last help that its author had accepted when they wrote it, and starts a chain only if there was none.
- A chain follows those arrows all the way from its start.

That the arrows are worked out from those answers, and reach the page as they are, is only tested.

## What's only tested
- That withdrawing, taking a reply back, adding to a question and editing subjects work when they're allowed, and that people are told why when they can't do something.
- That a member is marked as disabled along with their account, and that the questions which this opens say that they had left.
- That a member's own asking, replying, checking or accepting doesn't end their break, or lose a miss that the job hasn't yet saved, and that nothing else of theirs clears their count.
- That nothing sent to anyone else depends on when a break ends or why it began.
- Roles, invitations, and that only stewards see email addresses.
- That nothing sent to the asker or to another member depends on the words of a reply that's unchecked, sent back or taken down, or on why it was sent back, and that nothing sent to another member depends on the words of an addition that's taken down. The tests change those words, and compare what every route sends.
- The board's lists, counts and pages, that a search on screen keeps up, that the stewards' queue has nothing extra, the names beside a reply, and which buttons are offered.
- That an approved reply warns when its question has grown since, and that a steward has to open a reply that arrives under their screen.
- That an author's draft is kept, and that the warnings about an unsafe reply or addition are emailed in the end.
- That an approval's email suggests accepting only if the question is unanswered.
- That accounts which already share a name keep it, and can save their other settings.
- That the diagram's titles first appear at 11 pixels or more, which is tried in Chromium every 64 pixels from 320 to 2,560, at the browser's usual text size.
- Every screen and email, and what happens in races, lost requests, crashes and restarts.

src/model.tests also plays random days on the real server and on a plain model of the rules. It compares what's allowed, whose turn it is, who is on a break, who can read each reply and addition, what each member's search finds, the diagram, and who gets each reminder, pause, call for help and email about an addition.

test/search_speed.py, which needs Python 3.9 or later, checks that the built server searches 2,000 questions with replies within a second.

## Stet's parts
The page uses Stet's look, data_table, zoomable, tabs, menus, dialog, drafts, toasts, relative_time, avatar and icons. The diagram is an SVG, since tree_view would draw a long chain as an ever deeper outline, with no arrows. There are no uploads, since this copy of Stet has no library to take a photo's location out of it.

## Putting it online
Stet's pages are experimental.

For a hosting service, run `stet release --verify --target x86_64-linux-gnu` and then `stet deploy docker`, which adds a Dockerfile and out/backup. Ship everything in out/, and give it these settings. `stet doc DEPLOY BACKUPS` has the rest.
- HOST=0.0.0.0 serves other machines, and PORT is 8080 by default. HOSTS lists the names that people call it by, separated by commas, such as notes.example.com or a router's nas.lan or nas.fritz.box. The server refuses any other, apart from an address or a local name such as localhost.
- STET_BEHIND_PROXY=https says that a proxy in front of it handles TLS. With no proxy, as on a local network, set it to `none`. Passwords and cookies then travel unencrypted.
- DATA is the folder that it saves in, which has to be on a disk that lasts. After the first start, set DATA_THERE=1, so that it won't start empty if that disk is missing. Back it up with `out/backup --from FOLDER --to NEW_FOLDER`, and never with cp.
- ADMIN_EMAIL and ADMIN_PASSWORD add an admin. Use an address that's yours, since its mail can reset the password. If no admin can sign in, a new address adds another.
- SMTP is the mail relay's HOST:PORT, and SMTP_LOGIN is user:password@HOST if it needs a login. MAIL_FROM is the sender's address, and SITE_URL is where a mail's links lead.
