# Your Turn to Answer

A help board for a makerspace's laser cutter. Each question goes first to the last member who was helped with its subject. They have two days to try, or can pass, before it opens to everyone and others are emailed to help. Members can take a break from turns, and one begins by itself when they miss two. A steward checks every reply for safety, a search looks in the replies as well as the questions, and a diagram shows how the knowledge has traveled from member to member. NOTES.md has the rules.

    ADMIN_EMAIL=you@example.com ADMIN_PASSWORD=… stet run --watch    # http://127.0.0.1:8081
    stet test
    stet prove

It needs Node 22.15 or later. It starts with no settings too, but replies then wait until there's an admin, who is the first steward and appoints the others under People. Admins can demote or disable each other. Anyone can join with a mailed code, unless share/joining.stet says otherwise, and `stet run` prints the mail.

Start reading at src/state.stet and src/rules.stet. src/lines.stet picks whose turn it is, src/breaks.stet and src/misses.stet say who is away, src/help.stet who is called instead, src/access.stet says who may do what, src/daily_limits.stet how often, src/search.stet what a search finds, and src/journey.stet traces the diagram. The screens are in site/src/.

## What's proved
The proofs trust Stet's store and its sign-in. They say nothing of a call that panics or a query that fails, and none covers the page.

**The saved data.** These hold for every mutation and job, and are also checked at each change.
- A new question is offered, for 48 hours, to the first member in its subject's line who isn't the asker, isn't marked as disabled, isn't on a break and has no question waiting. It opens at once only if there's no such member.
- No two questions ever wait for the same member, even if the clock is set back.
- A member counts as having answered their turn just when a reply of theirs to that question is approved.
- Accepting an answer moves the asker to the front of the line, and nothing else changes a line.
- A turn is never given to someone else. The question opens early only if its member passes, goes on a break or is marked as disabled, and only a steward can mark them.
- Marking a member as disabled leaves no question held for them, whatever became of their replies. Enabling them gives no turn back.
- Saving a break leaves no question held for its member. None is offered to them until the break is removed, even if the clock is set back, and coming back gives no turn back.
- A break is only set by its own member, or by their second miss. Nobody else ends it before its time.
- A turn is only counted as missed if it ran out idle. Saving the end of such a turn counts it, and if it's the second, starts a break, unless that same change is the member's own.
- A reply, a pass or a new break leaves its member with no misses, and nobody else's change clears a count unless it leaves them on a break.
- During a turn, nobody but its member or a steward replies. An asker never replies, and nobody has two unchecked replies to one question.
- Only a steward who isn't the asker checks a reply. The verdict and its note are final, except that an approved reply can be taken down. So one that was sent back or taken down is never approved.
- A verdict records how many additions its question had.
- The words of a question or a reply never change. Only the asker adds to a question, at most ten times, and not once it's closed.
- Only the asker accepts an answer, only an approved one, and only once.
- The time of each question and reply that a member saves is recorded for good, and nothing else is, so a steward's posts aren't counted. No 24 hours of that record have over 10 of a member's questions or 30 of their replies, even if the clock is set back.
- Each question, addition, reply, verdict and acceptance is dated by the server's clock as it's saved, and keeps that date. If that clock is set back, the diagram can put answers in the wrong order, and split a chain in two.

They're about this release's changes, and not about rows that another release saved. The exception is the second, which a new release checks on the rows that it starts with. If that stops it from starting, run the earlier release for a minute, so that it saves the turns that have run out.

**A break doesn't wait for a job.** It's in force from the instant of a second miss, and over at the instant of its end, whether or not that has been saved. No job, and nothing that another member does, changes what break someone is on. This is proved, and not checked at each change.

**What's allowed works.** Asking, replying, passing, checking and accepting each succeed just when the rules allow, which includes the daily limits, and save what was sent. A verdict is refused unless the steward's page sent the current number of additions, and sending back or taking down needs a reason. Starting a break saves the length that was sent, unless it would pass a turn without that being confirmed, when it saves nothing. Coming back always works.

**Who is warned.** Taking a reply down asks for a warning to be mailed to its asker, and to its author unless they took it down. Queuing and sending those is only tested.

**Who is reminded or called.**
- When the reminder job looks at a turn, it asks for a reminder just if the turn is idle, is in its last 24 hours and hasn't been looked at in them before. That the job runs on time is only tested.
- Those chosen for a call for help never include the asker, the member whose turn it was, or anyone who's disabled, on a break or has mail off. That all the others are chosen, and that each opening calls once if help is needed, is only tested.

**Who reads a reply.**
- Just one function can read a reply's words or a steward's note, and just three queries can show them: a question, the inbox and the stewards' queue. Search is the only other code that calls it, and gives back none of the words.
- With each question that those three show in full, they give the caller just the replies that the caller may know of. The text is the author's, and the verdict and the note are the steward's.
- The asker, and any member who is neither the author nor a steward, gets the text only while the reply stands approved. They get only the warning for one that was taken down, and neither text nor note for any other.
- The inbox shows the question that's waiting for the caller, if there is one.
- The stewards' queue has every question with a reply that's waiting for the caller's check.

This doesn't prove that nothing else *depends* on hidden words, since any code can compare them with a guess. That's only tested.

**What a search matches.**
- A question matches just when each word is in its title, its details, one of its additions or a reply to it that the searcher may read. So a steward's note, or a reply that they may not read, never decides that.
- A match names a member just when the title, the details and the additions lack a word. That member wrote a reply which the searcher may read, and which has such a word.

That it's the oldest such reply is only tested. So are splitting a search into words, ignoring case and accents, and making the board's rows from the matches.

**The diagram.**
- The answers that are gathered for a subject are all of its accepted ones, once each, with their saved members and times, in order of when they were accepted.
- Tracing gives each answer one arrow, from its helper to its learner. It follows from the last earlier help that its author had accepted when they wrote it, and starts a chain only if there was none.
- A chain follows those arrows all the way from its start.

Handing the gathered answers to the tracing, and its result to the page, is only tested.

## What's only tested
- That withdrawing, taking a reply back, adding to a question and editing subjects work when they're allowed, and that people are told why when they can't do something.
- That a member is marked as disabled along with their account, and that the questions which this opens say that they had left.
- That a member's own asking, replying, checking or accepting doesn't end their break, or lose a miss that the job hasn't yet saved, and that nothing else of theirs clears their count.
- That nothing sent to anyone else depends on when a break ends or why it began.
- Roles, invitations, and that only stewards see email addresses.
- That nothing sent to the asker or to another member depends on the words of a reply that's unchecked, sent back or taken down, or on why it was sent back. The tests change those words, and compare what every route sends.
- The board's lists, counts and pages, that a search on screen keeps up, that the stewards' queue has nothing extra, the names beside a reply, and which buttons are offered.
- That an approved reply warns when its question has grown since, and that a steward has to open a reply that arrives under their screen.
- That an author's draft is kept, and that both warnings about an unsafe reply are emailed in the end.
- That an approval's email suggests accepting only if the question is unanswered.
- Every screen and email, and what happens in races, lost requests, crashes and restarts.

src/model.tests also plays random days on the real server and on a plain model of the rules. It compares what's allowed, whose turn it is, who is on a break, who can read each reply, what each member's search finds, the diagram, and who gets each reminder, pause and call for help.

test/search_speed.py, which needs Python 3.9 or later, checks that the built server searches 2,000 questions with replies within a second.

## Stet's parts
The page uses Stet's look, data_table, zoomable, tabs, menus, dialog, drafts, toasts, relative_time, avatar and icons. The diagram is an SVG, since tree_view would draw a long chain as an ever deeper outline, with no arrows. There are no uploads, since this copy of Stet has no library to take a photo's location out of it.

## Putting it online
Stet's pages are experimental.

For a hosting service, run `stet release --verify --target x86_64-linux-gnu` and then `stet deploy docker`, which adds a Dockerfile and out/backup. Ship everything in out/, and give it these settings. `stet doc DEPLOY BACKUPS` has the rest.
- HOST=0.0.0.0 serves other machines, and PORT is 8080 by default. HOSTS lists the names that people call it by, separated by commas, such as notes.example.com or a router's nas.lan or nas.fritz.box. The server refuses any other, apart from an address or a local name such as localhost.
- STET_BEHIND_PROXY=https says that a proxy in front of it handles TLS. With no proxy, as on a local network, set it to `none`. Passwords and cookies then travel unencrypted.
- DATA is the folder that it saves in, which has to be on a disk that lasts. After the first start, set DATA_THERE=1, so that it won't start empty if that disk is missing. Back it up with `out/backup --from FOLDER --to NEW_FOLDER`, and never with cp.
- ADMIN_EMAIL and ADMIN_PASSWORD add an admin. Use an address that's yours, since its mail can reset the password. If no admin can sign in, a new address adds another.
- SMTP is the mail relay's HOST:PORT, and SMTP_LOGIN is user:password@HOST if it needs a login. MAIL_FROM is the sender's address, and SITE_URL is where a mail's links lead.
