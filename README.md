# Your Turn to Answer

This is a help board for the people who share a makerspace's laser cutter. It spreads what they know, so that the same few experts don't have to answer everything.

A member asks a question under a subject, such as focusing. It's offered first to the last member who was helped with that subject, who has two days to reply or can pass. After that it opens to everyone. A *steward*, who is one of the people in charge of the machine, checks every reply for safety before the asker sees it. Accepting an answer puts the asker first in line for the next question, and a diagram shows how the knowledge has traveled.

NOTES.md has the rules in full.

## Trying it
You need Stet, and Node 22.15 or later. This starts the board with one admin, who is its first steward, and saves its data in the folder data/.

    ADMIN_EMAIL=admin@example.com ADMIN_PASSWORD=a-password stet run

Once it says that it's listening, open http://127.0.0.1:8080. You'll play three people, so after each step, press your name at the top of the page and then **Sign out**.

1. **Ann joins and asks.** Press **Create an account**, enter ann@example.com, the name Ann and the password a-password, and press **Join**. No mail is really sent, so look in the terminal for lines like these. Enter the code that you find there, and press **Join** again.

       mail: not sent, to "ann@example.com": "Your code to join"
       mail:   b5xn-hy7x-ven8

   Then press **Ask a question**, choose **Focusing**, type "Why is my cut blurry?" and press **Ask**. Nobody is in line yet, so it opens to everyone.
2. **A steward replies and checks.** Sign in as admin@example.com, with the password a-password. Open Ann's question, write "Use the focus gauge." and press **Send reply**. Ann can't see that until it's checked, so press **Approve**.
3. **Ann accepts.** Sign in as Ann, open her question, and press **Accept this answer** and then **Accept**. She's now first in line for Focusing.
4. **Bo asks the next question.** Join as Bo, with bo@example.com, and ask anything under Focusing. Its screen says "Offered to Ann", and the terminal prints her email, "It's your turn to answer".
5. **It's Ann's turn.** Sign in as Ann. Bo's question is at the top of her board, where she can reply or pass.

An admin appoints more stewards under **People**. Anyone with an email address can join, unless you change share/joining.stet.

## Limits
- A title has up to 140 characters, details and replies 4,000, an asker's addition 2,000, and a steward's note 1,000. A member can ask 10 questions and send 30 replies in 24 hours. There are no photos.
- Search takes words as they're typed, apart from case and accents. It doesn't know synonyms, misspellings or word endings, so "cutting" doesn't find "cut".
- Someone who's invited has to use their link, since joining says that their name is taken.
- Members' names are the same if they differ only in case, in extra spaces or in how an accent was typed. Other look-alikes, such as "Adrnin", aren't caught. A subject's name can be repeated with a doubled space.
- Only replies are checked before they're shown, and a steward may approve their own. A steward can take down a reply or an addition, but not a title or details. If they withdraw a question, its asker isn't told.
- When a reply is taken down, members who were taught it further along the chain aren't warned. If it had been accepted, the question takes no new reply. If it was written on a turn, that turn runs on with no reminder.
- Any member's question can use up someone's turn, even if its asker is a stranger or has since been disabled.
- After a mail outage, an email may offer a turn that's over. Mail that has waited three days is dropped, unless it's a safety warning, so a member may be paused for missed turns without being told.
- If a page of older questions empties while it's open, it says that the whole list is empty.
- If the server's clock is set back, the diagram can put answers in the wrong order, and split a chain in two.

## What's proved
`stet prove` proves these of the server, for every input. The proofs trust Stet's store and its sign-in, and say nothing of the page, a call that panics or a query that fails. Those about saved data cover the changes that this release makes. NOTES.md defines *waiting* and *idle*.

- **Turns.** A new question is offered, for 48 hours, to the first member in line who isn't its asker, isn't marked as disabled or on a break, and has no question waiting. No two questions wait for one member, even if the clock is set back. A turn is never handed on or given back. Its question only opens early if the member passes, starts a break or is marked as disabled, and the last two leave nothing held for them.
- **Lines.** Only the asker accepts an answer, only an approved one, and only once. That moves them to the front, and nothing else changes a line.
- **Breaks.** Only the member, or their second miss, starts their break, and nobody else ends it early. It starts and ends on time, even if the server is late in saving that. Only a turn that ran out idle counts as a miss, and a reply, a pass or a break clears the count.
- **Replies.** During a turn, only its member or a steward replies, and an asker never does. Only a steward who isn't the asker checks a reply. A verdict is final, except that an approved reply can be taken down.
- **Posts.** The words of a question, an addition or a reply never change, and each is dated by the server's clock. Only the asker adds to a question, and only a steward takes an addition down, for good. No member goes over the daily limits.
- **Names.** No account is given a name that counts as the same as another's, apart from a new admin who adds themselves as "Admin", as the server's settings do.
- **What's allowed works.** Asking, replying, passing, checking, accepting and taking down succeed just when the rules allow, and save what was sent. A verdict is refused unless it comes with the question's current number of additions.
- **Who reads what.** The words of a reply or an addition are only sent for a question's screen, a member's turn and the stewards' queue, where nothing that the reader may see is left out. Unless a reply stands approved, its words go only to its author and the stewards, and never to the asker. Once an addition is taken down, its words go only to its asker and the stewards.
- **Search.** The matcher accepts a question just when each word is in its title, its details, or an addition or a reply that the searcher may read.
- **Queuing email.** A take-down queues a warning for the asker, and for a reply's author, unless they took it down. A turn gets at most one reminder. Those chosen for a call for help never include the asker, the turn's member, or anyone who's marked as disabled, on a break or has mail off. Each try at an email about an approval or an acceptance first checks that the reply it names stands approved.
- **The diagram.** A subject's accepted answers are all gathered, in order. Given such a list, each answer gets one arrow, which follows from the last help that its author had accepted when they wrote it.

## What's only tested
`stet test --scripts` tests these, and nothing proves them.

- Every screen and every email is only tested, including that mail is sent and that timed jobs run on time. So are races, lost requests, crashes and restarts.
- Roles and invitations are only tested, as is that a disabled account is marked as such, and which spellings count as the same name.
- Tests show that joining, renaming, withdrawing, taking a reply back, adding to a question and editing subjects work when they're allowed.
- Tests show that a member's own actions don't end their break by accident, or lose a miss that the server hasn't yet saved.
- Tests change a hidden reply, an addition, an email address or a break's end, and check that nothing sent to an outsider changes.
- The board's use of the matcher is only tested: searching as the signed-in member, ignoring case and accents, naming the oldest reply, and answering within a second for 2,000 questions. So are its lists, counts and pages, and that the diagram is drawn from the gathered answers.
- Tests show that a call for help is made once and reaches everyone that it should, that a take-down stops a try at mail that's under way, and that mail which an earlier release queued is dropped when it should be.

src/model.tests also plays random days on the real server and on a plain model of the rules, and compares them.

## Finding your way in the code
Start reading at src/state.stet and src/rules.stet. src/lines.stet picks whose turn it is, src/turns.stet ends turns, src/access.stet says who may do what, and src/notices.stet sends the mail. The screens are in site/src/. AGENTS.md says how to make a change. The scripts in test/ need Python 3.9 or later.

## Stet's parts
The page uses Stet's look, data_table, zoomable, tabs, menus, dialog, drafts, toasts, relative_time, avatar and icons. The diagram is an SVG, since tree_view would draw a long chain as an ever deeper outline, with no arrows. There are no uploads, since this copy of Stet has no library to take a photo's location out of it.

## Putting it online
Stet's pages are experimental.

For a hosting service, run `stet release --verify --target x86_64-linux-gnu` and then `stet deploy docker`, which adds a Dockerfile and out/backup. Ship everything in out/, and give it these settings. `stet doc DEPLOY BACKUPS` has the rest.
- HOST=0.0.0.0 serves other machines, and PORT is 8080 by default. HOSTS lists the names that people call it by, separated by commas, such as notes.example.com or a router's nas.lan or nas.fritz.box. The server refuses any other, apart from an address or a local name such as localhost.
- STET_BEHIND_PROXY=https says that a proxy in front of it handles TLS. With no proxy, as on a local network, set it to `none`. Passwords and cookies then travel unencrypted.
- DATA is the folder that it saves in, which has to be on a disk that lasts. After the first start, set DATA_THERE=1, so that it won't start empty if that disk is missing. Back it up with `out/backup --from FOLDER --to NEW_FOLDER`, and never with cp.
- ADMIN_EMAIL and ADMIN_PASSWORD add an admin. Use an address that's yours, since its mail can reset the password. If no admin can sign in, a new address adds another.
- SMTP is the mail relay's HOST:PORT, and SMTP_LOGIN is user:password@HOST if it needs a login. MAIL_FROM is the sender's address, and SITE_URL is where a mail's links lead.

As a new release starts, it checks that no two saved questions wait for the same member. If that stops it, run the earlier release for a minute, so that it saves the turns that have run out. An upgrade from the first release doesn't free a turn that was held for a disabled member, which runs out within two days.
