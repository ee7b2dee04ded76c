# Your Turn to Answer

A help board for a makerspace's laser cutter. Each question goes first to the last member who was helped with its subject. They have two days to try, or can pass, before it opens to everyone. A steward checks every reply for safety, and a diagram shows how the knowledge has traveled from member to member. NOTES.md has the rules.

    ADMIN_EMAIL=you@example.com ADMIN_PASSWORD=… stet run --watch    # http://127.0.0.1:8081
    stet test
    stet prove

It needs Node 22.15 or later. It starts with no settings too, but replies then wait until there's an admin, who is the first steward and appoints the others under People. Admins can demote or disable each other. Anyone can join with a mailed code, unless share/joining.stet says otherwise, and `stet run` prints the mail.

Start reading at src/state.stet and src/rules.stet. src/lines.stet picks whose turn it is, src/access.stet says who may do what, and src/journey.stet traces the diagram. The screens are in site/src/.

## What's proved
These hold for every mutation and job. The proofs trust Stet's store and its sign-in.
- A new question is offered, for 48 hours, to the first member in its subject's line who isn't the asker, isn't marked as disabled and has no question waiting. It opens at once only if there's no such member.
- Accepting an answer moves the asker to the front of the line, and nothing else changes a line.
- A turn is never given to someone else. The question opens early only if its member passes or is marked as disabled.
- During a turn, nobody but its member or a steward replies. An asker never replies.
- Only a steward who isn't the asker checks a reply. The words of a question or a reply never change.
- Only the asker accepts an answer, only an approved one, and only once.

Two more are about what's shown:
- Just one function can read a saved reply. It gives the text of an unapproved one to nobody but its author and the stewards, and never to the asker.
- Each link that's traced for the diagram leads from an answer's helper to its learner.

## What's only tested
- That people *can* do what they're allowed to, and are told why when they can't.
- That a member is marked as disabled along with their account, and that a question stops waiting just when its member's reply is approved.
- That each query asks as the person who called it. A test changes an unapproved reply, and checks that nothing sent to the asker or to another member differs.
- Gathering the answers for the diagram, that each gets a link, and which earlier answer it follows from.
- Every screen and email, and what happens in races, lost requests, crashes and restarts.

## Stet's parts
The page uses Stet's look, data_table, zoomable, tabs, menus, dialog, toasts, relative_time, avatar and icons. The diagram is an SVG, since tree_view would draw a long chain as an ever deeper outline, with no arrows. There are no uploads, since this copy of Stet has no library to take a photo's location out of it.

## Putting it online
Stet's pages are experimental.

For a hosting service, run `stet release --verify --target x86_64-linux-gnu` and then `stet deploy docker`, which adds a Dockerfile and out/backup. Ship everything in out/, and give it these settings. `stet doc DEPLOY BACKUPS` has the rest.
- HOST=0.0.0.0 serves other machines, and PORT is 8080 by default. HOSTS lists the names that people call it by, separated by commas, such as notes.example.com or a router's nas.lan or nas.fritz.box. The server refuses any other, apart from an address or a local name such as localhost.
- STET_BEHIND_PROXY=https says that a proxy in front of it handles TLS. With no proxy, as on a local network, set it to `none`. Passwords and cookies then travel unencrypted.
- DATA is the folder that it saves in, which has to be on a disk that lasts. After the first start, set DATA_THERE=1, so that it won't start empty if that disk is missing. Back it up with `out/backup --from FOLDER --to NEW_FOLDER`, and never with cp.
- ADMIN_EMAIL and ADMIN_PASSWORD add an admin. Use an address that's yours, since its mail can reset the password. If no admin can sign in, a new address adds another.
- SMTP is the mail relay's HOST:PORT, and SMTP_LOGIN is user:password@HOST if it needs a login. MAIL_FROM is the sender's address, and SITE_URL is where a mail's links lead.
