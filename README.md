# Same Word, Different Meaning

An interview matcher for slang research. A researcher lists expressions, and adult volunteers say what they mean by each. The app ranks pairs by how many expressions they both use differently, and the researcher invites a pair to talk. Once both accept, they get a fixed list to discuss, without each other's meanings, and the researcher ticks off what they cover and marks the interview as finished, even if it was called off after it was held. A pair only ever gets one list, since two could give their meanings away. For the same reason, a volunteer's answers are held while they have an invitation that's awaiting replies.

A researcher can also plan a round of up to 50 slots. The app proposes pairs from the ranking, one confirmation invites them all, and slots that fall empty can be filled later. When an interview overruns, "Running late" lists the interviews that would have to move, and one confirmation moves them all. Nobody is booked for two interviews at once.

Volunteers hear of invitations by mail, and can take a break or leave. Researchers also get each expression's tallies, private notes, and the data as CSV. An admin can take a disabled volunteer out of the study. NOTES.md has the rules and the owner's decisions.

## Starting it

    ADMIN_EMAIL=you@example.com ADMIN_PASSWORD=… stet run --watch    # at http://127.0.0.1:8081
    stet prove --thorough && stet test --thorough --scripts          # all the checks

These need Node 22.15 or later, and one script needs Python 3.9. Sign in as that admin, who is the first researcher, and add some expressions. Volunteers create their own accounts, with a mailed code that `stet run` prints. Admins invite more researchers under People, and can demote or disable each other.

## Limits that the owner has accepted
- **A demoted researcher may take part,** though they may have seen or downloaded everyone's meanings, including their partner's. Nothing warns whoever pairs them.
- **Inviting a pair again, after a decline or a cancellation, can reveal more than one list does.** Each invitation shows that the two differ on something, and they can change their answers in between. So someone who uses few expressions may work out their partner's meaning.
- **Only some look-alikes are caught.** Expressions, meanings and names count as the same if they differ only in case, spacing, straight or curly apostrophes and quotation marks, or the unseen marks that set the direction of text. Other look-alikes aren't caught, such as a Cyrillic "а" for a Latin "a", or a dash for a hyphen. Those that were already saved stay.
- **Anyone may join, and there's no limit on volunteers or on how fast one may call.** A stranger with many addresses could skew the tallies, or slow the ranking until it stops, at the sizes given below. One account can add about 2 MB a second to the log. The rule of one list for each pair goes by accounts, so someone with a second account could be invited with the same partner again.

## What's proved and what's tested

The proofs trust Stet's store, and trust its sign-in to say who is calling and with what role. They also trust the store to undo a call that's refused. They're about the server, so what the page sends and shows is only tested. They say nothing of a call that panics, and a call that's proved to succeed still has to pass the checks under "Checked on every change".

### Proved for every mutation (src/rules.stet)
- There's no discussion list until both accept. It then has exactly the current expressions that both use with different meanings, each once, and it never changes afterward.
- Once both of a pair have accepted an invitation, they're never invited again, and no other invitation of theirs gets a list or lapses. Repeats in older data stay.
- Each item on a new list gets a true copy of both answers. Answers and copies are kept until their owner leaves or is taken out.
- Nobody enrolls, answers, accepts, declines, ends a break or leaves for someone else, except that an admin can take out a volunteer whose account is disabled. Only an enrolled volunteer answers, and a researcher can't enroll.
- No answer is given or changed while its owner has an invitation that's awaiting replies, though leaving still erases them.
- Leaving, or being taken out, erases all of a volunteer's answers and their copies from the tables, and no other volunteer's. Leaving calls off their open interviews. That doesn't cover the store's files, which can have the answers for another day, or a backup or a download.
- Only a researcher changes expressions, invites, rearranges, cancels, finishes, ticks or writes notes. Only volunteers who aren't on a break are invited.
- No invitation, and no new time or length, gives a volunteer two open interviews that overlap. Overlaps in older data stay. Places aren't compared, so inviting or rearranging by hand, or a second round, can book two pairs in one place at once.
- Only a researcher saves a round. Its slots don't overlap, haven't passed when it's saved, and never change. An interview keeps the slot that it was made for, and a round has at most one open or finished interview for each slot and each volunteer.
- No pair is put in a slot that one of that round's open interviews already overlaps.
- An interview is only agreed or finished once both have accepted, and only declined if one of them drops out. Once it's over or off, only its ticks and notes change, except that a declined or canceled one can be finished if its start has passed or it has no time. None is ever deleted.
- An answer is one that its expression offers, and an answered expression keeps its phrase, its example and its meanings. No new meaning can take the place of one that was chosen.

### Proved of particular calls
- **Secrets** (src/secrecy.stet). Beyond the invitations and lists that a volunteer already has, their calls reveal nothing of other people's answers, the researchers' notes or the rounds, and save none of those where a volunteer could read them. The exception is the second acceptance, which reveals which expressions count for the pair, though not which other meaning the partner chose.
  - **It isn't proved that a volunteer can't work out their partner's meaning,** and with a second invitation they sometimes can (see the limits above). The proofs cover one call at a time, and leave out that an invitation itself shows that the pair differ on something. That one invitation and its list don't give a meaning away rests on the answers being held, and is only tested.
  - They cover a volunteer's three queries and six mutations, and a new one has to be added by hand. That signing in and the researchers' calls tell a volunteer nothing is only tested. Nothing checks how long a reply takes.
- **A volunteer's lists** (src/invitations.stet). A volunteer is sent all of their own interviews and nobody else's, each with just the phrases on its saved list. The names, plan, stage and ticks that go with it, and whether it's marked as a repeat, are only tested.
- **The ranking** (src/pairs.stet). It has every pair of available volunteers whose saved answers have a difference, once each, and no other pair, most first. A pair's count is the size of the list that they'd get now. With no search, each page is the right part of that ranking. Which pairs a search finds, the order of ties, and the place, names, phrases and stage on a row are only tested.
- **Sending a round** (src/sending.stet). It invites exactly the pairs that it's given, at their slots' times with the round's place and length, and changes no other interview. It succeeds exactly when there's at least one pair, no slot or volunteer comes twice, no pair would be skipped or clash, and each one's slot is empty, hasn't passed and isn't overlapped by one of the round's open interviews. A new round's other slots mustn't overlap or have passed either. Which pairs are proposed, and the reasons that a refusal gives, are only tested.
- **Pushing a round back** (src/delays.stet). A confirmation makes exactly the moves that it's given, and changes only those starts. The late interview moves by its delay, and any others are open interviews of the same round, which move to later times. It succeeds exactly when those are the moves that would be listed now, and none starts in the past, double-books a volunteer or ends too far ahead to be saved. That the list has the right later interviews, at the right times, is only tested, though each step of working it out is proved (src/knock_on.stet).
- **Finishing** (src/interviews.stet). It changes only that interview's stage. It succeeds exactly when both have accepted, and the interview is either open, or declined or canceled with no start still ahead and no other open or finished interview for its slot or its pair in its round. That it mails nobody, the reasons that a refusal gives, and that the page first asks whether it was held are only tested.
- **Roles** (src/people.stet). Only `give_role` changes an account's role. It only makes a researcher or an admin at an admin's request, and never of someone who is a volunteer or has ever been invited to talk. That ADMIN_EMAIL can't promote a volunteer is only tested.
- **Valid requests work.** Answering, inviting, accepting, declining, ticking, taking a break, leaving and taking out each succeed exactly when they're allowed, and save what was asked. Answering is refused while an invitation is awaiting replies. Inviting is refused if the pair has an open interview, has nothing to discuss or has both accepted before, or if the time has passed or clashes. Declining is refused from a screen that shows an earlier stage, and enrolling is refused without the declaration of age. That enrolling and the other mutations ever succeed is only tested.

### Checked on every change, and tested
- An expression has at least three meanings, and a pair has at most one open interview.
- An interview lasts 5 to 480 minutes, a round has 1 to 50 slots, and a delay is 1 to 240 minutes.
- A copy of an answer is never replaced, and only a researcher sets someone else's name.
- The rule about roles above, whichever code gives one.
- Someone who is taken out has no open interview, since disabling them canceled those.

### Only tested
Accounts and disabling them, mail, the new time and length of an interview that's rearranged by hand, a proposal, what a round's screens list, duplicate phrases and meanings, the tallies, the downloads and all that the page shows, including its warnings, and that hidden meanings, notes and addresses stay hidden. Finding namesakes, and that no volunteer is sent another's address, are only tested too. A proposal is compared with a plain walk down the whole ranking, and a delay's moves with a plain model. The tests include stale screens, older data with repeat invitations or overlaps, people acting at once, lost replies, crashes, and the built server with 300 volunteers. slow/crowded_study.sh, which the gate leaves out, tries 3,000.

The ranking compares every pair on each request. With 30 expressions that took 0.15 s for 1,000 volunteers and 1.9 s for 4,000, and twice as long with a search that finds nearly everyone. A request is stopped after 10 s, so expect such a search to fail at about 6,500 volunteers, and the ranking itself at about 9,000. A proposal compares every pair too, and holds 4 bytes for each. With 3,000 volunteers, 30 expressions and 50 slots it took 1.2 s, or 1.8 s if it had to go to the end of the ranking, so expect it to fail at about 7,000. In that study, listing 50 moves and making them each took under 0.01 s.

A thorough run still prints "not tested" for a few calls. Enrolling without the declaration is never allowed. The search for bad requests can't always replay a mailed code, a withdrawal or a sending, so scenes test those.

## Reading the code

Start with src/matching.stet and src/interview.stet, which are plain functions. src/ranked_page.stet is proved to give a page of the first one's ranking, in far less memory. src/planning.stet says whom a round skips, src/slot_filling.stet chooses its pairs, and src/sending.stet checks them again and invites them. src/knock_on.stet passes a delay down a round, and src/delays.stet checks and makes the moves. src/state.stet has the saved data, src/rules.stet its rules, and src/access.stet says who may see what. Most other files in src/ export what a screen in site/src/ calls. share/ has the types that both sides use.

The page uses Stet's look, data tables, dialogs, menus, toasts, avatars and icons. It leaves out tabs, since each screen has its own address; the combobox, since the table's search finds people; and sortable lists, since the answers decide the only order that matters. A round's slots are a plain list and not a data table, since they have one order and must all be shown at once, and a slot can have several interviews. So are a delay's moves, which must all be read before they're confirmed. The tallies' bars are plain CSS, as there's no part for charts.

## Putting it online
Stet's pages are experimental, and `stet doc KNOWN.pages` lists their known bugs.

For a hosting service, run `stet release --verify --target x86_64-linux-gnu` and then `stet deploy docker`, which adds a Dockerfile and out/backup. Ship everything in out/, and give it these settings. `stet doc DEPLOY BACKUPS` has the rest.
- HOST=0.0.0.0 serves other machines, and PORT is 8080 by default. HOSTS lists the names that people call it by, separated by commas, such as notes.example.com or a router's nas.lan or nas.fritz.box. The server refuses any other, apart from an address or a local name such as localhost.
- STET_BEHIND_PROXY=https says that a proxy in front of it handles TLS. With no proxy, as on a local network, set it to `none`. Passwords and cookies then travel unencrypted.
- DATA is the folder that it saves in, which has to be on a disk that lasts. After the first start, set DATA_THERE=1, so that it won't start empty if that disk is missing. Back it up with `out/backup --from FOLDER --to NEW_FOLDER`, and never with cp. A release from before rounds can't open what this one saves, so take a backup before you upgrade from one.
- ADMIN_EMAIL and ADMIN_PASSWORD add an admin. Use an address that's yours, since its mail can reset the password. If no admin can sign in, a new address adds another.
- SMTP is the mail relay's HOST:PORT, and SMTP_LOGIN is user:password@HOST if it needs a login. MAIL_FROM is the sender's address, and SITE_URL is where a mail's links lead.
