# Same Word, Different Meaning

This is a web app for slang research. It finds volunteers who use the same expressions but mean different things by them, so that a researcher can interview them in pairs. Each pair gets a list of those expressions to discuss, and neither is shown what the other chose. A server holds one study, which all of its researchers share.

## Trying it

You need Stet, and Node 22.15 or later. Run this in the project's folder, and open http://127.0.0.1:8081 once it says "Open".

    ADMIN_EMAIL=admin@example.com ADMIN_PASSWORD=slang-study-2027 stet run --watch

It saves the study in data/, and prints each mail in the terminal instead of sending it. The password is only for trying it on your own machine. You'll play three people, so press "Sign out" whenever you change from one to another.

1. **List an expression.** Sign in with the address and password above. Press "Add an expression", and save "salty" with the meanings "bitter", "crude" and "pricey".
2. **Answer as Ann.** Press "Create an account", and join as Ann, with ann@example.com and the same password. Enter the code that the terminal prints, and press "Join" again. Tick "I'm 18 or older", press "Take part", and choose "bitter".
3. **Answer as Bo.** Do the same as Bo, with bo@example.com, but choose "crude".
4. **Invite the pair.** Sign in as the admin. The ranking has Ann & Bo, with one difference. Open that pair, type "Room 4" under "Where", and press "Send the invitation".
5. **Accept.** As Ann and then as Bo, open "My interviews" and press "Accept". Their list now has "salty", without either meaning.
6. **Tick it off.** As the admin, open "Interviews" and then Ann & Bo. Tick "salty", and the screen says "1 of 1 covered". Press "Mark as finished", and confirm it.

A researcher can also invite up to 50 pairs at once under "Rounds", and push a round back with "Running late". Researchers get each expression's tallies, private notes and the data as CSV, and "Hide meanings" hides what each person chose while a pair can see the screen. Under "People", admins invite more researchers, and can demote or disable each other. Volunteers can take a break or leave. NOTES.md has the rules.

## Limits that the owner has accepted
- **A demoted researcher may take part,** though they may have seen or downloaded everyone's meanings, including their partner's. Nothing warns whoever pairs them.
- **Inviting a pair again, after a decline or a cancellation, can reveal more than one list does.** Each invitation shows that the two differ on something, and they can change their answers in between. So someone who uses few expressions may work out their partner's meaning.
- **Only some look-alikes are caught.** Expressions, meanings and names are look-alikes if they differ only in case, spacing, straight or curly apostrophes and quotation marks, or the unseen marks that set the direction of text. Others aren't caught, such as a Cyrillic "а" for a Latin "a", or a dash for a hyphen. Those that were already saved stay.
- **Anyone may join, and there's no limit on volunteers or on how fast one may call.** A stranger with many addresses could skew the tallies or slow the ranking, and one account can add about 2 MB a second to the log. The rule of one list for each pair goes by accounts, so someone with a second account could be invited with the same partner again.
- **Places aren't compared.** Inviting or rearranging by hand, or a second round, can book two pairs in one place at once.

The ranking and a round's proposal compare every pair on each request, so they slow down as a study grows. These times were measured.

| Request | Volunteers | Expressions | Time |
|-|-|-|-|
| The ranking | 1,000 | 30 | 0.15 s |
| The ranking | 4,000 | 30 | 1.9 s, or twice that with a search that finds nearly everyone |
| The ranking | 3,000 | 100 | 5 s |
| The ranking | 4,000 | 100 | 8 s, or 14 s with a broad search |
| A proposal for 50 slots | 3,000 | 30 | 1.2 s, or 1.8 s if it goes to the end of the ranking |
| Listing or making 50 moves | 3,000 | 30 | under 0.01 s |

## What's proved and what's tested

This runs all the checks, and one of its scripts needs Python 3.9 or later.

    stet prove --thorough && stet test --thorough --scripts

The proofs are about the server. They trust Stet to say who is calling, to save the data, and to undo a call that's refused. They say nothing of a call that panics, and a call that's proved to succeed must still pass the checks that are listed after them.

**These are proved of every call that changes the study** (src/rules.stet). Data from earlier releases may have overlaps or repeat lists, and those stay.
- There's no list until both accept. It then has exactly the current expressions that both use with different meanings, and it never changes. Each item gets a true copy of both answers. Once both of a pair have accepted, they're never invited again or given another list.
- Nobody enrolls, answers, accepts, declines, ends a break or leaves for someone else, except that an admin can take out a disabled volunteer. A researcher can't enroll.
- An answer is one that its expression offers, and an answered expression can only gain meanings. No answer is given or changed while its owner has an invitation that's awaiting replies.
- Leaving, or being taken out, erases all of that volunteer's answers and their copies from the tables, and nothing else erases one. Someone who has left has no open interview.
- Only a researcher changes expressions, invites, rearranges, cancels, finishes, ticks, writes notes or saves a round. Nobody who is on a break is invited.
- No invitation, and no new time or length, gives a volunteer two open interviews that overlap.
- A round's slots don't overlap, haven't passed when it's saved, and never change. It has at most one open or finished interview for each slot and each volunteer, and no pair is put in a slot that one of its open interviews overlaps.
- An interview is only agreed or finished once both have accepted, and none is deleted or reopened. One that's off is only finished if it was declined or canceled, and has no start that's still ahead.

**These are proved of particular calls.**
- A volunteer's three queries and six mutations reveal nothing of other people's answers, the notes or the rounds, beyond their own invitations and which expressions are on their lists (src/secrecy.stet). This covers one call at a time. It's only tested that one invitation and its list don't give a meaning away, and that signing in and the researchers' calls tell a volunteer nothing. Nothing checks how long a reply takes.
- A volunteer is sent all of their own interviews and nobody else's, each with just the phrases on its list.
- The ranking has every pair of available volunteers who have a difference, once each and most first, and a pair's count is the size of the list that they'd get. Searching it, the order of ties and the rest of each row are only tested.
- Sending a round invites exactly the pairs that it's given, and changes no other interview. Which pairs are proposed is only tested.
- Confirming a delay makes exactly the moves that it's given, which are all later and in the same round. That the list has the right later interviews at the right times is only tested, though each step of working it out is proved.
- Finishing an interview changes only its stage.
- Only an admin makes someone a researcher or an admin, and never someone who is a volunteer or has been invited to talk. The exception is ADMIN_EMAIL, which adds a new admin, and it's only tested that it can't promote a volunteer.
- Answering, inviting, accepting, declining, ticking, finishing, sending a round, confirming a delay, taking a break, leaving and taking someone out each succeed exactly when they're allowed. That other changes ever succeed is only tested.

**These are checked on every change.** An expression has at least three meanings, and a pair has at most one open interview. Lengths, delays and the number of slots are within their limits. A copy of an answer is never replaced, only a researcher sets someone else's name, and the rule about roles holds whichever code gives one. Someone who is being taken out has no open interview left.

**Everything else is only tested.** That includes all that the page sends and shows, "Hide meanings", accounts, mail, look-alikes, namesakes and the secrecy of their addresses, the tallies, the downloads, the new time of an interview that's rearranged by hand, and the reasons that refusals give. The tests try stale screens, older data, people acting at once, lost replies, crashes, and the built server with 300 volunteers. slow/crowded_study.sh tries 3,000, and is run by hand.

A thorough run prints "not tested" for a few calls. Enrolling without the declaration of age is never allowed, and the search for bad requests can't replay the others, which have tests of their own. Nobody has tested that a leaver's answers are gone from the server's files after a day.

## Reading the code

The server is in src/, the page is in site/src/, and share/ has the types that both use. Start with src/matching.stet and src/interview.stet, which are plain functions. src/state.stet has the saved tables, src/lookups/ the questions that are asked of them, and src/rules.stet their rules. src/access.stet says who may see what. Most other files in src/ export what a screen calls. Each .tests file is beside what it tests, and src/helpers/ has what they share. On the page, site/src/hide_meanings.stet has all of "Hide meanings".

The page uses Stet's look, data tables, dialogs, menus, toasts, avatars and icons. It leaves out tabs, since each screen has its own address; the combobox, since the table's search finds people; and sortable lists, since the answers decide the order. A round's slots and a delay's moves are plain lists and not data tables, since they have one order and must all be shown at once. The tallies' bars are plain CSS, as there's no part for charts.

## Putting it online

Stet's support for web pages is experimental. For a hosting service, run `stet release --verify --target x86_64-linux-gnu` and then `stet deploy docker`, which adds a Dockerfile and out/backup. `stet help deploy` lists the other kinds of host. Deploying and backups haven't been tried with this app, so try restoring a backup before you rely on one.

Ship everything in out/, and give it these settings.
- HOST=0.0.0.0 serves other machines, and PORT is 8080 by default. HOSTS lists the names that people call it by, such as slang.example.com, separated by commas. The server refuses any other, apart from an address or a local name such as localhost.
- STET_BEHIND_PROXY=https says that a proxy in front of it handles TLS. With no proxy, as on a local network, set it to `none`. Passwords and cookies then travel unencrypted.
- DATA is the folder that it saves in, which has to be on a disk that lasts. After the first start, set DATA_THERE=1, so that it won't start empty if that disk is missing. Back it up with `out/backup --from FOLDER --to NEW_FOLDER`, and never with cp. A release from before rounds can't open what this one saves, so take a backup before you upgrade from one.
- ADMIN_EMAIL and ADMIN_PASSWORD add an admin. Use an address that's yours, since its mail can reset the password, and a password of your own. If no admin can sign in, a new address adds another.
- SMTP is the mail relay's HOST:PORT, and SMTP_LOGIN is user:password@HOST if it needs a login. MAIL_FROM is the sender's address, and SITE_URL is where a mail's links lead.
