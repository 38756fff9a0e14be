# Same Word, Different Meaning

An interview matcher for slang research. A researcher lists expressions, and adult volunteers say what they mean by each. The app ranks pairs by how many expressions they both use differently, and the researcher invites a pair to talk. Once both accept, they get a fixed list to discuss, without each other's meanings, and the researcher ticks off what they cover.

Volunteers hear of invitations by mail, and can take a break or leave. Researchers also get each expression's tallies, private notes, and the data as CSV. NOTES.md has the rules and the open questions.

## Starting it

    ADMIN_EMAIL=you@example.com ADMIN_PASSWORD=… stet run --watch    # at http://127.0.0.1:8081
    stet prove --thorough && stet test --thorough --scripts          # all the checks

These need Node 22.15 or later, and one script needs Python 3.9. Sign in as that admin, who is the first researcher, and add some expressions. Volunteers create their own accounts, with a mailed code that `stet run` prints. Admins invite more researchers under People, and can demote or disable each other.

## What's proved and what's tested

Proved for every mutation (src/rules.stet):
- There's no discussion list until both accept. It then has exactly the current expressions that both use with different meanings, and it never changes afterward.
- Nobody enrolls, answers, accepts or declines for someone else, and only an enrolled volunteer answers.
- Only a researcher changes expressions, invites, ticks or writes notes, and only available volunteers are invited.
- An answer is one that its expression offers, and an answered expression keeps its phrase and its meanings.

The helpers that decide "available", "offers" and "answered" serve both those rules and the code, and are only tested.

Proved of single functions:
- The ranking has every pair with a difference and no other, with the right counts, most first. Gathering the answers, ties, listing a pair only once, searching and paging are only tested.
- The second acceptance of an open invitation makes the list, and a tick changes just that item. That the mutations then save this is only tested.
- Changing another person's answer makes no difference to the two queries that give a volunteer their questions and interviews (src/secrecy.stet). That no other call or write gives away a meaning or a note is only tested, by playing scenes with and without the secret.

Checked on every change, and tested: an expression has at least three meanings, and a pair has at most one open interview.

Only tested: the declaration of age, erasing answers, roles, times, mail, the downloads and all that the page shows. The tests include stale screens, people acting at once, lost replies, crashes, and the built server with 300 volunteers. The ranking compares every pair on each request, which took 0.2 s for 1,000 volunteers and 30 expressions.

## Reading the code

Start with src/matching.stet and src/interview.stet, which are plain functions. src/state.stet has the saved data, src/rules.stet its rules, and src/access.stet says who may see what. Most other files in src/ export what a screen in site/src/ calls. share/ has the types that both sides use.

The page uses Stet's look, data tables, dialogs, toasts, avatars and icons. It leaves out tabs, since each screen has its own address; the combobox, since the table's search finds people; and sortable lists, since the answers decide the only order that matters. The tallies' bars are plain CSS, as there's no part for charts.

## Putting it online
Stet's pages are experimental, and `stet doc KNOWN.pages` lists their known bugs.

For a hosting service, run `stet release --verify --target x86_64-linux-gnu` and then `stet deploy docker`, which adds a Dockerfile and out/backup. Ship everything in out/, and give it these settings. `stet doc DEPLOY BACKUPS` has the rest.
- HOST=0.0.0.0 serves other machines, and PORT is 8080 by default. HOSTS lists the names that people call it by, separated by commas, such as notes.example.com or a router's nas.lan or nas.fritz.box. The server refuses any other, apart from an address or a local name such as localhost.
- STET_BEHIND_PROXY=https says that a proxy in front of it handles TLS. With no proxy, as on a local network, set it to `none`. Passwords and cookies then travel unencrypted.
- DATA is the folder that it saves in, which has to be on a disk that lasts. After the first start, set DATA_THERE=1, so that it won't start empty if that disk is missing. Back it up with `out/backup --from FOLDER --to NEW_FOLDER`, and never with cp.
- ADMIN_EMAIL and ADMIN_PASSWORD add an admin. Use an address that's yours, since its mail can reset the password. If no admin can sign in, a new address adds another.
- SMTP is the mail relay's HOST:PORT, and SMTP_LOGIN is user:password@HOST if it needs a login. MAIL_FROM is the sender's address, and SITE_URL is where a mail's links lead.
