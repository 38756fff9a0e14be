# Notes

## Open questions
None.

## Rules that must always hold

### Who may see and do what
- **A visitor** can only sign in, create an account or reset a password.
- **Someone with a new account** sees nothing of the study until they declare, themselves, that they're 18 or older. That makes them a volunteer, and no birth date or document is asked for.
- **A volunteer** sees the expressions, their own answers, and their own interviews with the other person's name. Nobody else answers, accepts, declines, withdraws, ends a break or leaves for them.
- **A researcher** sees every answer, pair, interview and round, and can't take part. Only a researcher lists or changes an expression, invites a pair, rearranges, cancels or finishes an interview, ticks, keeps notes, sets someone else's name, or plans, sends or delays a round.
- **An admin** is a researcher who also gives out roles, and can take a volunteer whose account is disabled out of the study.

### Secrets
- A volunteer is never shown another's chosen meaning or email address, a researcher's notes, or anything of a round but their own invitation.
- Before both accept, a volunteer isn't told which expressions differ, or how many. Their list then tells them only that their partner uses each expression, and not as they do.
- An expression has at least three meanings. With two, a list would tell you which one your partner chose.
- While a volunteer has an invitation that's awaiting replies, their answers are held, so none is given or changed. That's so even if they've accepted or its time has passed. Leaving still erases them.
- A pair gets one list at most, and none after a lapse. So once both have accepted an invitation, they're never invited together again, even after leaving and rejoining. One that ended before both accepted doesn't count.
- Someone who is a volunteer, or has ever been invited to talk, can't be made a researcher.

### Answers and pairs
- An answer is one of its expression's meanings, or "I don't use this". An expression that has been answered can only gain meanings, so nobody's answer is reworded under them.
- Leaving, or being taken out, erases all of a volunteer's answers, including the copies behind lists, and leaves them no open interview. It changes nobody else's answers, and nothing else erases one.
- An expression counts for a pair only when both use it and their meanings differ. One that's unanswered or retired never counts.
- The ranking has each pair of available volunteers with a difference once, most differences first. A pair's count is the size of the list that they'd get.

### Interviews
- An invitation is for two different volunteers who are open to invitations, and a pair has at most one open invitation or interview.
- There's no list until both have accepted. It has just the expressions that count at the second acceptance, and the invitation lapses if there are none. The list then never changes, whatever happens to answers, expressions or the interview.
- Each item on a list keeps a copy of both answers for the researchers, which is never replaced.
- Only an expression that's on the list is ticked off, and only an interview that both have accepted is finished.
- An interview that's over or off is never reopened or rearranged, and no invitation is ever deleted. Apart from ticks and notes, its one change is that a declined or canceled one can be finished, once its start has passed or if it has no time.
- Every interview has a length of 5 to 480 whole minutes. Changing it is rearranging.
- No invitation, and no new time or length, puts a volunteer in two open interviews that overlap, even when researchers act at once. One may start as another ends, and one with no time overlaps nothing.

### Rounds
- A round has 1 to 50 slots, which don't overlap and never change. None is in the past when the round is saved, even an empty one.
- A round has at most one open or finished interview for each slot and each volunteer. An interview keeps its slot, however it's rearranged.
- A slot is in use while one of its round's open interviews overlaps it, wherever that's held. No pair is put in a slot that's in use, and a proposal shows it as such.
- Proposing pairs, or listing a delay's moves, saves nothing and mails nobody.
- A sending makes exactly the invitations that were shown, or none.
- A delay makes exactly the moves that were shown, or none. A move changes only an interview's start, and never to a time in the past.

## Other rules that a user would notice

### Expressions and names
- An expression has at most 12 meanings. It can be reworded or deleted until it's answered, and retired after that. A retired one keeps its answers.
- Two current expressions, or two meanings of one, can't be look-alikes, so a retired expression can't be restored beside one. README.md says what a look-alike is. Spacing there means the kind and number of spaces between words, so "Jo  Ann" is the same as "Jo Ann", and "JoAnn" isn't. Text is shown as it was typed.
- Names needn't differ, and nobody can change theirs. If a volunteer's name and any other account's are look-alikes, researchers see their address beside it in the ranking, the list of interviews, a proposal, a round, a list of moves, and the screens of a pair and an interview. Searches go by names, and not addresses.

### Invitations and interviews
- Pairs that tie in the ranking share a place, and are in order of name. A pair with no differences can't be invited. A pair's screen says why they can't be, and the ranking includes those who have had their list.
- An invitation needs a place, and may have a time, which can't be in the past. Once that time passes, nobody can accept until a researcher changes it. Its length is 60 minutes by default, and is shown with the time.
- "My words" shows answers that are held, and says why and until when.
- An acceptance stands when the time, length or place changes.
- A clash is refused with the volunteer's name, and the partner and place of their other interview.
- Either of a pair can withdraw, and a researcher can cancel, until the interview is finished. If both have accepted, the page first says that it's final for the pair, and that a researcher can rearrange it instead. It says so before leaving or disabling too. Withdrawing or canceling is refused from a screen that shows an earlier stage.
- Before a declined or canceled interview is finished, the researcher confirms that it was held, and a refusal gives its reason. It then counts as finished everywhere. Nobody is mailed, its list, ticks and notes stay, erased answers stay erased, and its screen says who withdrew.
- Ticks and notes can be changed after an interview is over. The pair see the ticks.
- Volunteers are mailed when they're invited, their list is ready, or the interview is rearranged or off, unless they did it themselves. The mail names nobody.

### Planning a round
- "Add the next slot" adds one that starts as the latest so far ends, whichever row that's in.
- A proposal goes down the ranking, and gives each pair the earliest empty slot in which neither has a clash. It skips a pair if:
  - there's no such slot, they can't be invited together, or either ever dropped out of an invitation with the other;
  - they have fewer differences than the minimum, which is 1 by default;
  - either is already proposed, has an open or finished interview in this round, or dropped out of one in it;
  - "First-timers only" is on, as it is by default, and either has any open or finished interview;
  - that pair, or either person, has been struck out.
- Declining, withdrawing and leaving the study are all dropping out. Having an interview canceled or lapse isn't, and nor is it for the partner of someone who drops out.
- A proposal stays as it is on the screen until the researcher changes something or proposes again. Sending is refused, with each pair and its reason, if any would now be skipped or clash, or can no longer have its slot. A change in the ranking's order doesn't stop it. A proposal with no pairs can't be sent.
- A round is saved by its first sending. Its settings and strike-outs aren't, so "Fill empty slots" starts from the defaults. That fills the slots that haven't passed and have no open or finished interview, even if others have passed.

### Running late
- "Running late" delays one of a round's open interviews that has a time by 1 to 240 whole minutes, 15 by default. The round's other open interviews follow in order of their present start, with ties in slot order, wherever they're held. Each that would start before the previous one now ends moves to that end, until one needn't. Earlier ones, those with no time and those outside the round stay.
- If a move's new start has passed, or would clash with a volunteer's interview outside the round, the list says so under that move, and none can be made. An old start may have passed.
- A list of moves stays as it is on the screen until the researcher changes the delay or lists them again. If a confirmation finds that other interviews would move, or from or to other times, it's refused, and the page shows the new list. An acceptance or a new place doesn't stop it.

### Breaks and leaving
- A volunteer on a break isn't ranked or invited, and keeps the invitations that they have.
- A leaver's answers leave the study at once, can remain in the server's files for a day, and stay in backups and downloads already made. Their name, their account, the lists and the researchers' notes stay. The page says so before they confirm.
- Disabling a volunteer's account cancels their open interviews and puts them on a break. Their answers stay in the tallies and the downloads.
- An admin takes a volunteer out under People, after being told what stays, as a leaver is. The account stays disabled. If it's enabled, they have to declare their age again.

### What researchers keep private
- "Hide meanings" hides what a named person chose on every screen, and stays on in that browser until it's switched off. It hides addresses on the screens of a pair and an interview. It also hides the notes, with a line saying so, and any message that quotes unsaved text, whatever takes the screen's place and whoever is then signed in. Switching it loses nothing that was typed.
- Unsaved notes are kept on the researcher's device until they're saved or discarded. Signing out erases them, and they may be erased once the session has ended in any other way, since devices get shared.
- The downloads give volunteers' ids and not their names, and leave out the notes.

### Data from earlier releases
- It may have what the rules now refuse, and that stays. Look-alikes can be answered, gain other meanings or be retired. Overlapping interviews can be accepted, or change place. A repeat invitation that's still waiting says why it can't be accepted, and can be declined or canceled.
- An interview that was saved with no length lasts 60 minutes.
