# Notes

## Open questions
None.

The owner has decided these eleven:

1. **How many meanings is "several"?** At least three. With two, finding an expression on your discussion list would tell you which meaning your partner chose.
2. **May answers change after the invitation?** Not while it's awaiting replies. The list has the expressions that count at the moment that the second accepts. If none does by then, as when they've been retired, the invitation lapses.
3. **How is a volunteer known to be an adult?** They declare that they're 18 or older. No birth date or document is asked for.
4. **Does a fixed list outlive a volunteer who leaves the study?** Yes. Their answers leave the study at once, can remain in the server's files for a day, and stay in backups and downloads already made. Their name, their account, the lists and the researchers' notes stay. The page says so before they confirm.
5. **Is there more than one study?** No. A server holds one, which all of its researchers share.
6. **How much may a list give away?** Only that your partner uses each expression, and not as you do. So a pair gets one list, ever. Inviting them again after a decline or a cancellation can reveal more, and README.md gives that limit.
7. **May a researcher who is demoted take part?** Yes, though they may have seen or downloaded their partner's meanings. README.md gives the limit that this leaves.
8. **What becomes of a disabled volunteer's answers?** They stay in the tallies and the downloads until an admin takes that volunteer out of the study.
9. **How large is a study, and may strangers join it?** Anyone may join, and there's no limit on volunteers or on how fast one of them may call. README.md gives the limits that this leaves.
10. **Do names have to differ?** No, and nobody can change theirs. Researchers see a namesake's email address beside their name.
11. **May a new round be sent once one of its empty slots has passed?** No. The researcher removes the slot and sends again. A slot that has passed doesn't stop a saved round's other slots from being filled.

## Rules that must always hold

### Who may see and do what
- **A visitor** can only sign in, create an account or reset a password.
- **Someone with a new account** sees nothing of the study until they declare that they're an adult, which makes them a volunteer.
- **A volunteer** sees the expressions, their own answers, and their own interviews with the other person's name. They answer, accept, decline, withdraw, take a break or leave.
- **A researcher** sees every answer, pair and interview. They list expressions, invite pairs, tick off what was covered and keep notes. They can't take part.
- **An admin** is a researcher who also gives out roles, and can take a disabled volunteer out of the study.

### Expressions and answers
- Only a researcher lists or changes an expression.
- An expression has at least three meanings.
- Nobody's answer is reworded under them: an expression that has been answered can only gain meanings.
- Nobody takes part without declaring, themselves, that they're an adult.
- Only you give your answers, and each is one of the expression's meanings or "I don't use this".
- A volunteer's answers never change while they have an invitation that's awaiting replies, except that leaving erases them. They can't give a first answer then either.
- Only you end your break or take yourself out of the study, except that an admin can take out a volunteer whose account is disabled.
- Answers are erased only by their owner leaving or being taken out. Nobody else's answers, and no fixed list, change then.
- Leaving erases all of your answers, including the copies behind lists, and calls off your open interviews. Being taken out erases just the same.

### Pairs
- An expression counts for a pair only when both use it and their meanings differ. An unanswered one never counts.
- Pairs are ranked by how many expressions count for them, most first. Each pair of available volunteers with a difference is listed once, and its count is the size of the list that it would get.

### Interviews
- Only a researcher invites, and only two different volunteers who are open to invitations.
- A pair has at most one open invitation or interview.
- A pair gets one discussion list at most, and none after a lapse. So once both have accepted an invitation, they're never invited together again, even after leaving and rejoining. One that ended before both accepted doesn't count.
- Nobody accepts or declines for someone else.
- There's no discussion list until both have accepted. It then has just the expressions that count for the pair.
- Once both have accepted, the list never changes, whatever happens to answers, expressions or the interview.
- Each item on a list keeps a copy of both answers for the researchers, until its owner leaves or is taken out.
- Only a researcher ticks off an expression, and only one that's on the list.
- Only a researcher rearranges, cancels or finishes an interview, and only one that both have accepted is finished.
- An interview that's over or off is never reopened or rearranged, and no invitation is ever deleted. Apart from ticks and notes, its one change is that a declined or canceled one can be finished, once its start has passed or if it has no time. A lapsed one can't.
- Every interview has a length of 5 to 480 whole minutes. Changing it is rearranging.
- No invitation, and no new time or length, puts a volunteer in two open interviews that overlap, even when researchers act at once. One may start as another ends, and one with no time never clashes. Overlaps in older data stay.

### Rounds
- Only a researcher plans, sends or sees a round. A volunteer is shown nothing of one but their own invitation.
- A round has 1 to 50 slots, which don't overlap, aren't in the past when it's saved, and never change.
- A round has at most one open or finished interview for each slot and each volunteer. An interview keeps its slot, however it's rearranged.
- No sending puts a pair in a slot that one of the round's open interviews overlaps, wherever that's held. One may start as another ends.
- Proposing saves nothing and mails nobody.
- A sending makes exactly the invitations that were shown, or none. They're ordinary invitations, with all the rules above.
- Only a researcher sees or makes the moves that push a late round back. Listing them saves nothing and mails nobody.
- A confirmation makes exactly the moves that were shown, or none. They change nothing about an interview but its start, and they're ordinary new times, so none is in the past or double-books anyone.

### Secrets
- A volunteer is never shown another's chosen meaning or email address, or a researcher's notes.
- Before both accept, a volunteer isn't told which expressions differ, or how many. Otherwise they could find them out by changing their own.
- Someone who is a volunteer, or has ever been invited to talk, can't be made a researcher.

## Other rules that a user would notice
- An expression has at most 12 meanings. Two current expressions, or two meanings of one, can't be look-alikes. Those in older data stay, and can be answered, gain other meanings or be retired. A retired expression can't be restored beside a current look-alike.
- An expression can be reworded or deleted until it's answered, and retired after that. A retired one keeps its answers, counts for no pair, and stays on lists that are fixed.
- A pair with no differences isn't ranked, and can't be invited. Pairs that tie share a place, and are in order of name.
- An invitation needs a place, and may have a time, which can't be in the past. Once that time passes, nobody can accept until a researcher changes it.
- Answers are held even if the volunteer has accepted, or the invitation's time has passed. "My words" still shows them, and says why they're held and until when. The volunteer can still decline, take a break or leave.
- An interview's length is 60 minutes by default, and in older data. It's shown with the time.
- An acceptance stands when the time, length or place changes.
- A clash is refused with the volunteer's name, and the partner and place of their other interview. Places aren't checked for clashes, beyond the rule about a round's slots. An overlap in older data can be accepted, or change place.
- "Add the next slot" adds one that starts as the latest so far ends, whichever row that's in.
- A proposal goes down the ranking, and gives each pair the earliest empty slot in which neither has a clash. It skips a pair if:
  - there's no such slot, they can't be invited together, or either ever dropped out of an invitation with the other;
  - they have fewer differences than the minimum, which is 1 by default;
  - either is already proposed, has an open or finished interview in this round, or dropped out of one in it;
  - "First-timers only" is on, as it is by default, and either has any open or finished interview;
  - that pair, or either person, has been struck out.
- Declining, withdrawing and leaving the study are all dropping out. Having an interview canceled or lapse isn't, and nor is it for the partner of someone who drops out.
- A proposal stays as it is on the screen until the researcher changes something or proposes again. Sending is refused, with each pair and its reason, if any would now be skipped or clash, or its slot has passed, been filled or is in use. A change in the ranking's order doesn't stop it. A proposal with no pairs can't be sent.
- A round is saved by its first sending. Its settings and strike-outs aren't, so "Fill empty slots" starts from the defaults. That fills the slots that haven't passed, and have no open or finished interview. It skips one that another of the round's open interviews overlaps, and shows it as in use.
- "Running late" delays one of a round's open interviews that has a time by 1 to 240 whole minutes, 15 by default. The round's other open interviews follow in order of their present start, with ties in slot order, wherever they're held. Each that would start before the previous one now ends moves to that end, until one needn't. Earlier ones, those with no time and those outside the round stay.
- If a move's new start has passed, or would clash with a volunteer's interview outside the round, the list says so under that move, and none can be made. An old start may have passed.
- A list of moves stays as it is on the screen until the researcher changes the delay or lists them again. If a confirmation finds that other interviews would move, or from or to other times, it's refused, and the page shows the new list. An acceptance or a new place doesn't stop it.
- Either of a pair can withdraw, and a researcher can cancel, until the interview is finished. If both have accepted, the page first says that it's final for the pair, and that a researcher can rearrange it instead. It says so before leaving or disabling too, since those call off interviews.
- Before a declined or canceled interview is finished, the researcher confirms that it was held. It's refused, with the reason, if its slot or either volunteer now has another open or finished interview in its round. It then counts as finished everywhere. Nobody is mailed, its list, ticks and notes stay, and erased answers stay erased. Its screen still says who withdrew.
- A pair who have both accepted stay in the ranking, and their screen says why they can't be invited.
- Repeat lists in older data stay. A repeat invitation that's still waiting says why it can't be accepted, and can be declined or canceled.
- "Hide meanings" hides what a named person chose on every screen, and stays on in that browser until it's switched off. It hides the notes too, with a line saying so, and any message that quotes unsaved text, whatever takes the screen's place and whoever is then signed in. Switching it loses nothing that was typed.
- Unsaved notes are kept on the researcher's device until they're saved or discarded. Signing out erases them, and they may be erased once the session has ended in any other way, since devices get shared.
- If a volunteer's name and any other account's are look-alikes, researchers see their address beside it in the ranking, the list of interviews, a proposal, a round, a list of moves, and the screens of a pair and an interview. "Hide meanings" hides it on those last two. Searches go by names, and not addresses.
- Two texts are look-alikes if they differ only in case, spacing, straight or curly apostrophes, straight or curly quotation marks, or the unseen marks that set the direction of text. Text is still shown as it was typed. Spacing is the kind and number of spaces between words, so "Jo  Ann" is the same as "Jo Ann", and "JoAnn" isn't.
- Ticks and notes can be changed after an interview is over. The pair see the ticks.
- Volunteers are mailed when they're invited, their list is ready, or the interview is rearranged or off, unless they did it themselves. The mail names nobody.
- A volunteer on a break isn't ranked or invited, and keeps the invitations that they have.
- Disabling a volunteer's account cancels their open interviews and puts them on a break.
- An admin takes a volunteer out under People, after being told what stays, as a leaver is. The account stays disabled. If it's enabled, they have to declare their age again.
- The downloads give volunteers' ids and not their names, and leave out the notes.
