# Notes

## Open questions
Each has the answer that the app goes by today.

1. **How many meanings is "several"?** At least three. With two, finding an expression on your discussion list would tell you which meaning your partner chose.
2. **Whose answers make the list, if they change after the invitation?** Those that the two hold at the moment that the second accepts. If nothing differs by then, the invitation lapses.
3. **How is a volunteer known to be an adult?** They declare that they're 18 or older. No birth date or document is asked for.
4. **Does a fixed list outlive a volunteer who leaves the study?** Yes. Their answers are erased, but their name, the lists and the researchers' notes stay. An ethics board may want more erased.
5. **Is there more than one study?** No. A server holds one, which all of its researchers share.

## Rules that must always hold

### Who may see and do what
- **A visitor** can only sign in, create an account or reset a password.
- **Someone with a new account** sees nothing of the study until they declare that they're an adult, which makes them a volunteer.
- **A volunteer** sees the expressions, their own answers, and their own interviews with the other person's name. They answer, accept, decline, withdraw, take a break or leave.
- **A researcher** sees every answer, pair and interview. They list expressions, invite pairs, tick off what was covered and keep notes. They can't take part.
- **An admin** is a researcher who also gives out roles.

### Expressions and answers
- Only a researcher lists or changes an expression.
- An expression has at least three meanings.
- Nobody's answer is reworded under them: an expression that has been answered can only gain meanings.
- Nobody takes part without declaring, themselves, that they're an adult.
- Only you give your answers, and each is one of the expression's meanings or "I don't use this".

### Pairs
- An expression counts for a pair only when both use it and their meanings differ. An unanswered one never counts.
- Pairs are ranked by how many expressions count for them, most first.

### Interviews
- Only a researcher invites, and only two different volunteers who are open to invitations.
- A pair has at most one open invitation or interview.
- Nobody accepts or declines for someone else.
- There's no discussion list until both have accepted. It then has just the expressions that count for the pair.
- Once both have accepted, the list never changes, whatever happens to answers, expressions or the interview.
- Only a researcher ticks off an expression, and only one that's on the list.

### Secrets
- A volunteer is never shown another's chosen meaning, or a researcher's notes.
- Before both accept, a volunteer learns nothing about the other's answers, not even how many differ. Otherwise they could find them out by changing their own.
- Someone who is a volunteer, or has ever been invited to talk, can't be made a researcher.
