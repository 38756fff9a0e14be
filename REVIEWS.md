# Reviews

## 2027-01-08, at 3bf15aa

### What was tried
- **In scenes, some in Chromium:** lost, late and doubled confirmations of a delay; answers over a bad network; stale forms; a leaver in a round; clock changes and the year 9999; odd searches, page numbers and names; "Hide meanings" through failed saves, two tabs, a full device and an ended session; and long names and links at a phone's width.
- **On the built server:** a stranger's and a volunteer's calls, 16 confirmations at once, a kill with mail still queued, a relay that refuses or defers some addresses, the longest notes, and 4,000 volunteers with 100 expressions. Another 100 random delays in a round of 50, mixed with rearrangements, matched a separate model.

No bug was found in the moves of a delay, and no saved data was lost.

### Bugs, worst first
1. **One invitation can tell a volunteer exactly which meaning their partner chose.**
   - *Input:* take `Study.of_six`, in which Fay uses only "salty", as "bitter". Send a round of three slots with the default settings, which invites Ed & Fay. Ed accepts. Fay changes her answer to "crude", and then accepts.
   - *Right answer:* Fay learns only that Ed uses "salty", and not as she does. That's decision 6 in NOTES.md, whose "Secrets" also rule out finding anything by changing your own answers. Ed was told "Only the researchers see which meanings you chose".
   - *What happened:* being invited tells Fay that Ed doesn't mean "bitter". If he means "crude", her screen then says "Lapsed". If he means "pricey", it lists "salty". Both were run, and those are all three meanings. It takes one account, one list and no mistake by a researcher. It needs a volunteer who uses just one expression when invited, and that expression to have three meanings. Each step follows the owner's decisions 1 and 2, so the owner may have to change one.
2. **"Hide meanings" shows unsaved notes when the researcher is demoted.** This is rare.
   - *Input:* a researcher types "Cy means pricey" in an interview's notes, doesn't save, and switches "Hide meanings" on. An admin then makes them a volunteer.
   - *Right answer:* the text stays hidden. NOTES.md says that the switch hides the notes and "any message that quotes unsaved text", since the pair may be looking.
   - *What happened:* with no press, the screen changed to "You don't have permission to do that", and showed "You had typed: “Cy means pricey”".

### For the owner to decide
- **Should "Fill empty slots" offer a slot that a delayed interview now occupies?** In the ticket's round, Di withdraws and Ann & Bo are delayed by 45 minutes. Filling then invited Cy and a newcomer to Room 4 at 10:45, just when Ann & Bo are there, with no warning. NOTES.md says that places aren't checked, but here the app chose the time.
- **Should a half-planned round survive a look at another screen?** After typing three slots, opening Pairs and going back, the form was empty, and a notice quoted the text. A reload does the same, and so does an expression with a fourth meaning. Up to 50 slots may have to be typed again.
- **Should a search find a pair as it's shown?** "Ann & Bo" gives "No results" in the ranking and the list of interviews. In the ranking, "bo ann" finds them.
- **Should look-alike texts count as the same?** "it's giving" and "it’s giving" were both listed, so one expression could count twice. "Ann" with an unseen left-to-right mark after it isn't a namesake of "Ann", so neither gets an address.
- **Should a researcher be told when mail is refused?** If the relay refuses a volunteer's address, only the log says so, and they may miss a new time.
- **The accepted limits are as README.md says.** A demoted researcher was paired with no warning, and a second account got a second list with the same partner. Its sizes are for 30 expressions. With 100, the ranking took 5 s for 3,000 volunteers and 8 s for 4,000, where a broad search took 14 s and wasn't stopped at 10 s. A volunteer's calls stayed fast meanwhile.
