# Reviews

## 2027-01-08, at 3bf15aa

### What was tried
- **In scenes, some in Chromium:** lost, late and doubled confirmations of a delay; answers over a bad network; stale forms; a leaver in a round; clock changes and the year 9999; odd searches, page numbers and names; "Hide meanings" through failed saves, two tabs, a full device and an ended session; and long names and links at a phone's width.
- **On the built server:** a stranger's and a volunteer's calls, 16 confirmations at once, a kill with mail still queued, a relay that refuses or defers some addresses, the longest notes, and 4,000 volunteers with 100 expressions. Another 100 random delays in a round of 50, mixed with rearrangements, matched a separate model.

No bug was found in the moves of a delay, and no saved data was lost.

### Bugs, worst first
1. **One invitation can tell a volunteer exactly which meaning their partner chose.**
   - *Input:* take `Study.of_six`, in which Fay uses only "salty", as "bitter". Send a round of three slots with the default settings, which invites Ed & Fay. Ed accepts. Fay changes her answer to "crude", and then accepts.
   - *Right answer:* Fay learns only that Ed uses "salty", and not as she does. That's decision 6 in NOTES.md, whose "Secrets" also rule out finding anything by changing your own answers. Ed was told "Only the researchers see which meanings you chose".
   - *What happened:* being invited tells Fay that Ed doesn't mean "bitter". If he means "crude", her screen then says "Lapsed". If he means "pricey", it lists "salty". Both were run, and those are all three meanings. It takes one account, one list and no mistake by a researcher. It needs a volunteer who uses just one expression when invited, and that expression to have three meanings. Each step follows the owner's decisions 1 and 2, so the owner may have to change one.
2. **"Hide meanings" shows unsaved notes when the researcher is demoted.** This is rare.
   - *Input:* a researcher types "Cy means pricey" in an interview's notes, doesn't save, and switches "Hide meanings" on. An admin then makes them a volunteer.
   - *Right answer:* the text stays hidden. NOTES.md says that the switch hides the notes and "any message that quotes unsaved text", since the pair may be looking.
   - *What happened:* with no press, the screen changed to "You don't have permission to do that", and showed "You had typed: “Cy means pricey”".

### For the owner to decide
- **Should "Fill empty slots" offer a slot that a delayed interview now occupies?** In the ticket's round, Di withdraws and Ann & Bo are delayed by 45 minutes. Filling then invited Cy and a newcomer to Room 4 at 10:45, just when Ann & Bo are there, with no warning. NOTES.md says that places aren't checked, but here the app chose the time.
- **Should a half-planned round survive a look at another screen?** After typing three slots, opening Pairs and going back, the form was empty, and a notice quoted the text. A reload does the same, and so does an expression with a fourth meaning. Up to 50 slots may have to be typed again.
- **Should a search find a pair as it's shown?** "Ann & Bo" gives "No results" in the ranking and the list of interviews. In the ranking, "bo ann" finds them.
- **Should look-alike texts count as the same?** "it's giving" and "it’s giving" were both listed, so one expression could count twice. "Ann" with an unseen left-to-right mark after it isn't a namesake of "Ann", so neither gets an address.
- **Should a researcher be told when mail is refused?** If the relay refuses a volunteer's address, only the log says so, and they may miss a new time.
- **The accepted limits are as README.md says.** A demoted researcher was paired with no warning, and a second account got a second list with the same partner. Its sizes are for 30 expressions. With 100, the ranking took 5 s for 3,000 volunteers and 8 s for 4,000, where a broad search took 14 s and wasn't stopped at 10 s. A volunteer's calls stayed fast meanwhile.

## 2027-01-08, second review, at 2816a08

The code is the same as in the review above, so its two bugs are still open.

### What was tried
This one went where that one didn't, mostly with the built server and real keys and clicks in Chromium.
- **Accounts:** sessions that end, two people sharing a browser, Back after signing out or leaving, joining with an address that's taken or invited, odd addresses, a researcher acting on an admin's invitation, two admins demoting or disabling each other at once, and ADMIN_EMAIL after its admin is disabled.
- **Screens:** double clicks, half-typed dates, 13 meanings, a meaning added while a volunteer looks, quick ticks on a slow network, two researchers' notes, time zones, searches in other scripts, and a sending of 50 pairs that are all refused. "Hide meanings" held through Back, an outage and every frame of a slow reload.
- **Data:** with 2,000 volunteers, 60 expressions and about 2,000 lists, the tallies and both downloads matched a separate model after changed answers, leaving, taking out, rejoining, retiring and a kill. The server refused to start on a data file that was halved, emptied, missing or had a bit changed, or that another server was using.
- **Not tried:** a backup and its restoring, since `stet deploy docker` couldn't run here, and whether a leaver's answers are gone from the files after a day.

### Bugs
1. **Unsaved notes are erased when a session ends by itself, which each one does after 30 days.**
   - *Input:* a researcher who signed in 29½ days ago types "Bo means bitter" in an interview's notes, and closes the tab without saving. They open that interview 18 hours later, in the same browser, and sign in when asked.
   - *Right answer:* the text is back. NOTES.md says that unsaved notes are kept "until they're saved or discarded, or the researcher signs out", and none of those happened. After 6 hours in place of 18, it is back.
   - *What happened:* the notes were empty. The page said only "Your last change may not have been saved before you left. Please check." That was in a scene. In Chromium, changing the password on another device and then reloading or reopening the page did the same, and the text was gone from the browser's storage. It survives only if they sign in from the tab that's still open, without reloading.

### For the owner to decide
- **Should an interview that was held end up as "Declined"?** Ann & Bo's start had passed and every item was ticked, but Bo left the study before anyone pressed "Mark as finished". Ann was mailed "Your interview is off", finishing was refused, and the download says "declined". The next round then proposed Ann as a first-timer. That follows NOTES.md, but nobody can correct the record.
- **Should the answers' download tell two wordings of an expression apart?** The form says to reword one by retiring it and adding it again. With both of two "salty"s retired, Ann had the rows "salty,yes,bitter,yes" and "salty,yes,pricey,yes", and nothing says which wording each answers.
- **Should a researcher be able to undo an admin's disabling?** After an admin disabled a volunteer and took them out, as for being under 18, a researcher enabled the account. Nothing on the screen says why it was disabled.
- **Should "Sign out" warn of unsaved notes?** It erases them, as NOTES.md says, without asking first. No screen but that interview's shows that there are any.
