# Reviews

## 2027-01-09, of commit 397878d
I read the server and the page, and ran the built server by its calls and in Chromium. I tried edits that move, repeat and restore sentences, twenty saves of one reply at once, strangers, extreme numbers, odd and blank text, joining over an invitation, restarts and floods. On the page I tried an edit with a reload, Back and no network, and compared the preview with the server's cuts on 150 random texts. Through a real relay I tried odd titles, and 200 refused mails among good ones across a restart. Only what's below went wrong. Ann asks, and Bo and Cy reply.

### Bugs, worst first
**1. When a reply has the same sentence twice, an edit puts the warning on the wrong step.**
- Input: Bo replies "Fit the rail screws. Tighten to 90 Nm. Refit the wheel. Tighten to 90 Nm.", and Ann publishes all four. Bo edits the first "90" to "9".
- Right: step 2 has the warning, and step 4 has none. README.md says that a step whose sentence is changed shows a warning, and that a sentence which is left alone keeps its step and its ruling.
- Got: step 2 says 90 Nm for the rail screws with no warning, and links to the wheel's sentence. Step 4, which is right, says "This sentence is no longer in it", though it is. If Ann published only the first two, the answer has no warning at all. NOTES.md's "matched in order" describes this, but it sends the reader to the wrong torque.
- A strike is lost in the same way. Bo replies "Use heat. On the panel, strip the paint. Use heat.", and the last sentence is published and struck. He deletes the first. Ann can then pick and publish the struck one, and it has no ruling and earns credit.

**2. A helper's sentence can be typed out with a phone's apostrophe, or with other spacing.**
- Input: Bo replies "Don't use heat. Tighten to 9 Nm. Öl nehmen, z. B. Ballistol. Soak it. Wait a day.", and retracts it. Ann adds the steps "Don’t use heat." (with ’, as many phones type it), "Tighten to 9Nm.", "Öl nehmen, z.B. Ballistol." and "Soak it.Wait a day.", and publishes.
- Right: each is refused with "bo wrote that", as "Don't use heat." is. README.md says that the asker can't type out a helper's sentence, and NOTES.md adds "whatever its capitals, spacing, full stops and exclamation marks".
- Got: all four are published as Ann's own, with no warning. If the reply isn't retracted, the apostrophe gets through too, so Bo loses his credit.

**3. The list of questions leaves edited-out steps out of its count of warnings.**
- Input: Ann publishes Bo's "Tighten to 90 Nm." and Cy's "Pull the fuse.". Bo edits his to "9 Nm", and Cy retracts.
- Right: two warnings, as the thread shows. NOTES.md calls both a warning.
- Got: the list counts one. With only an edited-out step, it says "Answered" and shows no warning.

### For the owner to decide
These follow the rules as they're written. I tried each, and each could hurt someone.
- **Nobody is told that a published step was corrected.** After "90 Nm" is edited to "9 Nm", the answer keeps 90, with a warning and Bo's credit, and even the asker gets no news. This is NOTES.md's open question. Before there was editing, the same correction was a retraction, which alerts everyone.
- **An edit can reverse a step's meaning with no warning.** Bo changes "Do this:" to "Never do this:" above the published "Use a torch.", and the step shows nothing. If he then complains, the moderator sees only the new text, marked "(edited)", and not what Ann picked from.
- **One letter gets round a strike.** Bo edits the struck "Use heat." to "Use heat!", which Ann can publish with credit and no ruling. A copy of a retracted sentence in someone else's reply has no warning either.
- **An edit can earn credit twice, or take someone else's.** With both "Soak the rials." and its correction published beside one step of Cy's, Bo has 67%. Bo can also edit Cy's sentence from #2 into his own #1, where he seems to have said it first.
- **One more word makes a sentence the asker's.** "Use a torch. Lots." is published with no warning after "Use a torch." is retracted, and nobody can complain about it. A "1. " or a "- " in front is enough too.
- **A cut can change the meaning.** "Don't (ever!) use heat on it." offers "use heat on it.". "2. Gang einlegen." loses its gear, and a line "- 5 degrees." its minus.
- **A moderator who is only in the draft can raise their own share.** Mo struck one of two published steps, Ann then published Mo's sentence, and he had 50% where he'd have had 33%.
- **Nothing can be taken down.** Spam, or someone's home address, stays readable after its account is disabled.
- **One account can slow the search and the table of helpers for good.** With 300 answered threads of the largest edited replies, which is 30 days' allowance, each took 4.4 s. With 1,000 such replies in one thread, adding a step there held up another member's save for 6 s.

## 2027-01-09, a second review, of commit 7b97e9e
The code is the same as above, so those three bugs still stand. I looked where that review didn't. In Chromium I tried the workbench with unsaved text, double clicks, dragging, a slow line and none, a case that changes while it's being decided, where a thread opens, nine tabs, signing out in another tab, the search, odd addresses and printing. On the built server I tried invitations, roles and password links, data from two earlier releases, going back a release, a data file that's cut short, damaged, linked or in use, a relay that's down, and 850 complaints in one case. `stet release` passed, but this machine lacks the tools for `--verify` and `stet deploy docker`, so I couldn't try those or out/backup. Only what's below went wrong. Ann asks, Bo and Cy reply, and Mo moderates.

### Bugs, worst first
**1. Publish sends out a step's old words while the screen shows the corrected ones, and the correction is lost.**
- Input: Ann's draft has Bo's "Soak the rails." and her own "Tighten to 90 Nm.". She presses Edit on hers, changes it to "Tighten to 9 Nm.", and presses Publish answer without pressing Save step. "90" is nowhere on her screen.
- Right: the answer says 9 Nm, or she's stopped and told that a step isn't saved. NOTES.md's rule 5 says "What's published is the draft as they saw it".
- Got: it's published with no question or warning, and everyone reads "Tighten to 90 Nm.". Her correction isn't in the draft, and neither Back nor Revise brings it back or quotes it. Publish changes does the same. A step that's typed under "A missing step" but not yet added, such as "Disconnect the battery first.", is also left out with no warning.

**2. An alert is marked read without ever coming on the screen.**
- Input: Ann publishes Bo's "Use a torch.", and Cy posts ten short replies. He scrolls to the foot of the thread, and then goes to Helpers. Bo retracts, so Cy's bell shows 1. Cy presses Back.
- Right: the alert is brought into view, or it stays unread. Rule 19 says "Nothing that a member hasn't been shown is marked read". NOTES.md also says that opening a thread clears its entry, but as something that the member is shown.
- Got: the thread opens where he left it, with the alert 1,100 pixels above the window, and the warned step and the retracted reply out of sight too. The bell is cleared, and News says "Nothing new". A reload at the foot of the thread does the same, at a desktop's size or a phone's, and so does the link to a sentence on Your complaints.

**3. Turning mail off and on again still brings a mail for the past.** This is a small one.
- Input: the relay is down, and Bo replies to Ann. After 20 seconds she turns mail off, and two seconds later on again. The relay comes back.
- Right: no mail. README.md says that the tries end when its member turns mail off, and NOTES.md that "Turning them on again brings none for the past".
- Got: she's mailed about that reply.

### For the owner to decide
These follow the rules as they're written, and aren't in the list above. I tried each.
- **The asker can put a published answer under another question.** Ann changed "Wheel nuts" on a Beetle to "Sump plug" on a Golf, and Bo's "Tighten to 130 Nm." stayed under his name. The question is marked "(edited)", but Bo gets no news, and a moderator sees only the new title.
- **The asker can shut out every moderator who has replied.** With Mo's "Good luck." and the admin's "Welcome." in the answer, nobody could decide its cases until another was appointed. Bo had ten complaints waiting there and can't withdraw one, so he couldn't complain anywhere else.
- **Staff who have a part in a case can still act on it through accounts.** Mo, as an asker, disabled the helper whose sentence he'd used, who then couldn't complain. An admin who had asked invited a second address as a moderator, and read the complaint through it.
- **Disabling an admin doesn't end their invitations.** One who had invited a spare address as an admin used that link after being disabled, and was an admin again. A moderator can also enable a member whom an admin has disabled.
- **A retraction alerts nobody once the answer is withdrawn,** though a follower may have printed the step. And a second alert sends no mail while the first is unread, so a mere note can use up the mail that a retraction would have had.
- **A second note wipes out the first.** "It's fuse 7." replaced "Battery off first." on a step. The form only says "Your note goes on the step".
- **Withdraw can lose the asker's own steps for good.** It keeps only the draft, so published steps that Ann had taken out of that, to start afresh, were gone. Its dialog says "You keep your draft".
- **The search takes punctuation as part of a word.** "schiebedach, close" and "schiebedach?" don't find "Schiebedach schließen: won’t close, Öl?". Nor does "oel", and "280SE" doesn't find a 280 SE.
- **The asker's words in their question don't count as theirs.** Ann's question says "Pull the fuse.", Bo repeats it, and she's refused that step with "bo wrote that".
- **After a release that changes the cuts, an edit warns on steps that it didn't touch.** The first release cut "Wait 10 min. before you crank it." in two. Bo added a sentence at the end of that reply, and both steps were marked as edited out. It can only happen in the day after such a release.
- **A case can be too large to decide.** With 850 accounts' complaints of 600 control characters each, Decide says "the request is too large". The ticket on news settled that a case needs no limit, so this only confirms the cost.
