# Reviews

## 2027-01-09, of commit 397878d
I read the server and the page, and ran the built server by its calls and in Chromium. I tried edits that move, repeat and restore sentences, twenty saves of one reply at once, strangers, extreme numbers, odd and blank text, joining over an invitation, restarts and floods. On the page I tried an edit with a reload, Back and no network, and compared the preview with the server's cuts on 150 random texts. Through a real relay I tried odd titles, and 200 refused mails among good ones across a restart. Only what's below went wrong. Ann asks, and Bo and Cy reply.

### Bugs, worst first
**1. When a reply has the same sentence twice, an edit puts the warning on the wrong step.**
- Input: Bo replies "Fit the rail screws. Tighten to 90 Nm. Refit the wheel. Tighten to 90 Nm.", and Ann publishes all four. Bo edits the first "90" to "9".
- Right: step 2 has the warning, and step 4 has none. README.md says that a step whose sentence is changed shows a warning, and that a sentence which is left alone keeps its step and its ruling.
- Got: step 2 says 90 Nm for the rail screws with no warning, and links to the wheel's sentence. Step 4, which is right, says "This sentence is no longer in it", though it is. If Ann published only the first two, the answer has no warning at all. NOTES.md's "matched in order" describes this, but it sends the reader to the wrong torque.
- A strike is lost in the same way. Bo replies "Use heat. On the panel, strip the paint. Use heat.", and the last sentence is published and struck. He deletes the first. Ann can then pick and publish the struck one, and it has no ruling and earns credit.

**2. A helper's sentence can be typed out with a phone's apostrophe, or with other spacing.**
- Input: Bo replies "Don't use heat. Tighten to 9 Nm. Öl nehmen, z. B. Ballistol. Soak it. Wait a day.", and retracts it. Ann adds the steps "Don’t use heat." (with ’, as many phones type it), "Tighten to 9Nm.", "Öl nehmen, z.B. Ballistol." and "Soak it.Wait a day.", and publishes.
- Right: each is refused with "bo wrote that", as "Don't use heat." is. README.md says that the asker can't type out a helper's sentence, and NOTES.md adds "whatever its capitals, spacing, full stops and exclamation marks".
- Got: all four are published as Ann's own, with no warning. If the reply isn't retracted, the apostrophe gets through too, so Bo loses his credit.

**3. The list of questions leaves edited-out steps out of its count of warnings.**
- Input: Ann publishes Bo's "Tighten to 90 Nm." and Cy's "Pull the fuse.". Bo edits his to "9 Nm", and Cy retracts.
- Right: two warnings, as the thread shows. NOTES.md calls both a warning.
- Got: the list counts one. With only an edited-out step, it says "Answered" and shows no warning.

### For the owner to decide
These follow the rules as they're written. I tried each, and each could hurt someone.
- **Nobody is told that a published step was corrected.** After "90 Nm" is edited to "9 Nm", the answer keeps 90, with a warning and Bo's credit, and even the asker gets no news. This is NOTES.md's open question. Before there was editing, the same correction was a retraction, which alerts everyone.
- **An edit can reverse a step's meaning with no warning.** Bo changes "Do this:" to "Never do this:" above the published "Use a torch.", and the step shows nothing. If he then complains, the moderator sees only the new text, marked "(edited)", and not what Ann picked from.
- **One letter gets round a strike.** Bo edits the struck "Use heat." to "Use heat!", which Ann can publish with credit and no ruling. A copy of a retracted sentence in someone else's reply has no warning either.
- **An edit can earn credit twice, or take someone else's.** With both "Soak the rials." and its correction published beside one step of Cy's, Bo has 67%. Bo can also edit Cy's sentence from #2 into his own #1, where he seems to have said it first.
- **One more word makes a sentence the asker's.** "Use a torch. Lots." is published with no warning after "Use a torch." is retracted, and nobody can complain about it. A "1. " or a "- " in front is enough too.
- **A cut can change the meaning.** "Don't (ever!) use heat on it." offers "use heat on it.". "2. Gang einlegen." loses its gear, and a line "- 5 degrees." its minus.
- **A moderator who is only in the draft can raise their own share.** Mo struck one of two published steps, Ann then published Mo's sentence, and he had 50% where he'd have had 33%.
- **Nothing can be taken down.** Spam, or someone's home address, stays readable after its account is disabled.
- **One account can slow the search and the table of helpers for good.** With 300 answered threads of the largest edited replies, which is 30 days' allowance, each took 4.4 s. With 1,000 such replies in one thread, adding a step there held up another member's save for 6 s.
