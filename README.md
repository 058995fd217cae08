# Pieced Together

Pieced Together is a forum for restorers of old German cars, where the solution to a job usually turns up in pieces. Whoever asked picks the sentences that helped from several replies, puts them in working order and adds what's missing. That answer appears above the thread, with each step linked to its source and each helper's share beside it. A borrowed sentence keeps its exact words, and shows a warning if its author retracts it. Moderators handle complaints that a sentence was taken out of context.

## Try it
You need Stet, and Node 22.15 or later. Start the server from this folder:

    stet run --watch

It saves in data/, and prints its mail in the terminal in place of sending it. Once it's built, open http://127.0.0.1:8081. You'll play three members in turn.

1. Press **Create an account**. Enter `ann@example.com`, the name `Ann` and the password `sunroof-1970`, and press **Join**. The terminal prints a code under "Your code to join". Enter that, and press **Join** again.
2. Press **Ask a question**. Choose Mercedes-Benz, enter the model `280 SE`, and choose Body and paint. Give the job as `How do I free a seized sunroof?`, and what you've found as `The motor only clicks.` Press **Post question**, and then **Sign out**.
3. Join in the same way as `bo@example.com`, named `Bo`. Open the question, type `Soak the rails. Wait two days. Good luck!` and press **Post reply**. Sign out.
4. Join as `cy@example.com`, named `Cy`, and reply `Pull the fuse. Mine did that too.` Sign out.
5. Sign in as Ann, open the question and press **Piece the answer together**. Click "Pull the fuse.", "Soak the rails." and "Wait two days.". Type the missing step `Turn the crank by hand.`, press **Add step**, and then **Publish answer**.

The thread now has this answer above it:

| Step | Words | Source |
|-|-|-|
| 1 | Pull the fuse. | Cy, reply #2 |
| 2 | Soak the rails. | Bo, reply #1 |
| 3 | Wait two days. | Bo, reply #1 |
| 4 | Turn the crank by hand. | Added by Ann |

Under "Who helped", Bo has 67% and Cy has 33%. Ann's step isn't counted, since she asked.

To have a moderator, start the server with ADMIN_EMAIL and ADMIN_PASSWORD set. That admin moderates, and appoints others under Moderation, People. Appoint at least one more, since nobody can decide a case that they have a part in. Admins can demote or disable each other.

## How it works
NOTES.md has the rules that must always hold, and the finer ones that aren't here.

**Allowances.** A member may write 10 questions and 50 replies in any 24 hours, and have 10 complaints waiting. A question or a reply stops counting when it's exactly 24 hours old. A retracted reply still counts, but an edit or a deleted question doesn't. A refusal saves nothing, keeps the typed text and says when they can write again, and a restart doesn't reset the counts. Moderators and admins have no such limits, and a member can always retract a reply or work on their answer.

**Editing.** Its author can edit a reply three times in its first 24 hours, unless they've retracted it, and that goes for moderators too. An edit never changes a step. A published step whose sentence it changes or removes keeps the old words and its credit, and shows a warning until the asker replaces it. The asker and the thread's followers then get an alert, and any other edit is no news. The server keeps every text that a reply has had, so an edit is no way to unsay something.

**News and mail.** Members follow threads, and hear what happens in them on the News screen, under the bell. Each thread has one entry there until it's read. An entry brings at most two mails, which a member can turn off in their account. A mail that the relay doesn't take is tried again at least every ten minutes, even after a restart. That ends when it's sent, when its entry is cleared, or when a try finds that its member has mail off or is disabled.

**Sentences.** A reply is cut into sentences when it's posted or edited, and that text keeps those cuts. Its author sees them beforehand, in a preview. A sentence ends at a line break, or at a word that ends in a full stop, a question mark or an exclamation mark, looking past any closing bracket or quotation mark. A tab counts as a space, but a no-break space by itself keeps two words together. A list's numbers and bullets aren't part of it. But a full stop doesn't end one:
- when the next word on the same line begins with a small letter, such as b or ü, looking past any opening bracket or quotation mark. So "Wait 10 min. (or longer) before you crank it." is one sentence.
- in a few common abbreviations, such as "e.g.", "ca.", "z.B." and "d.h.". The last two may also be written "z. B." and "d. h.".
- in a few more when a number follows, such as "No. 3" and "max. 20".

## Limits
- **A cut can fall in the wrong place.** "Am 3. Zylinder" is cut after "3.", and "Don't (ever!) use heat on it." offers "use heat on it.". "2. Gang einlegen." and "- 5 degrees." lose their starts as a list's marks, while "soak it. wait a day." and "a) Drain it. b) Flush it." aren't cut at all. After a release that changes the cuts, an open tab previews by the old ones, and an edit can warn of steps that it didn't touch.
- **A near copy passes as the asker's own,** so it earns the helper nothing, shows no warning and can't be complained about. One more word is enough, and so is a new list number, a phone's apostrophe or a space left out. On the other hand, words from the asker's own question are refused once a helper repeats them.
- **Warnings go by exact words.** Changing "Do this:" to "Never do this:" above a step gives it no warning. Changing one character gets round a strike, and so does posting the sentence in another reply. If a reply has a sentence twice, an edit can warn of a step that's still right.
- **Credit can be gamed.** A sentence and its correction can both earn, and a helper can edit someone else's sentence into an earlier reply. A moderator whose sentence is only in the draft can still strike a rival's.
- **The asker has a free hand.** They can rewrite the question under a published answer, and nobody gets news of that. They can shut out every moderator who has replied, by publishing a sentence of each, and a waiting complaint can't be withdrawn.
- **Some things go without a warning.** A moderator's second note replaces the first. Withdrawing an answer loses any of the asker's own steps that are no longer in the draft, and a retraction then alerts nobody.
- **Staff can act through accounts,** even in a case that they have a part in, as by disabling a helper or inviting a second address. A moderator can enable a member whom an admin has disabled. An invitation from before senders were recorded outlasts its sender, so look under People for any that are left.
- **Mail can be missing or extra.** A second alert brings none while the first is unread. Turning mail off and on again during an outage can still bring the old mail. If the relay's answer is lost, a mail goes again with the same Message-ID, and an address that has died stays in the log.
- **The search takes punctuation and spaces literally.** "schiebedach?" doesn't find "Schiebedach", "280SE" doesn't find a 280 SE, and "oel" doesn't find "Öl".
- **Nothing can be taken down,** not even spam or someone's home address. Anyone may join, and each account can add about 55 MB of memory a day. Adding a step in a thread of a thousand huge replies can hold up everyone's saves for seconds, and a case with some 850 of the largest complaints is too large to decide. A moderator can disable an account, and an owner can turn off joining in share/joining.stet.

## What's proved, and what's only tested
`stet prove` proves the claims, and `stet test` runs the tests. The two lists below have the same headings. In both, a sentence is one place in one reply.

### Proved
- **Ownership.** Nobody writes a question, a reply or a complaint in someone else's name. Only its author can edit or retract a reply, and only the asker can change their question, draft or answer. A question that has replies stays.
- **Wording.** A reply is never deleted, keeps every text that it has had, and stays retracted. Cutting it loses nothing but the spaces at its ends. A published step has its sentence's exact words and author, and has a retraction or a ruling just when there is one.
- **Publishing.** What's published is the draft that the asker's page sent as seen. No sentence comes into an answer while it's retracted, struck or edited out, or has the words of a struck one in its reply. The asker can't pass off an exact copy of a helper's sentence from an unedited reply as a new step of their own.
- **Credit.** Shares count exactly the steps that are unretracted, unstruck and not the asker's, to the nearest percent. The totals for each helper add up all the threads.
- **Editing.** A valid edit is accepted just when it's the author's, is within the limits, and was made from the latest version. If it gives a published step a warning, the asker and the followers get news, unless it's their own edit. The list of questions counts each retracted, struck or edited-out step once.
- **Complaints.** A complaint is never reworded or deleted, and is decided once. Only a moderator who has no part in it can decide it or lift a ruling. A ruling is only made by deciding a complaint, and has the verdict and note that were given.
- **Allowances.** No member gets more saved than their allowance, and a valid question or reply is accepted while they have some left.
- **News.** The functions that make news tell just the members that NOTES.md names, and at most two mails fall due for an entry. Only a member can change their following or mail setting, or clear their news, unless its question is deleted. Mark read clears only what their page reports as shown.
- **Privacy.** Nothing that a screen loads depends on someone else's draft, complaint, following, news or mail setting. That leaves out the list of people, and what moderators are told of complaints. Only whoever complained, or a moderator with no part in it, can open a complaint.

### Only tested
- **Ownership.** Accounts, roles and invitations are tested, including that invitations end when their sender is disabled or demoted.
- **Wording.** Tests cover where the cuts fall, and what's left out as a list's mark.
- **Publishing.** Tests cover editing a draft, waiting for unsaved text, and catching near copies, several sentences in a row or copies from an edited reply.
- **Credit.** The names beside the shares and totals are tested.
- **Editing.** Which sentences an edit leaves alone is tested, so it isn't proved that the right step gets the warning.
- **Complaints.** What the docket lists, and in which order, is tested.
- **Allowances.** Tests cover what a refusal says, including its time.
- **News.** Tests cover that each action makes its news, what entries and mails say, sending mail, and what counts as having been in the window.
- **Privacy.** It's tested that no action's result gives away a draft, a complaint or a follower.
- **Everything else** is only tested too. That includes all that the page draws and sends, the search, paging, floods, restarts and people acting at once.

That no sentence is in an answer twice, and that only a moderator sets someone else's name, are checked at each save and not proved. The proofs take Stet's store and sign-in on trust, and say nothing of a call that panics, or of whether rows from an earlier release followed the rules. Those of privacy don't cover timing, so someone who watches an open page's traffic can tell that something was saved.

## Finding your way
- src/ is the server. Start with forum.stet, which has the saved rows, and state.stet, which has their tables. Then read rules.stet, access.stet, steps.stet and credit.stet. For editing a reply, read versions.stet and edits.stet, and for news, following.stet, telling.stet and unread.stet. Most other files export what the screens call.
- site/src/ is the page, and share/ is what both sides use.
- The .tests files are the tests, and src/walkthrough.tests plays the example above. `stet test --scripts` also runs the built server, with the largest answer that it allows and with floods.
- AGENTS.md says where things go when you change the code.

The page uses Stet's look, icons, dialogs, toasts, tabs, sortable list and data table. It leaves out three parts that might have fit. The workbench has no extra/panes, since its two sides have to stack on a phone and the replies scroll with the page. The makes are few enough for a plain select, in place of a combobox. And there are no uploads of photos, since this copy of Stet can't strip the location from one, which would give away where a car is kept.

## Putting it online
Stet's pages are experimental.

For a hosting service, run `stet release --verify --target x86_64-linux-gnu` and then `stet deploy docker`, which adds a Dockerfile and out/backup. A proxy in front of it has to let through requests of 3 MB, for the largest answer. Ship everything in out/, and give it these settings. `stet doc DEPLOY BACKUPS` has the rest.
- HOST=0.0.0.0 serves other machines, and PORT is 8080 by default. HOSTS lists the names that people call it by, separated by commas, such as notes.example.com or a router's nas.lan or nas.fritz.box. The server refuses any other, apart from an address or a local name such as localhost.
- STET_BEHIND_PROXY=https says that a proxy in front of it handles TLS. With no proxy, as on a local network, set it to `none`. Passwords and cookies then travel unencrypted.
- DATA is the folder that it saves in, which has to be on a disk that lasts. After the first start, set DATA_THERE=1, so that it won't start empty if that disk is missing. Back it up with `out/backup --from FOLDER --to NEW_FOLDER`, and never with cp.
- ADMIN_EMAIL and ADMIN_PASSWORD add an admin. Use an address that's yours, since its mail can reset the password. If no admin can sign in, a new address adds another.
- SMTP is the mail relay's HOST:PORT, and SMTP_LOGIN is user:password@HOST if it needs a login. MAIL_FROM is the sender's address, and SITE_URL is where a mail's links lead.
