# Pieced Together

A forum for restorers of old German cars, where the accepted answer is assembled from sentences in several replies. The asker picks the ones that helped, puts them in working order and adds what's missing. That procedure appears above the thread, with each step linked to its source and each helper's share beside it. Moderators handle complaints that a sentence was taken out of context. Members follow threads, and hear what happens in them on the News screen, under the bell, and by mail. NOTES.md has the rules.

    stet run --watch    # serves it at http://127.0.0.1:8081, and prints the mail with your code to join
    stet test           # checks the code and runs its tests
    stet prove          # proves the claims

Those need Node 22.15 or later. To have a moderator, start it with ADMIN_EMAIL and ADMIN_PASSWORD set. That admin moderates, and appoints others under Moderation, People. Appoint at least one more, since nobody can decide a case that they have a part in. Admins can demote or disable each other. Disabling or demoting someone ends their unused invitations. It can't end one that was sent before the forum recorded senders, so look under People for any that are left, and delete those.

## How much a member may write
Each account has these limits, over all threads:
- 10 questions and 50 replies in any 24 hours. One stops counting when it's exactly 24 hours old. A retracted reply still counts, and a deleted question doesn't.
- 10 complaints waiting at once.

A refusal saves nothing, leaves the typed text in the form, and says when they can write again. A restart doesn't reset the counts. Moderators and admins have no limits. Apart from edits, below, nothing else is limited, so a member can always retract a reply or work on their answer.

Several accounts get several allowances, and anyone may join. A day's replies of the worst kind take up to 13 MB of memory for each account, or about 55 MB if each is edited three times, and nobody can remove them. A moderator can disable an account, and an owner who knows the members can turn off joining, in share/joining.stet.

## Editing a reply
Its author can edit a reply up to three times in its first 24 hours, unless they've retracted it. Moderators have the same limits. An edit doesn't count as a reply. If it takes out a sentence that's published, the asker and the thread's followers get an alert, and otherwise it's no news.

An edit never changes a step. A sentence that it leaves alone keeps its step, its complaints and its ruling. A step whose sentence it changes or removes keeps the old words and its credit, and shows a warning until the asker replaces it. So the server keeps every text that a reply has had, and an edit is no way to unsay something: a moderator sees the earlier text in a case about such a step.

That has a limit: a step that's still right may be warned. If a reply has the same sentence twice, nobody can always tell which copy an edit changed. So when an edit leaves fewer copies, every step from any of them gets the warning and the alert. The asker can replace it with a copy that remains.

## News and mail
A member has one entry of news for each thread, until they mark it read, or open the thread and have had all of it in their window. It brings them at most two mails, which they can turn off in their account. NOTES.md says who is told what.

A mail that the relay doesn't take is tried again, at least every ten minutes, even after a restart. That goes on until it's sent, its entry is cleared, or its member turns mail off or is disabled, so an address that has died stays in the log. If the relay takes a mail and its answer is lost, the mail goes again with the same Message-ID, and some mailboxes show both.

## Where a reply is cut
A reply is cut into sentences when it's posted or edited, and that text keeps those cuts. Its author sees them beforehand, in a preview. A sentence ends at a line break, or at a word that ends in a full stop, a question mark or an exclamation mark, looking past any closing bracket or quotation mark. A tab counts as a space, but a no-break space by itself keeps two words together. A list's numbers and bullets aren't part of it. But a full stop doesn't end one:
- when the next word on the same line begins with a small letter, such as b or ü, looking past any opening bracket or quotation mark. So "Wait 10 min. (or longer) before you crank it." is one sentence.
- in a few common abbreviations, such as "e.g.", "ca.", "z.B." and "d.h.". The last two may also be written "z. B." and "d. h.".
- in a few more when a number follows, such as "No. 3" and "max. 20".

No rule can always tell where a sentence ends, and this one has limits:
- Any other full stop before a capital or a number is a cut. "Am 3. Zylinder" is cut after "3.", and "Add 2 oz. ATF" after "oz.".
- A number of one or two digits with a full stop, at the start of a sentence, is taken for a list's. So "2. Gang einlegen." is borrowed as "Gang einlegen.".
- Someone who types without capitals gets longer pieces. "soak it. wait a day." is one, and so is "a) Drain it. b) Flush it.", since letters don't count as list marks.
- A tab that was opened before a release that changes the rule previews by the old one, until it's reloaded.

## Whose words a step is
The asker can't type out a helper's sentence, or several in a row, as a step of their own. NOTES.md says what counts as the same. That has a limit: an added step that has other words beside a helper's is the asker's own. So "Use heat. Lots.", a paraphrase, a list with new numbers, or two sentences that weren't next to each other earns the helper nothing and shows no warning, even if the original is retracted or struck. Nobody can complain about an added step.

## What's proved, and what's only tested
In these rules a sentence is one place in one reply, so the same words somewhere else are another sentence. Telling which sentences an edit has left alone, and which it has edited out, is only tested. So it isn't proved that the right step gets the warning after an edit.

Proved of every change that the server can make, and checked again at each save (src/rules.stet):
- Nobody writes a question, a reply or a complaint in someone else's name.
- A reply is never deleted or given to another author, and keeps its number, its time and every text that it has had, so a borrowed step's words never change. Only its author can retract it, and that's final.
- Only its author can edit a reply, at most three times, in its first 24 hours and before it's retracted.
- Only the asker can change their question, their draft or their answer. A question that has replies stays, and a deleted one leaves no draft or answer behind.
- What's published is the asker's draft, step for step.
- An answer only takes in sentences that are in its thread, aren't retracted, struck or edited out, and don't have exactly the words of one that's struck in the same reply. So does a draft, apart from steps that are already published.
- The asker can't pass off a helper's sentence from that thread as a new step of their own, either by typing it or by repeating it in a reply and picking that. This is proved for an exact copy of one sentence. Catching a near copy or several sentences in a row is only tested, and some get through (REVIEWS.md). Once a reply has been edited, searching its earlier texts and telling who wrote first are only tested too.
- A complaint is never reworded or deleted, and is decided once. Only a moderator can decide one or change a ruling, and never a moderator who asked, wrote the sentence, has ever complained about it, or has any sentence in that thread's published answer.
- A ruling is only made by deciding a complaint, and has that decision's verdict, note and moderator. A dismissal leaves the step as it was.
- No member gets a question, a reply or a complaint saved beyond the limits above, and a question or a reply has the time that it was written.
- Nobody can change what someone else follows, change their mail setting or remove an entry of their news, except that a deleted question takes its news and followers with it. Nobody gets news of their own act.
- Only staff can record or remove who sent an invitation, and only in their own name. That each one is recorded, and ends when its sender is disabled or demoted, is only tested.
- At most two mails fall due for an entry until it's cleared.

Those are about changes, so rows that an earlier release saved aren't tested against them. The exception is that each reply, draft and answer has a question, which a new release checks as it starts.

Proved of single actions:
- Publishing saves just the steps that the asker's page sent as seen, in that order. It's accepted if those are still the draft, there's at least one, none is retracted, struck or edited out, and no new one has the words of a sentence that's struck in its reply. That the page doesn't publish while a step is unsaved is only tested.
- Deciding gives the moderator's verdict and note to every waiting complaint about that sentence and, unless it's a dismissal, to the step. It touches no other complaint or ruling.
- Withdrawing removes just that answer and keeps the draft. Lifting removes just that ruling.
- Whoever decides a case or lifts a ruling has no credit in that thread's answer, just before or just after.
- A valid question, or a valid reply to any question, is accepted just when its author is a moderator or has some allowance left. Only their own writing counts against that. What a refusal says, including its time, is only tested.
- A reply is saved in the pieces that the preview's splitter gives. Its author can always retract it, once.
- A valid edit is accepted just when it's the author's, is within the limits on editing, and was made from the reply's latest version. That the form says which version it was opened with is only tested.
- An edit is saved in the pieces that the preview's splitter gives. It touches no other reply and no answer. Saving the same text changes nothing, though recognizing it as the same is only tested.
- If an edit gives a published step its warning, the asker and the followers get news, except for its author, and nobody else does. That this is an alert which quotes those steps is only tested. Any other edit changes nobody's news, and sends no mail.
- A complaint is accepted just when NOTES.md and the limit above allow it, whatever anyone else's complaints say.

Proved of the functions that make and clear news (src/telling.stet and src/unread.stet), though it's only tested that each action calls them as it should:
- A thread's followers are just those who last pressed Follow, and those who pressed nothing and have asked or replied.
- A reply, a change to the answer, a retraction, an edit, a ruling and a verdict are each told to just the members that NOTES.md names, and nobody else's news changes. For a reply or a ruling, it's also proved what they're told. What the other four say, and which news replaces which, are only tested.
- A mail is due just when an entry appears, or when one that has no alert gains one and hasn't had two mails. Queueing and sending it, and leaving out those who get none, are only tested.
- Mark read clears only the member's own news in that thread, and only what their page reports as shown. It's only tested that this report is right, so that later news stays unread.

Proved of the functions that the screens get their data from:
- Cutting a reply into sentences loses, adds and moves nothing, but for the spaces at its ends. Where the cuts fall, and what's left out of a step as a list's number or bullet, are only tested.
- A thread's answer has each published step, in order. A borrowed one has its sentence's exact words and its author's account and name, and carries a retraction or a ruling just when there is one.
- A question's count of warnings in a list is the number of its steps that are retracted, struck or edited out.
- An answer's shares count exactly the steps that are unretracted, unstruck and not the asker's. Nobody who has one is left out or listed twice, each percentage is the nearest whole number, and more steps never get less.
- The table of helpers lists everyone who has credit, once, with the most steps first. Its numbers of steps and answers, and those on a member's page, are the totals over all the threads.
- Only the asker can open a draft. Only whoever complained, or a moderator with no part in it, can open a complaint.
- Nothing that a screen loads, or is refused, depends on someone else's draft, complaint, following, news or mail setting, or on whether there is one (src/privacy.stet). That leaves out what a moderator's docket and count of cases tell them of complaints, and the list of people, which only reads names and accounts. A new query needs a proof of its own.

The proofs say nothing of a call that panics, and take Stet's store and sign-in on trust. Those of privacy don't cover how long a reply takes, or that open pages refresh after every save, so someone who watches their traffic can tell that something was saved.

Two rules are checked at each save, and not proved: that no sentence is in a draft or an answer twice, and that only a moderator sets someone else's name. The limits on a page of replies, cases or entries are checked on every call.

Everything else is only tested. That includes:
- all that the page draws and sends, such as the warnings, that a click picks the sentence under it, and that Publish and Decide send what's on the screen.
- the search, which threads a list has, a thread's replies and their pages, the names beside shares and totals, the docket, editing a draft, accounts and roles, and that the other actions accept what they should.
- the order, counts and quotations of news, what a mail says, and that opening a thread clears only news that has been in the window. News, mail and invitations are also compared with slow models.
- that no action's result gives away a draft, a complaint or a follower, and that a moderator who has a part in a case is only told that there's at least one.
- that the largest answer fits in a request, and that threads, the docket and the news work after a flood.
- old screens, people acting at once, lost replies and restarts.

## Finding your way
- src/ is the server. Start with forum.stet, which has the saved rows, and then rules.stet, access.stet, allowance.stet, steps.stet, credit.stet and totals.stet. For editing a reply, read versions.stet and edits.stet. For news, read following.stet, telling.stet and unread.stet, and site/src/seen_news.stet for what counts as seen. privacy.stet and saved_rows.stet are only for proofs, and most other files export what the screens call.
- site/src/ is the page, and share/ is what both sides use.
- The .tests files are the tests. `stet test --scripts` also runs the built server, with the largest answer that it allows, and with floods of replies, edits, complaints and news.
- After changing a saved type, run `stet accept` and commit saved/.

The page uses Stet's look, icons, dialogs, toasts, tabs, sortable list and data table. It leaves out three parts that might have fit. The workbench has no extra/panes, since its two sides have to stack on a phone and the replies scroll with the page. The makes are few enough for a plain select, in place of a combobox. And there are no uploads of photos, since this copy of Stet can't strip the location from one, which would give away where a car is kept.

## Putting it online
Stet's pages are experimental.

For a hosting service, run `stet release --verify --target x86_64-linux-gnu` and then `stet deploy docker`, which adds a Dockerfile and out/backup. A proxy in front of it has to let through requests of 3 MB, for the largest answer. Ship everything in out/, and give it these settings. `stet doc DEPLOY BACKUPS` has the rest.
- HOST=0.0.0.0 serves other machines, and PORT is 8080 by default. HOSTS lists the names that people call it by, separated by commas, such as notes.example.com or a router's nas.lan or nas.fritz.box. The server refuses any other, apart from an address or a local name such as localhost.
- STET_BEHIND_PROXY=https says that a proxy in front of it handles TLS. With no proxy, as on a local network, set it to `none`. Passwords and cookies then travel unencrypted.
- DATA is the folder that it saves in, which has to be on a disk that lasts. After the first start, set DATA_THERE=1, so that it won't start empty if that disk is missing. Back it up with `out/backup --from FOLDER --to NEW_FOLDER`, and never with cp.
- ADMIN_EMAIL and ADMIN_PASSWORD add an admin. Use an address that's yours, since its mail can reset the password. If no admin can sign in, a new address adds another.
- SMTP is the mail relay's HOST:PORT, and SMTP_LOGIN is user:password@HOST if it needs a login. MAIL_FROM is the sender's address, and SITE_URL is where a mail's links lead.
