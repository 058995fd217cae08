# Notes

## Rules that must always hold

### Who may see and do what
| Who | May |
|-|-|
| A visitor | Join, sign in and reset their password. They see nothing of the forum |
| A member | Read every thread, answer and share, ask, reply, edit and retract their own replies, complain about a borrowed step, follow their own complaints, follow any thread, and read their own news |
| The asker | Also edit their question, and build, publish, revise and withdraw its answer |
| A moderator | Also read and decide the complaints that they have no part in, lift a ruling, and invite and disable members |
| An admin | Also give out roles |

### Questions and replies
1. Nobody writes in someone else's name.
2. Only its asker can edit or delete a question, and it can't be deleted once someone has replied.
3. A reply is never deleted or given to another author. Only its author can edit it, while it's less than 24 hours old, isn't retracted and has had fewer than three edits, even from two tabs at once or after a restart. An edit never changes its number, its time or any other reply. Neither an edit nor a new rule for cutting ever changes a step's wording, author or credit.
4. Only its author can retract a reply, and a retraction is final.

### The answer
5. Only the asker can build, publish or withdraw the answer, and nobody else sees their draft. What's published is what they saw on their screen.
6. A borrowed step is one whole sentence of a reply in the same thread, shown in the exact wording that it was picked with and under its author's name. The preview shows that author exactly the pieces that can be borrowed. README.md says where a reply is cut.
7. No sentence is in an answer twice.
8. Every step that's taken from a retracted reply, or whose sentence is edited out, shows a warning.
9. A sentence that has been retracted, struck or edited out can't be newly put in an answer. Nor, while one is struck, can any sentence of that reply that has exactly its words.

### Credit
10. Credit counts only the published steps that are unretracted, aren't struck, and were written by someone other than the asker.
11. The asker never gets credit in their own thread, even for a sentence from their own reply.
12. Helpers with as many steps get the same share, and more steps never get a smaller one.

### Complaints
13. Only a moderator can decide a complaint or change a ruling, and never one who has a part in it. They have one if they asked the question, wrote the sentence or complained about it. They also have one in all of a thread's cases while its published answer has a sentence of theirs, even a retracted or struck one.
14. Nobody can reword or delete a complaint, and it's decided only once. A ruling is the verdict and the note that its moderator gave.
15. A complaint is seen only by whoever made it, and by moderators who have no part in it.

### Allowances
16. No member gets a question, a reply or a complaint saved beyond their limit, even from two tabs at once, and nobody else's writing uses up their allowance. README.md gives the limits.
17. Threads, the docket and the news still work after a flood.

### News
18. Just these members are told, and never of their own act. Their news survives a restart.

| Who | Is told |
|-|-|
| Followers | How many replies are new, and that the answer was published, revised or withdrawn |
| A sentence's author | That it came into the published answer, or left it |
| Followers, the asker and the sentence's author | By an *alert*, that a step which is published at that moment was retracted or edited out, or that a ruling on it was made, replaced or lifted |
| Whoever complained | The verdict and its reason |

19. Nothing that a member hasn't been shown is marked read. Mark read clears all that its entry shows, wherever the window is scrolled to. Opening a thread clears only news that has been in the window, there or on the News screen whose link they followed.
20. No news, count or mail gives away a draft, someone else's complaint, or who follows a thread.
21. Only a member can see or change their own news, following and mail setting.
22. However busy a thread gets, it gives a member one entry and at most two mails until they clear it.

### Invitations
23. Nobody gains a role by an unused invitation from someone who has since been disabled or had their role lowered, even once that's undone. An invitation from before senders were recorded is the exception.

## Other rules that a user would notice
These add to what SPEC.md and README.md say.

### Accounts
- An invitation is from whoever sent it last. When it ends, its invitee leaves People, and the address is free to join or to be invited afresh.
- A role that has been given stays when whoever gave it is disabled or demoted.
- Two members may have the same name. Credit goes by account, and a name in a thread links to its member's page.

### Writing
- A question's text or a reply has up to 6,000 characters, and an added step, a reason or a note has up to 600. An answer has up to 60 steps, whatever characters they have.
- Allowances go by a member's role today, and count all that they've saved. Someone who is over one, as a former moderator may be, is told when they'll be under it, or how many of their complaints have to be decided. A time is in the reader's own zone, rounded up to the second.
- A retraction needs a reason, which everyone sees. The reply stays readable.

### Editing a reply
- An edit is refused if there has been another since its form was opened, even one that was undone. The author then cancels and opens the form afresh. No step, complaint or ruling stands in an edit's way.
- Edit is shown by the device's clock, but the server's decides whether it's in time. Saving the same text, but for spaces at its ends, changes nothing.
- A sentence whose exact words an edit leaves, or puts back, is still the same sentence wherever it moves, and keeps its step, complaints and ruling. Any other is *edited out*, and what replaces it is a new sentence.
- Copies of the same words in one reply are matched in order. But if an edit leaves fewer, all the earlier copies are edited out, and those that remain are new sentences. The earlier ones only come back together, by an edit that has at least as many again. A newer copy that there's then no room for is edited out, with the usual warning and alert.
- An edited-out sentence is still quoted in news and complaints, and links to its reply. Nothing says that it has gone, since a copy may remain. A moderator sees it in the last version that had it.

### The draft and the answer
- Changes stay in the draft until they're published. Withdrawing an answer takes away its credit, and keeps the draft.
- While a step's open editor differs from the saved step, or a missing step is typed but not added, Publish publishes nothing, says which, and keeps the text. Mere spaces aren't a missing step.
- A published step may stay, though rule 9 would now keep its sentence out. One that's only in the draft has to be removed before publishing.
- The same words in two replies are two sentences, which is how an author reposts the good part of a retracted reply. The credit goes to whoever posted the one that's picked.
- A share is measured in steps, and not in words. Each percentage is rounded by itself, so three equal helpers show 33% each. A step still counts if it only has a moderator's note, or only has the words of a struck sentence.

### Typed-out steps
- An added or reworded step is refused if it's just a helper's sentence from any version of their reply, or several in a row. So is a sentence from the asker's own reply that a helper had written first. Words date from the first version of a reply that had them.
- That comparison ignores capitals, the kind and amount of space between words, full stops and exclamation marks at the end of a word, any of a list's numbers or bullets that are left out, and English or German quotation marks at either end, paired or not. It doesn't catch a phone's apostrophe in place of a straight one, or a space that's left out.
- What the asker wrote first stays theirs if a helper then posts the same words. But an added step then can't be typed in again, or edited only in its capitals.

### Complaints
- Any member but the asker may complain about a published step that isn't struck. They can have one complaint waiting for each sentence, and can complain again once it's decided. The moderator is told if it's the sentence's author who complains.
- One decision answers all the waiting complaints about a sentence. The moderator leaves the step, adds a note or strikes it, and always gives a reason. Only those who complained read the reason for leaving it.
- A ruling stays with its sentence through any revision of the answer, until another replaces it or a moderator lifts it. It stands even if its moderator has a part later.
- Merely replying in a thread, or being in its draft, gives a moderator no part. One who has a part in a waiting case is told so, to find someone else to decide it, but not which or how many.

### Lists and pages
- A thread shows up to 200 replies or 5,000 sentences at a time, with the question and its answer on every page.
- The moderators' screen shows ten cases at a time, with those that have waited longest first.
- News shows 25 entries at a time, with alerts first and otherwise the latest. The top bar counts the entries.
- The list of questions counts each step that's retracted, struck or edited out as one warning. Its search finds questions that have all the words, in the car, the question or the published answer, and ignores capitals and accents.

### News
- Whoever has asked or replied follows that thread, unless they've unfollowed it. Following brings no news of the past, unfollowing keeps what's unread, and a deleted question takes its news with it.
- Publishing the same steps again is no news, but putting them in another order is a revision. An edit that only puts a sentence back is no news, and leaves an unread alert as it is.
- An entry keeps only the answer's latest change and, for each sentence, its latest coming or going, ruling and verdict. Every retraction's and edit's alert is kept. Only news replaces news, so an unread ruling stays, with its time, if its member isn't told of the next one.
- An entry puts the sentences that came in under one line, with the latest one's time, and then those that left under another.
- After a flood, an entry shows about 500 KB of quotations at a time, with alerts first, and its lines count just those. It says how much more there is, which stays unread and shows next.
- An open thread has its entry at the top for the whole visit, and clears each part once that part's head and foot have both been in the window, with the tab in view. What's behind the top bar or a phone's bottom bar doesn't count, and what arrives during the visit stays unread. A link on News also clears what had been in the window there, unless it's opened in another tab.

### Mail
- The first mail comes when an entry appears, and the second when an entry that has no alert gains one. Each has the question's title, a link, whether there's an alert as it's sent, and how to stop these mails.
- No mail is sent while its member has mail off or is disabled. Turning mail on again brings none for the news that came meanwhile, but it can bring one that was already waiting for the relay.
