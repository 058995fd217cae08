# Notes

## Open questions
- Should a step be warned when an edit only puts a copy of its sentence back? Bo changes one of two "Tighten to 90 Nm." to 9, Ann publishes the copy that remains, which is a new sentence, and he changes the 9 back. The ticket has the first two copies come back then, which leaves no place for hers. So for now it's edited out, with a warning and an alert, though it's still right.
- Should a role that an admin has *given* go when they're disabled or demoted? The ticket only ends their own unused invitations. So an account that they promoted keeps its role, even one that somebody else has invited and that hasn't accepted yet.
- Should Mark read also leave an alert that hasn't been in the window? The ticket says that no alert is cleared unseen, but only asks for a change to opening a thread. So for now the button, which is under the entry's Alert badge, clears the whole entry. Otherwise a flood could only be cleared by scrolling through it.

## Rules that must always hold

### Who may see and do what
| Who | May |
|-|-|
| A visitor | Join, sign in and reset their password. They see nothing of the forum |
| A member | Read every thread, answer and share, ask, reply, edit and retract their own replies, complain about a borrowed step, follow their own complaints, follow any thread, and read their own news |
| The asker | Also edit their question, and build, publish, revise and withdraw its answer |
| A moderator | Also read and decide the complaints that they have no part in, lift a ruling, and invite and disable members |
| An admin | Also give out roles |

### Questions and replies
1. Nobody writes in someone else's name.
2. Only its asker can edit or delete a question, and it can't be deleted once someone has replied.
3. A reply is never deleted or given to another author. Only its author can edit it, while it's less than 24 hours old, isn't retracted and has had fewer than three edits, even from two tabs at once or after a restart. An edit never changes its number, its time or any other reply. Neither an edit nor a new rule for cutting ever changes a step's wording, author or credit.
4. Only its author can retract a reply, and a retraction is final.

### The answer
5. Only the asker can build, publish or withdraw the answer, and nobody else sees their draft. What's published is what they saw on their screen.
6. A borrowed step is one whole sentence of a reply in the same thread, shown in the exact wording that it was picked with and under its author's name. The preview shows that author exactly the pieces that can be borrowed. README.md says where a reply is cut.
7. No sentence is in an answer twice.
8. Every step that's taken from a retracted reply, or whose sentence is edited out, shows a warning.
9. A sentence that has been retracted, struck or edited out can't be newly put in an answer. Nor, while one is struck, can any sentence of that reply that has exactly its words.

### Credit
10. Credit counts only the published steps that are unretracted, aren't struck, and were written by someone other than the asker.
11. The asker never gets credit in their own thread, even for a sentence from their own reply.
12. Helpers with as many steps get the same share, and more steps never get a smaller one.

### Complaints
13. Only a moderator can decide a complaint or change a ruling, and never one who has a part in it. They have one if they asked the question, wrote the sentence or complained about it. They also have one in all of a thread's cases while its published answer has a sentence of theirs, even a retracted or struck one.
14. Nobody can reword or delete a complaint, and it's decided only once. A ruling is the verdict and the note that its moderator gave.
15. A complaint is seen only by whoever made it, and by moderators who have no part in it.

### Allowances
16. No member gets a question, a reply or a complaint saved beyond their limit, even from two tabs at once, and nobody else's writing uses up their allowance. README.md gives the limits.
17. Threads, the docket and the news still work after a flood.

### News
18. Just these members are told, and never of their own act. Their news survives a restart.

| Who | Is told |
|-|-|
| Followers | How many replies are new, and that the answer was published, revised or withdrawn |
| A sentence's author | That it came into the published answer, or left it |
| Followers, the asker and the sentence's author | By an *alert*, that a step which is published at that moment was retracted or edited out, or that a ruling on it was made, replaced or lifted |
| Whoever complained | The verdict and its reason |

19. Nothing that a member hasn't been shown is marked read. Opening a thread clears only news that has been in the window, there or on the News screen whose link they followed.
20. No news, count or mail gives away a draft, someone else's complaint, or who follows a thread.
21. Only a member can see or change their own news, following and mail setting.
22. However busy a thread gets, it gives a member one entry and at most two mails until they clear it.

### Invitations
23. Nobody gains a role by an unused invitation from someone who has since been disabled or had their role lowered, even once that's undone. An invitation from before senders were recorded is the exception.

## Other rules that a user would notice
- An invitation is from whoever sent it last. Disabling them or lowering their role removes its invitee from People, and frees the address to join or to be invited afresh. An invitation that has been accepted stays.
- Anyone may join, though only members can read the forum.
- Nobody can remove spam. A moderator can disable the account, but what it wrote stays.
- Where a reply was cut can only be corrected by editing its text.
- An edit is refused if there has been another since its form was opened, even one that was undone. To try again, the author cancels and opens the form afresh.
- Saving the same text, but for spaces at its ends, changes nothing. An edit doesn't count as a reply, and is no news unless it takes out a published sentence. One that puts a sentence back is no news either, and leaves an unread alert as it is.
- Edit is shown by the device's clock, but the server's decides whether it's in time.
- Whether a sentence has been borrowed, complained about or ruled on makes no difference to its author's edit.
- A sentence whose words an edit leaves exactly as they were is still the same sentence, wherever it moves, and keeps its step, complaints and ruling. So is one that a later edit puts back. Any other sentence is *edited out*, and what replaces it is a new one.
- If a reply has the same words several times, they're matched in order, unless an edit leaves fewer copies. Then all the earlier copies are edited out, and those that remain are new sentences. The earlier ones are only put back together, by an edit that has at least as many again, and any of the new ones that there's then no room for is edited out. An edit that was saved before this rule keeps its matching.
- No warning, alert or refusal says that an edited-out sentence has gone from its reply, since a copy may remain.
- A step whose sentence is edited out keeps its words and its credit, shows a warning, and links to the reply. If it's published it may stay, and if it's only in the draft it has to be removed before publishing. News and complaints still quote it, and a moderator sees it in the last version of the reply that had it.
- The same sentence in two replies is two sentences. That's how an author reposts the good part of a retracted reply. So the asker can pick a second copy of one that was struck or retracted, and the credit goes to whoever posted the copy that's picked.
- Limits go by a member's role today, and count all that they've saved. Someone who is over one, as a former moderator may be, is told when they'll be under it, or how many of their complaints have to be decided.
- A refusal gives its time in the reader's own time zone, rounded up to the second.
- A retraction needs a reason, which everyone sees. The reply stays readable.
- The list of questions counts each step that's retracted, struck or edited out as one warning.
- Changes to an answer stay in the draft until they're published. Withdrawing an answer takes away its credit, and keeps the draft.
- While a step's open editor differs from the saved step, or a missing step is typed but not added, Publish publishes nothing, says which, and keeps the text. Mere spaces aren't a missing step.
- A step that has the words of a sentence that's struck in the same reply isn't struck itself. If it's published it may stay, with its credit, and if it's only in the draft it has to be removed before publishing.
- A published step that's later retracted or struck stays, marked, until the asker removes it. After that it can't come back while it's retracted or struck.
- An added step is refused if it's just a helper's sentence typed out, or several in a row, whatever its capitals, spacing, full stops and exclamation marks, and whichever of their list's numbers or bullets it leaves out. Quotation marks at its ends make no difference, English or German, even if one has no partner. The same goes for a reworded step, and for a sentence from the asker's own reply that a helper had posted first. One that the asker wrote first stays theirs, even if a helper then posts the same words. But an added one then can't be typed in again, or edited only in its capitals. Every version of a helper's reply counts, and words date from the first version of their reply that had them.
- A share is measured in steps, and not in words. Each percentage is rounded by itself, so three equal helpers show 33% each.
- A struck step earns no credit, but one that only has a moderator's note still counts.
- Any member may complain but the asker, who can simply fix the answer. The moderator is told if it's the sentence's author who complains.
- A complaint has to be about a published step that isn't struck. A member can have one waiting for each sentence, and can complain again once it's decided.
- A case can have any number of complaints.
- One decision answers all the waiting complaints about a sentence. The moderator leaves the step, adds a note or strikes it, and always gives a reason. Only those who complained read the reason for leaving it.
- A ruling stays with its sentence through any revision, until another replaces it or a moderator lifts it.
- Merely replying in a thread, or being in its draft, gives a moderator no part. A ruling stands even if its moderator has a part later.
- A moderator is told if they have a part in a waiting case, so that they can find someone else to decide it, but not which or how many.
- A thread shows up to 200 replies or 5,000 sentences at a time. The question and its answer are on every page.
- The moderators' screen shows ten cases at a time, with those that have waited longest first.
- The search finds questions that have all the words, in the car, the question or the published answer. It ignores capitals and accents.
- An answer has up to 60 steps, and can be published whatever characters they have. A question's text or a reply has up to 6,000 characters, and an added step, a reason or a note has up to 600.
- Two members may have the same name. Credit goes by account, and a name in a thread links to its member's page.
- Whoever has asked or replied follows that thread, unless they've unfollowed it. Following brings no news of the past, and unfollowing keeps what's unread.
- Publishing the same steps again is no news, but putting them in another order is a revision.
- An entry keeps only the answer's latest change and, for each sentence, its latest coming or going, ruling and verdict. A retraction is always kept, and so is each edit's alert. Only news replaces news, so an unread ruling stays, with its time, if its member isn't told of the next one.
- News shows 25 entries at a time. Those with alerts come first, and otherwise the latest. The top bar counts the entries. A deleted question takes its news with it.
- An entry puts the sentences that came in under one line, with the latest one's time, and then those that left under another. After a flood, each line counts just the quotations below it.
- Mark read clears all that an entry shows, wherever the window is scrolled to.
- An open thread has its entry at the top for the whole visit, and clears each part of it once that part's head and foot have both been in the window, with the tab in view. What's behind the top bar or a phone's bottom bar doesn't count. What arrives during the visit stays unread.
- A link on News also clears the parts of its entry that had been in the window there, unless it's opened in another tab.
- After a flood, an entry shows about 500 KB of quotations at a time, with alerts first, and says how much more there is. The rest stays unread, and shows next.
- A member gets a mail when an entry appears, and one more when an entry that has no alert gains one. It has the question's title, a link, whether there's an alert as it's sent, and how to stop these mails.
- A member can turn those mails off in their account, and a disabled account gets none. Turning them on again brings none for the past.
- A mail that can't be sent is tried again until it goes, or its entry is cleared.
