# Notes

## Open questions
- **Should a new person's first working week reach back before their invitation?** Everyone is invited as Monday to Friday, and a change starts today. So an absence that's recorded for an earlier day counts every weekday, even for a part-timer whose days were set at once.

## Rules that always hold
### Cover
1. A day is covered only if each post that's needed that day can have a different person, who is ticked for it and is at work. No arrangement or decision counts on a colleague who is on accepted leave or absent that day.
2. A day is called short only if no arrangement exists. The posts that are named then have too few people between them, and the arrangement that's shown fills as many posts as can be filled.
3. Leave can be accepted just when, on each working day that it books, as many posts can be filled without the requester as with them. Other people's accepted leave and absences count, but the requester is judged as if they had no absence. So accepting never leaves more posts unfilled, and never makes a covered day short, even once absences are shortened or cancelled. There's no override.

### Requests
4. Only a manager accepts or returns a request, and only as they saw it. Accepting books just the days that were asked for from today on, and is never refused over a past day's cover. A decision changes the days in no other way.
5. Nobody asks for, changes or withdraws leave in someone else's name.
6. Nobody has two requests, waiting or accepted, for the same day.
7. A request is never erased, and its history is never rewritten. Each edit of it, or of its reason, adds a line there. A withdrawn request stays withdrawn, and days of leave that have passed stay in the book.

### Who sees and does what
8. Only the requester and the managers, all of them, see a request's reason, or a note that it was returned with. Neither is ever mailed.
9. Only a manager changes the posts, the ticks, the people, the closed days or the time zone.
10. Nobody joins by a link that was sent by a manager who has since left or been demoted. Neither "Forgot your password?" nor restoring that manager revives the invitation.
11. No invitation or renaming makes two people share a name, counting those who are invited or have left.

### Absences
12. Only the person or a manager records, moves or cancels an absence, and a move or a cancellation only as they saw it. Only a manager takes away a day that has passed.
13. Nobody has two absences for one day. An absence is saved even if it breaks cover, and changes nobody's requests.
14. An absence is never erased, and its history is never rewritten. Each step adds a line there. Its person and first day never change. Its reason, or a cancelled absence, changes only by rule 21.
15. Only the person and the current managers can open an absence. Its reason is never mailed. Nothing sent to a colleague gives that reason, or marks a day away as absence rather than leave.

### The day that someone is back
16. It's later than the day that's shown, is one of that person's working days, and isn't in their accepted leave or an absence of theirs.
17. A request that isn't accepted never changes it.

### People
18. An invitation never gives a newcomer someone else's ticks, absences or reasons.
19. Changing someone's working days never changes a day that has passed.

### Mail
20. For each reader, an older mail about a request or an absence is sent before a newer one, or is dropped.

### Removing a reason
21. Only a manager removes an absence's reason, and nobody is ever sent it again. The absence is never given another, and its person, days and status stay.

| | Sees | Does |
|-|-|-|
| A visitor, or someone who has left | The sign-in form | Nothing |
| An employee | The posts and ticks, each day's cover, who is away and when they're back, and their own requests and absences | Asks for leave, and changes, withdraws or ends their own. Reports, moves and cancels their own absences |
| A manager | That, every request and absence, and people's email addresses | That, and everything in rules 4, 9, 12 and 21 |

## Other rules that a user would notice
- People join only by a manager's invitation, and count toward cover from when they're invited.
- Someone whose invitation has ended keeps their ticks and working days, and still gives cover. The People screen says who sent it, and any manager can invite them again or withdraw it.
- An address that has been invited is refused for a different name, even if that invitation has expired or ended, until it's withdrawn. That refusal comes before the one for a name that's taken.
- An upgrade ends no invitations. One with no known sender, saved by an earlier release, ends when any manager is next marked as left or made an employee. Someone who has only been invited as a manager doesn't count as one.
- Two people's names, or two posts', are the same if they differ only in case, in the spaces around them, in the number or kind of spaces between words, in characters that don't show, or in how an accent was typed. A space that's missing, or has no width, doesn't part two words.
- People and posts that already share a name can be edited under it, and people invited again. "Record an absence" gives their addresses. A manager who is added from the server's settings is always called "Manager", even if someone else is.
- A post takes one person for a whole day. For two people on reception, list two posts.
- A post may be needed on just some weekdays, and a person may work just some. Weekends and closed days need no cover.
- Leave is a run of whole days, at most 366, with at least one of the person's working days in it when it's asked for. It starts between today and two years from now. A reason is optional.
- Each person can send 150 requests a day. That goes by the date in UTC, and counts those that are sent again, and each absence that they record or move, whoever it's for. Withdrawing, ending early, deciding, cancelling and removing a reason aren't limited.
- "Today" is the date in the workplace's time zone, which is UTC until a manager sets it.
- A waiting request holds no place, and colleagues can't see it.
- A short day that doesn't block a request is "short anyway". A refusal names the first day that does block it, which "would have another post unfilled" if it's short even with the requester, and otherwise "wouldn't be covered".
- Two waiting requests clash on a day if either could be accepted for it, but not both. So a request clashes with none on a day when its requester is absent.
- The calendar says "Needs you" on a day, even a short one, for which your leave would be refused. It never does during your accepted leave or your own absence.
- "Can't be spared", on the Posts screen, lists each weekday on which, with nobody away, fewer posts could be filled without that person, even if that weekday is always short.
- Any manager can decide any request, including their own.
- Returning a request takes a note. The requester can change it and send it again.
- Accepted leave can be withdrawn or returned until its first day is over, even if that's a Saturday. After that the requester can end it early, which keeps the days that have passed.
- A change to the people, the posts or the closed days is saved even if it breaks cover during accepted leave, and that includes reopening a day. The leave stands.
- Managers are warned of each short day, from today on, on which someone who would be working is on leave or absent.
- A manager who is demoted can no longer open other people's requests, even to read a note that they wrote.
- Someone who has left is off the calendar, but their requests and absences stay in the book.
- A waiting request's cover and clashes are for its days from today on. Once its first day has passed, the queue and its own screen say which days accepting would book. If those have changed since the manager looked, they have to press Accept again. The history has the days asked for and the days accepted, and the mail has those accepted.
- A waiting request lapses when its first day has passed and it has none of the person's working days left, or when its requester has left. It still counts for rule 6 until it's changed or withdrawn, since reopening a day can put it back in the queue.
- Cover comes from the posts and ticks as they are now. So the calendar shows who was away on a past day, but not its cover.
- A change of working days applies from today on, and each day that has passed keeps the week that the person had when it ended. That goes for each count of working days, for who the calendar lists, and for an absence that's recorded or moved later.
- Days before someone was invited count as Monday to Friday. Days before the upgrade that began keeping past weeks have the week that was there then.
- If a new time zone puts today back, a day that comes round again keeps the week that it ended with, for cover too, unless the working days are changed again that day. The Posts and People screens show the latest week.
- The requester is mailed each decision, and the managers every other step. Nobody is mailed their own.
- Mails about leave and absences always give the year. Refusals, a request's days of cover, the day that someone is back, and warnings of short days, clashes and broken cover give it for a date outside the workplace's current year.
- A mail that's held up is dropped if its reader can no longer open the request, or if it's a decision and the request has taken another step since.
- A mail that can't be sent for three days is given up.
- For rule 20, a mail is dropped once a newer one to the same reader has been tried, even if that try failed. A step that isn't mailed to them, such as their own, doesn't count.
- An absence starts from 30 days ago to tomorrow, runs for at most 366 days, and has one of the person's working days in it. A reason is optional. It may overlap their own requests. A manager can record one for anyone who hasn't left, even if they've only been invited.
- Moving an absence's last day keeps to those limits, except that its first day may be over 30 days ago by then. A move to the day that it already ends on is refused. A day that has passed counts for rule 12 even if it wasn't a working day.
- A manager can still move or cancel the absence of someone who has left. If an invitation is withdrawn, that person's absences stay under their name, with no working days, and the name is free again.
- A manager can remove any absence's reason that isn't blank, even their own, or if it's cancelled or its person has gone. They confirm it, and have to press again if the absence has changed since they looked. It then shows as having no reason, its history says who removed it and when, and nobody is mailed.
- The calendar lists a person once a day as "Away", for leave, absence or both.
- Beside each person who is away, for leave or absence alike, a day's panel says "Back on Monday, March 8". That's the first day that rule 16 allows, in any month or year, going by the book as it is now, and it's the same whoever is looking. A day that has passed shows none, and nor does a name that's listed as having asked.
- Recording, moving or cancelling an absence is mailed to the person and the managers, apart from whoever took it and anyone who hasn't joined yet. It gives the dates, and those of them from today on that were short once the step was taken, whether or not the person works on them. If it's held up, it's dropped once its reader can no longer open the absence.
