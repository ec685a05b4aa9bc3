# Notes

There are no open questions. README.md gives the program's limits, which aren't repeated here.

## Rules that always hold
### Cover
1. A day is covered only if each post that's needed that day can have a different person, who is ticked for it and is at work. No arrangement or decision counts on a colleague who is on accepted leave or absent that day.
2. A day is called short only if no arrangement exists. The posts that are named then have too few people between them, and the arrangement that's shown fills as many posts as can be filled.
3. Leave can be accepted just when, on each working day that it books, as many posts can be filled without the requester as with them. Other people's accepted leave and absences count, but the requester is judged as if they had no absence. So accepting never leaves more posts unfilled, and never makes a covered day short, even once absences are shortened or cancelled. There's no override.

### Requests and absences
4. Only a manager accepts or returns a request, and only as they saw it. Accepting books just the days that were asked for from today on, and is never refused over a past day's cover. A decision changes the days in no other way.
5. Nobody asks for, changes or withdraws leave in someone else's name. A withdrawn request stays withdrawn, and days of leave that have passed stay in the book.
6. Only the person or a manager records, moves or cancels an absence, and a move or a cancellation only as they saw it. Only a manager takes away a day that has passed, even one that wasn't a working day.
7. An absence is saved even if it breaks cover, and changes nobody's requests. Its person and first day never change, and nor do its days or status once it's cancelled.
8. Nobody has two requests, waiting or accepted, for the same day, or two absences.
9. No request or absence is erased, and no history is rewritten. Each edit of either, or of its reason, adds a line to its history.

### Reasons and privacy
10. Only the person and the current managers, all of them, can open a request or an absence, and see its reason or a note that it was returned with. That goes even for the manager who wrote those. No reason or note is ever mailed.
11. Nothing sent to a colleague gives a reason, or marks a day away as absence rather than leave.
12. An absence's reason is given only when it's recorded, and changes only by being removed. Only a manager removes it, and only from the absence as they saw it. Nobody is ever sent it again, and the absence's days and status stay.

### The day that someone is back
13. It's later than the day that's shown, is one of that person's working days, and isn't in their accepted leave or an absence of theirs. A request that isn't accepted never changes it.

### People
14. Only a manager changes the posts, the ticks, the people, the closed days or the time zone.
15. Nobody joins by a link that was sent by a manager who has since left or been demoted. Neither "Forgot your password?" nor restoring that manager revives the invitation.
16. An invitation never gives a newcomer someone else's ticks, absences or reasons.
17. No invitation or renaming makes two people share a name, counting those who are invited or have left.
18. Changing someone's working days never changes a day that has passed.

### Mail
19. For each reader, an older mail about a request or an absence is sent before a newer one, or is dropped.

### Who sees and does what
| | Sees | Does |
|-|-|-|
| A visitor, or someone who has left | The sign-in form | Nothing |
| An employee | The posts and ticks, each day's cover, who is away and when they're back, and their own requests and absences | Asks for leave, and changes, withdraws or ends their own. Reports, moves and cancels their own absences |
| A manager | That, every request and absence, and people's email addresses | That, and everything in rules 4, 6, 12 and 14 |

## Other rules that a user would notice
### Invitations and leaving
- People join only by a manager's invitation, and count toward cover from when they're invited.
- Someone whose invitation has ended keeps their ticks and working days. The People screen says who sent it, and any manager can invite them again or withdraw it. Someone who has only been invited as a manager ends no invitations by going.
- An address that has been invited is refused for a different name, even if that invitation has expired or ended, until it's withdrawn. That refusal comes before the one for a name that's taken.
- If an invitation is withdrawn, that person's absences stay under their name, with no working days, and the name is free again.
- Someone who has left is off the calendar. A manager can still move or cancel their absences.

### Names
- Two people's names, or two posts', are the same if they differ only in case, in the spaces around them, in the number or kind of spaces between words, in characters that don't show, or in how an accent was typed. A space that's missing, or has no width, doesn't part two words.
- People and posts that already share a name can be edited under it, and people invited again. "Record an absence" gives their addresses. A manager who is added from the server's settings is always called "Manager", even if someone else is.

### Posts and cover
- A post takes one person for a whole day. For two people on reception, list two posts.
- A post may be needed on just some weekdays, and a person may work just some. Weekends and closed days need no cover.
- A change to the people, the posts or the closed days is saved even if it breaks cover during accepted leave, and that includes reopening a day. The leave stands.
- Managers are warned of each short day, from today on, on which someone who would be working is on leave or absent.
- "Can't be spared", on the Posts screen, lists each weekday on which, with nobody away, fewer posts could be filled without that person, even if that weekday is always short.

### Dates and working days
- "Today" is the date in the workplace's time zone, which is UTC until a manager sets it.
- Each day that has passed keeps the working week that the person had when it ended. That goes for each count of working days, for who the calendar lists, and for an absence that's recorded or moved later. Days before the upgrade that began keeping past weeks have the week that was there then.
- If a new time zone puts today back, a day that comes round again keeps the week that it ended with, for cover too, unless the working days are changed again that day. The Posts and People screens show the latest week.
- Mails about leave and absences always give the year. Refusals, a request's days of cover, the day that someone is back, and warnings of short days, clashes and broken cover give it for a date outside the workplace's current year.

### Asking for leave
- Leave is a run of whole days, at most 366, with at least one of the person's working days in it when it's asked for. It starts between today and two years from now. A reason is optional.
- A waiting request holds no place, and colleagues can't see it.
- A waiting request lapses when its first day has passed and it has none of the person's working days left, or when its requester has left. It still counts for rule 8 until it's changed or withdrawn, since reopening a day can put it back in the queue.
- Accepted leave can be withdrawn or returned until its first day is over, even if that's a Saturday. After that the requester can end it early.

### Deciding
- Any manager can decide any request, including their own.
- Returning a request takes a note. The requester can change it and send it again.
- A short day that doesn't block a request is "short anyway". A refusal names the first day that does block it, which "would have another post unfilled" if it's short even with the requester, and otherwise "wouldn't be covered".
- Two waiting requests clash on a day if either could be accepted for it, but not both. So a request clashes with none on a day when its requester is absent.
- A waiting request's cover and clashes are for its days from today on. Once its first day has passed, the queue and its own screen say which days accepting would book. If those have changed since the manager looked, they have to press Accept again. The history has the days asked for and the days accepted, and the mail has those accepted.

### Absences
- An absence starts from 30 days ago to tomorrow, runs for at most 366 days, and has one of the person's working days in it. A reason is optional. It may overlap their own requests. A manager can record one for anyone who hasn't left, even if they've only been invited.
- Moving its last day keeps to those limits, except that its first day may be over 30 days ago by then. A move to the day that it already ends on is refused.
- Rule 12 lets a manager remove any reason that isn't blank, even their own, or if the absence is cancelled or its person has gone. They confirm it first. The absence then shows as having no reason, and its history says who removed it and when.

### The daily limit
- Each person can send 150 requests a day. That goes by the date in UTC, and counts those that are sent again, and each absence that they record or move, whoever it's for. Withdrawing, ending early, deciding, cancelling and removing a reason aren't limited.

### The calendar
- It lists a person once a day as "Away", for leave, absence or both.
- Beside each person who is away, a day's panel says "Back on Monday, March 8". That's the first day that rule 13 allows, in any month or year, going by the book as it is now, and it's the same whoever is looking. A day that has passed shows none, and nor does a name that's listed as having asked.
- It says "Needs you" on a day, even a short one, for which your leave would be refused. It never does during your accepted leave or your own absence.
- Cover comes from the posts and ticks as they are now. So it shows who was away on a past day, but not that day's cover.

### Mail
- The requester is mailed each decision on a request, and the managers its other steps. Recording, moving or cancelling an absence is mailed to the person and the managers, and removing its reason isn't mailed. Nobody is mailed a step of their own, or before they've joined.
- A mail about an absence gives its dates, and those of them from today on that were short once the step was taken, whether or not the person works on them.
- A mail that's held up is dropped in three cases:
  - Its reader can no longer open the request or the absence.
  - A newer mail about it to the same reader has been tried, even if that try failed. A step that isn't mailed to them doesn't count.
  - It's a decision, and the request has taken any step since.
