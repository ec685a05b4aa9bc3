# Notes

## Open questions
- **Should an upgrade end the invitations that have no known sender?** It doesn't, since they end when any manager next goes. So one from a manager who went before the upgrade escapes rule 10 for the rest of its week, unless it's withdrawn. Ending them at the start would also cancel real newcomers'.

## Rules that always hold
### Cover
1. A day is covered only if each post that's needed that day can have a different person, who is ticked for it and is at work.
2. A day is called short only if no arrangement exists. The posts that are named then have too few people between them.
3. Leave is accepted only if every working day that it books is still covered, counting all the leave that's been accepted. So of two requests that would break cover together at that moment, the second is refused. There's no override, even on a day that's short anyway.

### Requests
4. Only a manager accepts or returns a request, and only as they saw it. Accepting books just the days that were asked for from today on, and is never refused over a past day's cover. A decision changes the days in no other way.
5. Nobody asks for, changes or withdraws leave in someone else's name.
6. Nobody has two requests, waiting or accepted, for the same day.
7. A request is never erased, and its history is never rewritten. Each edit of it, or of its reason, adds a line there. A withdrawn request stays withdrawn, and days of leave that have passed stay in the book.

### Who sees and does what
8. Only the requester and the managers, all of them, see a request's reason, or a note that it was returned with. Neither is ever mailed.
9. Only a manager changes the posts, the ticks, the people, the closed days or the time zone.
10. Nobody joins by a link that was sent by a manager who has since left or been demoted. Neither "Forgot your password?" nor restoring that manager revives the invitation.
11. No invitation or renaming makes two people share a name, counting those who are invited or have left.

| | Sees | Does |
|-|-|-|
| A visitor, or someone who has left | The sign-in form | Nothing |
| An employee | The posts and ticks, each day's cover, who is on accepted leave, and their own requests | Asks for leave, and changes, withdraws or ends their own |
| A manager | That, every request, and people's email addresses | That, and everything in rules 4 and 9 |

## Other rules that a user would notice
- People join only by a manager's invitation, and count toward cover from when they're invited.
- Someone whose invitation has ended keeps their ticks and working days, and still gives cover. The People screen says who sent it, and any manager can invite them again or withdraw it.
- An invitation with no known sender, saved by an earlier release, ends when any manager is next marked as left or made an employee. Someone who has only been invited as a manager doesn't count as one.
- Two people's names, or two posts', are the same if they differ only in case, in the spaces around them, or in how an accent was typed.
- People who already share a name can be edited or invited again under it. A manager who is added from the server's settings is always called "Manager", even if someone else is.
- A post takes one person for a whole day. For two people on reception, list two posts.
- A post may be needed on just some weekdays, and a person may work just some. Weekends and closed days need no cover.
- Leave is a run of whole days, at most 366, with at least one of the person's working days in it when it's asked for. It starts between today and two years from now. A reason is optional.
- Each person can send 150 requests a day. That goes by the date in UTC, and counts those that are sent again. Withdrawing, ending early and deciding aren't limited.
- "Today" is the date in the workplace's time zone, which is UTC until a manager sets it.
- A waiting request holds no place, and colleagues can't see it.
- Any manager can decide any request, including their own.
- Returning a request takes a note. The requester can change it and send it again.
- Accepted leave can be withdrawn or returned until its first day is over, even if that's a Saturday. After that the requester can end it early, which keeps the days that have passed.
- A change to the people, the posts or the closed days is saved even if it breaks cover during accepted leave, and that includes reopening a day. The leave stands, and managers are shown each day that's now short.
- A manager who is demoted can no longer open other people's requests, even to read a note that they wrote.
- Someone who has left is off the calendar, but their requests stay in the book.
- A waiting request's cover and clashes are for its days from today on. Once its first day has passed, the queue and its own screen say which days accepting would book. If those have changed since the manager looked, they have to press Accept again. The history has the days asked for and the days accepted, and the mail has those accepted.
- A waiting request lapses when its first day has passed and it has none of the person's working days left, or when its requester has left. It still counts for rule 6 until it's changed or withdrawn, since reopening a day can put it back in the queue.
- Cover and counts of working days come from the posts, ticks and working days as they are now. So the calendar shows who was away on a past day, but not its cover.
- The requester is mailed each decision, and the managers every other step. Nobody is mailed their own.
- Mails about leave always give the year. Refusals, a request's days of cover, and warnings of short days, clashes and broken cover give it for a date outside the workplace's current year.
- A mail that's held up is dropped if its reader can no longer open the request, or if it's a decision and the request has taken another step since.
