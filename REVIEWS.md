# Reviews

## January 8, 2027, at aba73d1
Two bugs, both in inviting people. I found none in cover, decisions, absences or "Back on". The cases use the workplace in src/depot.tests, on Monday, March 1, 2027.

### Bugs
**1. Inviting someone at an address that's already invited replaces the first person, with no warning.** The newcomer gets their ticks, their absences and their private reasons.
- **Input.** Invite "Di" at desk@example.com. Before she joins, tick her for Dispatch, and record her absence for March 1 to 2 with the reason "Surgery". Then press "Invite someone", and give "Ed" and the same address, as a manager might by a slip or for a mailbox that goes with the job. Ed joins by his link.
- **Right answer.** A refusal, as for the address of someone who has joined, or at least a warning that it's Di's. An absence's person never changes (rule 14), only they and the managers can open it (rule 15), and nobody ticked Ed for a post (rule 1).
- **What it did.** It said "The invitation is on its way.", and Di was gone from the People screen. Ed opened her absence as "Your absence", and read "Surgery". Bo's and Cy's leave for March 8 were both accepted, with Ed on Dispatch.

**2. Two people can be given what reads as one name.** This is a small one.
- **Input.** Invite "Ann Lee". Then, at another address, invite "Ann Lee" with two spaces between the words, or with a no-break space. Or invite "IŞIK" and then "Işık".
- **Right answer.** "Someone in the book already has that name" (rule 11). The page draws the first pair alike, and NOTES.md says that names are the same if they differ only in case, as the Turkish pair does.
- **What it did.** It invited them all. With the two spaces, the Posts screen has two rows that both read "Ann Lee". In "Record an absence", typing "Ann L" offers just one of them, with no address beside it, so a manager could record an illness for the wrong person.

### For the owner to decide
README.md or NOTES.md names each of these, or follows a rule that leads to it. I tried each, and it could hurt someone.
1. **Cover can give an absence away.** If only one person can do Stores and they report an absence, a colleague sees "Nobody at work can do Stores" beside their name. The Posts screen says that they can't be spared, so it can hardly be leave. "Back on" then says how long they expect to be ill. Is that acceptable under rule 15?
2. **Changing someone's working days rewrites their past.** Ann takes March 1 to 5, and the next week stops working Thursdays and Fridays. The book now counts 3 working days for that leave, not 5, and the calendar for March 4 no longer lists her. Should past days keep the working week that they had?
3. **Someone who never joins still gives cover.** Two weeks after Di was invited, when her link had expired, Bo's and Cy's leave were both accepted because she could do Dispatch. The day says "Covered", and nothing there says that she hasn't joined.
4. **The 30-day limit on recording an absence can be passed by moving an old one.** Ann is absent on March 1. In July she moves its last day to July 2, and has 90 working days of past absence, which only a manager can take away.
5. **Nobody but the requester can end leave after its first day.** On March 2 a manager has no action on Ann's leave for March 1 to 31, even if she has come back, so she gives no cover until she ends it herself.
6. **Leave can be accepted unchecked on a day that's closed by mistake.** Ann and Bo ask for March 8, which is then closed. The queue says "Every day is covered" of both, and both are accepted. Reopening it leaves the day short, and the managers are warned only then.
7. **A manager can keep a way in.** Mo invites a second address of his own as a manager, and joins by it. After he's marked as left, that account still reads every reason.

### What I tried
- **Against a separate brute-force model,** through the built server: 40 random workplaces of 150 steps each, with part-timers, part-week posts, closed days, leavers, absences and kills. Each decision agreed, and so did the calendar's cover, names and days back, "Needs you", the queue's clashes and the warning of short days. No reason was in a mail, the log or a colleague's calendar.
- **Callers:** a visitor and a colleague on other people's requests and absences, three clashing acceptances at once, two managers demoting each other at once, and a restart with ADMIN_EMAIL set to a leaver's or an invitee's address.
- **Odd input:** control characters and other scripts in names, unusual addresses, the years 0 and 9999, and a mail relay that refuses one reader.
- **Size:** 150 people with up to 149 posts or 1,800 waiting requests, and 30 people who each ask for every Friday for two years. The slowest reply was the queue's, at 0.6 seconds.
- **The page:** screens left open overnight or through a demotion, stale dialogs, a double press, Back and reload in a form, six languages in another time zone, sorting and searching the book, random presses, and a 320 px phone.
