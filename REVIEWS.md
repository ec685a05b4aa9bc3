# Reviews

## January 8, 2027, at aba73d1
Two bugs, both in inviting people. I found none in cover, decisions, absences or "Back on". The cases use the workplace in src/depot.tests, on Monday, March 1, 2027.

### Bugs
**1. Inviting someone at an address that's already invited replaces the first person, with no warning.** The newcomer gets their ticks, their absences and their private reasons.
- **Input.** Invite "Di" at desk@example.com. Before she joins, tick her for Dispatch, and record her absence for March 1 to 2 with the reason "Surgery". Then press "Invite someone", and give "Ed" and the same address, as a manager might by a slip or for a mailbox that goes with the job. Ed joins by his link.
- **Right answer.** A refusal, as for the address of someone who has joined, or at least a warning that it's Di's. An absence's person never changes (rule 14), only they and the managers can open it (rule 15), and nobody ticked Ed for a post (rule 1).
- **What it did.** It said "The invitation is on its way.", and Di was gone from the People screen. Ed opened her absence as "Your absence", and read "Surgery". Bo's and Cy's leave for March 8 were both accepted, with Ed on Dispatch.

**2. Two people can be given what reads as one name.** This is a small one.
- **Input.** Invite "Ann Lee". Then, at another address, invite "Ann Lee" with two spaces between the words, or with a no-break space. Or invite "IŞIK" and then "Işık".
- **Right answer.** "Someone in the book already has that name" (rule 11). The page draws the first pair alike, and NOTES.md says that names are the same if they differ only in case, as the Turkish pair does.
- **What it did.** It invited them all. With the two spaces, the Posts screen has two rows that both read "Ann Lee". In "Record an absence", typing "Ann L" offers just one of them, with no address beside it, so a manager could record an illness for the wrong person.

### For the owner to decide
README.md or NOTES.md names each of these, or follows a rule that leads to it. I tried each, and it could hurt someone.
1. **Cover can give an absence away.** If only one person can do Stores and they report an absence, a colleague sees "Nobody at work can do Stores" beside their name. The Posts screen says that they can't be spared, so it can hardly be leave. "Back on" then says how long they expect to be ill. Is that acceptable under rule 15?
2. **Changing someone's working days rewrites their past.** Ann takes March 1 to 5, and the next week stops working Thursdays and Fridays. The book now counts 3 working days for that leave, not 5, and the calendar for March 4 no longer lists her. Should past days keep the working week that they had?
3. **Someone who never joins still gives cover.** Two weeks after Di was invited, when her link had expired, Bo's and Cy's leave were both accepted because she could do Dispatch. The day says "Covered", and nothing there says that she hasn't joined.
4. **The 30-day limit on recording an absence can be passed by moving an old one.** Ann is absent on March 1. In July she moves its last day to July 2, and has 90 working days of past absence, which only a manager can take away.
5. **Nobody but the requester can end leave after its first day.** On March 2 a manager has no action on Ann's leave for March 1 to 31, even if she has come back, so she gives no cover until she ends it herself.
6. **Leave can be accepted unchecked on a day that's closed by mistake.** Ann and Bo ask for March 8, which is then closed. The queue says "Every day is covered" of both, and both are accepted. Reopening it leaves the day short, and the managers are warned only then.
7. **A manager can keep a way in.** Mo invites a second address of his own as a manager, and joins by it. After he's marked as left, that account still reads every reason.

### What I tried
- **Against a separate brute-force model,** through the built server: 40 random workplaces of 150 steps each, with part-timers, part-week posts, closed days, leavers, absences and kills. Each decision agreed, and so did the calendar's cover, names and days back, "Needs you", the queue's clashes and the warning of short days. No reason was in a mail, the log or a colleague's calendar.
- **Callers:** a visitor and a colleague on other people's requests and absences, three clashing acceptances at once, two managers demoting each other at once, and a restart with ADMIN_EMAIL set to a leaver's or an invitee's address.
- **Odd input:** control characters and other scripts in names, unusual addresses, the years 0 and 9999, and a mail relay that refuses one reader.
- **Size:** 150 people with up to 149 posts or 1,800 waiting requests, and 30 people who each ask for every Friday for two years. The slowest reply was the queue's, at 0.6 seconds.
- **The page:** screens left open overnight or through a demotion, stale dialogs, a double press, Back and reload in a form, six languages in another time zone, sorting and searching the book, random presses, and a 320 px phone.

## January 8, 2027, at 632a5e9
A second look at the same code, so the findings above still stand. Two more bugs, one in mail and a small one in searching. Neither changes what's saved in the book. The cases use the same workplace and date.

### Bugs
**1. After the mail relay has been down, a manager's last mail can be the out-of-date one,** and say that no day is short when some are.
- **Input.** Cy has March 2 to 5 accepted. While the relay is down, Ann reports an absence for March 1. The relay comes back, and she at once moves its last day to March 3. An outage of 20 seconds is enough.
- **Right answer.** The manager's last word on it is that it runs to March 3, and that March 2 and 3 are short. So the older mail comes first, or is dropped, or says that it's out of date. src/delivery.stet means that a mail "isn't overtaken by later news", and 4e38cf0 mended the same fault for decisions.
- **What it did.** First came "Ann's absence has a new last day", with the two short days. Then came "An absence has been recorded for Ann: Monday, March 1, 2027", with "From today on, none of those days is short." Each is dated when it's sent, so the stale one is the newest in the inbox, and reads as a second absence or a correction. The app's own warning stayed right.
- **Also.** The managers' mail about requests does the same: "Bo has withdrawn a request" came before "Bo has asked for leave", for the same days. I saw both on the built server with a real SMTP connection, where the stale mail was 11 seconds behind. When the relay deferred an absence's mail with a 451, it was nearly five minutes behind.

**2. Searching the absences for a status finds nothing.** This is a small one.
- **Input.** Cy reports an absence and cancels it, and Bo reports one. On the Requests screen, under "Absences", search for "Cancelled", and then for "Recorded".
- **Right answer.** Cy's row, and then Bo's, since those are the words in their Status column. Under "All requests", searching for "Withdrawn" or "Waiting" does find the rows.
- **What it did.** It said "No results" both times. That table has no Status filter either.

### For the owner to decide
I tried each of these. None breaks a rule in NOTES.md, but each could hurt someone.
1. **A reason that's recorded for the wrong person can never be taken back.** A manager picks Ann by a slip, and types "Bo's biopsy". Once it's cancelled, Ann still reads that under "My leave", for good (rule 14). Should a manager be able to blank a reason?
2. **A mail that can't go for three days is given up, and the app tells nobody.** Ann's accepted leave for March 15 to 19 was returned at the start of an 80-hour outage. She never got that mail, so her last one says that it's accepted, and the manager's screen gives no sign. NOTES.md doesn't list this among the ways that a mail is dropped.
3. **A shared computer gives things away.** After a manager signs out, the browser's history still lists "Absence for Bo", so the next person can tell it from leave. And closing the browser doesn't sign anyone out: it reopened on Ann's own leave, and a session lasts 30 days.
4. **Someone who gets well over a weekend can't undo their absence.** On Saturday, March 6, Ann reports March 6 to 10. On Sunday she can't cancel it, since a day has passed, or end it that day, since it would have no working day. So she gives no cover on Monday, which stayed short, until a manager cancels it.

### What I tried
- **Mail,** through a small SMTP server: outages, deferrals, long and accented names in a subject, a name that looks like a header, and missing or odd mail settings.
- **Upgrades:** books that were written by the builds at 77c6346 and 0b1398d, with namesakes, a returned request, an unused invitation and held-up mail. Their requests and histories came through unchanged. Going back to those builds was refused, with the reason.
- **The saved files:** cut short, with a bit flipped, missing, and opened by a second server. Each time it refused to start, and said why.
- **Real Chromium, by mouse and keyboard:** typing dates, Back and Forward after signing out, changing user in another tab, and odd addresses. No reason was left on a screen or in the browser's files. I also tried choosing among names that contain each other, fast ticks on a slow line, two people editing one form, and a request that changes under Accept, Return or Withdraw.
- **Size, in that browser:** 150 people, 75 posts and 751 waiting requests. Each screen and press that I timed took under a second.
- **Dates:** the workplace's midnight on each side of a change of clocks.
