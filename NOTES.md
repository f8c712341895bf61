# Notes

## Rules that must always hold
A week is *held* if it's booked, or if it's published and the plan keeps it. Makeup that the plan adds isn't held. *The plan* is the one for the places that exist, and *the request's plan* is the one for the places that are asked for.

**Both plans**
1. No site has more students in any week than its supervisors can take.
2. A prerequisite is finished before the placement that needs it starts, which means that its hours are met and all its coming blocks are over. Its own prerequisites count too, even if its hours are already earned. A lab session counts toward this only from the Monday after it, and holds nothing back if the hours are met without it.
3. A student is shown as ready only when earned and planned hours reach the requirement in every specialty separately.
4. Nobody is sent to two places in one week, beyond their travel limit, or anywhere during a break, an absence or after the exam.
5. Every held week stays where it is.
6. Weeks are planned only for hours that are missing with every coming lab session counted. No ward week stands in for a late session, even if waiting costs published weeks or leaves the student not ready. No week that isn't held stays if it could go without costing hours or breaking a rule, even if that leaves a shorter block. Rule 2 comes first: if a later block needs the prerequisite before a session takes place, a week stays though that session would cover it.
7. Files that are accepted always get a plan and a request, however many students can't finish.

**The plan**

8. Where nothing is booked or published, if filling the places by hand makes everyone ready, so does the plan. By hand, the weeks are taken in order, and in each the students in order. Each gets an empty place within their limit, in the first listed specialty that they lack, may start and can get one in. It's at the site with the longest hours, and the first listed on a tie.
9. In a specialty that's nobody's prerequisite, nobody is two blocks or more behind a classmate who has a week that they could take, unless that week is held. Behind is the difference in their hours short, and a block is `block_weeks` times the weekly hours of that week's site. A student could take a week if that keeps rules 2 and 4.
10. No trade or move is left that would improve the long commutes, unless it would break another rule, leave someone shorter of hours or give them more makeup blocks.
    - In a trade, two students swap sites of one specialty for the same `block_weeks` weeks in a row, which lowers the larger of their totals of long-commute weeks.
    - In a move, a long-commute block goes, for the same weeks, to empty places at a site that's no long commute.

**The request**

11. The college asks for just the extra places that it would fill, and they count for nothing until they're granted.
12. A request leaves a ready student's calendar alone, takes no finished specialty from anyone, and leaves nobody more hours short over all specialties together.

**Mid-course**

13. Nobody loses a published week, except for a reason that README.md lists and that's true of the new plan. If what `blocks` prints is published and nothing else changes, `changes` lists nothing.
14. Past weeks never change. Each day worked, and each lab session that counts, is counted exactly once, for its own student and specialty alone.
15. No past week earns hours beyond a site's places without a warning, from every command.

## Other rules
### The files
- A week runs from Monday to Friday, and is planned only if it's wholly between the start and the day of the exam. The exam can be at most two years after the start.
- A supervisor counts only in weeks that their dates cover in full. A break or an absence takes out every week that it touches.
- Names are matched without regard to case. A name that's listed twice is refused, and so are two rows of earned hours for one student and specialty.
- A supervisor who's counted twice in a coming week at one site is refused. In a past week they count once, for the larger number of students.
- A site can't be called "home", since that's another column of travel.csv. Two columns with one name are refused, even if they'd be ignored.
- In booked.csv and published.csv, a row that runs past the exam is refused, and so are two rows of one file that give a student the same week, even if it's past. Weeks before the start earn nothing, and aren't printed.
- Coming booked weeks have to keep rules 1, 2 and 4 by themselves, with earned and worked hours and the lab sessions before them.
- A row of lab.csv has to be right even if a break or an absence covers its day, and it's still the student's one session for that day.
- `replan_from` has to be the Monday of one of the term's weeks, and blank means the first. A lab session has to give more than 0 hours.
- A CSV file with any other name is ignored, with a warning.

### Hours and blocks
- A student works a site's full weekly hours, so they may go past the requirement. Of several needless weeks, the last goes first.
- A past week earns a fifth of the site's weekly hours for each weekday that was worked, rounded down to a hundredth for the week. If it's both booked and published, it was worked at the booked site.
- A lab session isn't a placement. It takes no week, commute or place, and counts even if its specialty's prerequisites aren't finished. A published week that it makes unnecessary is still kept.
- Makeup time is a short block that tops up missing hours. No weeks are reserved for absences that haven't happened.
- A block is marked as makeup if it's shorter than `block_weeks` and doesn't hold the whole requirement. If it's under way, its past weeks count in full toward both, whatever days were missed. Blocks that follow each other at one site are shown as one.

### Sharing the places
- Scarcity is the hours that students need, divided by the hours on offer in places that they could take. A scarce specialty's prerequisites are planned just before it.
- Places go out a block at a time, to whoever has the fewest hours in that specialty, even if fewer students end up ready. A student who needs fewer than two blocks' worth of weeks gets them as one longer block, even at a scarce ward.
- A prerequisite goes out whole, first to whoever is closest to finishing it, since half of one leads nowhere. Those who can't finish it get what's left over, and give that up if it would let one more student finish.
- Ties go to whoever has gone shorter in earlier specialties, then to whoever can reach fewer sites, and then by the order of students.csv.
- The plan is then reworked for more hours, fewer makeup blocks, fewer and more even long-commute weeks, less travel and earlier blocks, in that order of importance.
- Each student who's still short is then tried, in the order of students.csv, with split blocks, and with sites that are further away but have longer hours, using only empty places. Their calendar changes only if they gain hours.
- If that leaves someone short and filling by hand wouldn't, the plan starts again from the places filled by hand, and is reworked in the same way. The filling goes around held weeks and the makeup that they rest on.
- A student who's owed a turn under rule 9 gets up to `block_weeks` weeks in a row from one classmate, leaving out any that they can't take. The classmate makes them up from empty places, if there are any. The shortest student goes first, and gets as many weeks as they can, from whoever is furthest ahead, at the nearest site. If that's a tie, the later in students.csv gives them up.
- Trades and moves under rule 10 go first to whoever has the most long-commute weeks. A move is to the nearest site that can take the block.

### Repairs
- A published week is `away` if a break or an absence touches it, and `too far` if the site is beyond the student's limit or has no route.
- It's dropped as `prerequisite` if it would break rule 2, as when a week of its prerequisite is held after it. So is a week of a prerequisite that would come after a booked block that needs it.
- It has `no place` if held weeks fill the site. Bookings go first, then those with a past or held week there the week before, and ties go by the order of students.csv.
- Makeup goes ahead of other missing hours only where it saves a published week, and it may replace the weeks that need it. Whoever is closest to finishing gets it first, but may be moved to other places for a classmate if that costs them no published week.

### Requests
- Extra places are asked for only at existing sites within the student's travel limit. Where there's a choice, they're spread out, and in weeks that already have a supervisor.
- The request's plan may move any block of a student who's short, unless it's held, but puts back those whose move gains nothing. A gain is more hours, fewer extra places, less crowded ones, fewer makeup blocks or fewer long-commute weeks, in that order of importance. It doesn't try to win back dropped weeks.
- Places are also asked for a student who can't finish, where they leave that student fewer hours short over all specialties together. That may trade hours in one unfinished specialty for more in another.
- If the request's plan makes more students ready with no extra place at all, the request says so.

### The reports
- The four reports cover only the coming weeks, and show the hours of past weeks and past lab sessions as earned. `blocks` prints the past weeks too.
- A coming lab session counts as planned, has a line in the student's calendar, and is left out of the summary's hours needed. Sessions get no rows in rosters, `blocks` or `changes`, and one that counts for nothing isn't shown.
- The warning of rule 15 goes to standard error, with a line for each such site and week. It changes neither the output nor the exit code.
- A specialty waits for its prerequisites' held weeks, and for the lab sessions that are needed to meet their hours, unless those aren't met even with every session. The reports name the last of these if a student who's short has an empty week before it, and their empty weeks after it couldn't hold the missing hours at any site in reach. An empty week is a coming one in which they're neither away nor placed, and a week is named by its Monday.
- That reason takes the place of "no place is free…" in a calendar, and of "too few free weeks…" in a request. A request goes by its own plan, and gives the latest such date over the student's specialties.
