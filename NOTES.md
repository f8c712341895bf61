# Notes

## Open questions
1. **Should a week go if only a late lab session could replace it?** Where sites' hours differ, a prerequisite's weeks can come to a week more than its sessions leave missing, as when 30 hours and then 37.5 are planned for the last 37.5. If a later block starts before the session, that week looks like a stand-in under rule 19. Today it stays, because taking it out would break rule 2, and filling by hand plans it too.

## Rules that must always hold
1. No site has more students in any week than its supervisors can take.
2. A student's prerequisites are finished before the placement that needs them starts, also in the plan that goes with a request. A lab session counts toward that only from the Monday after it.
3. A student is shown as ready only when earned and planned hours reach the requirement in every specialty separately.
4. Nobody is sent to two places in one week, or anywhere during a break, an absence or after the exam.
5. Nobody is sent further than their travel limit.
6. The college asks for just the extra places that it would fill, and they count for nothing until they're granted.
7. Files that are accepted always get a plan and a request, however many students can't finish.
8. Every plan keeps the booked blocks.
9. A request leaves a ready student's calendar alone, takes no finished specialty from anyone, and leaves nobody more hours short over all specialties together.
10. In the plan for the places that exist, no two students are left with a trade of sites that would lower the larger of their totals of long-commute weeks. A trade is of `block_weeks` unbooked weeks in a row, which each of them spends at one site of the same specialty. It isn't made if it would break another of these rules, leave either shorter of hours, or give either more makeup blocks.
11. In that plan, and in a specialty that's nobody's prerequisite, nobody is two blocks or more behind a classmate who holds an unbooked week that they could take. Behind is the difference in their hours short, and a block is `block_weeks` times the weekly hours of that week's site. A student could take a week if they're neither away nor placed, the site is within their limit, and their prerequisites are finished.
12. Nobody loses a published week, except for a reason that README.md lists and that's true of the new plan. A week of a prerequisite that comes after a booked block that needs it is dropped as `prerequisite`. Kept weeks count as booked in rules 8, 10 and 11, and makeup weeks don't.
13. Past weeks never change, and each day worked counts exactly once.
14. If what `blocks` prints is published and nothing else changes, `changes` lists nothing.
15. Each lab session that counts is counted once, for its own student and specialty alone.
16. A folder without lab.csv gets the same answers as if there were no skills lab.
17. Where nothing is booked or published, if filling the places by hand makes everyone ready, so does the plan. By hand, the weeks are taken in order, and in each the students in order. Each gets an empty place within her limit, in the first listed specialty that she lacks, may start and can get one in. It's at the site with the longest hours, and the first listed on a tie.
18. No past week earns hours beyond a site's places without a warning, from every command.
19. No ward week stands in for a late lab session. Weeks are planned and asked for only to cover hours that are missing with every coming session counted, even if waiting for one costs published weeks or leaves the student not ready.
20. Neither the plan nor the one that goes with a request has a week, unless it's booked or kept, that could go without leaving the student shorter of hours or breaking a rule. That holds even if it leaves a shorter block.
21. In the plan for the places that exist, no long-commute block without booked or kept weeks stays if it could move, for the same weeks, to empty places at a site that's no long commute. It isn't moved if that would break another of these rules, leave the student shorter of hours, or give them more makeup blocks.

## Other rules
- A week runs from Monday to Friday, and is planned only if it's wholly between the start and the day of the exam. The exam can be at most two years after the start.
- A supervisor counts only in weeks that their dates cover in full. A break or an absence takes out every week that it touches.
- A student works a site's full weekly hours, so they may go past the requirement. Of several weeks that a student could spare, the last goes first.
- A prerequisite's own prerequisites count too, even if its hours are already earned.
- Scarcity is the hours that students need, divided by the hours on offer in places that they could take. A scarce specialty's prerequisites are planned just before it.
- When a ward can't take everyone, students take turns, even if fewer end up ready.
- Places go out a block at a time, to whoever has the fewest hours in that specialty. A prerequisite goes out whole, first to whoever is closest to finishing it, since half of one leads nowhere. Those who can't finish it get what's left over, and give that up if it would let one more student finish.
- A student who needs fewer than two blocks' worth of weeks gets them as one longer block, in one turn, even at a scarce ward.
- Ties go to whoever has gone shorter in earlier specialties, then to whoever can reach fewer sites, and then by the order of students.csv.
- The plan is then reworked for more hours, fewer makeup blocks, fewer and more even long-commute weeks, less travel and earlier blocks, in that order of importance. Reworking never leaves anyone shorter of hours.
- Each student who's still short is then tried, in the order of students.csv, with split blocks, and with sites that are further away but have longer hours, using only empty places. Their calendar changes only if they gain hours.
- If that leaves someone short and filling by hand wouldn't, the plan starts again from the places filled by hand, and is reworked in the same way. Where weeks are booked or kept, the filling goes around them and the makeup that they rest on.
- A student who's owed a turn under rule 11 gets up to `block_weeks` weeks in a row from one classmate, leaving out any that they can't take. The classmate makes them up from empty places, if there are any. The shortest student goes first, and gets as many weeks as they can, from whoever is furthest ahead, at the nearest site. If that's a tie, the later in students.csv gives them up.
- Trades of sites, and moves under rule 21, go first to whoever has the most long-commute weeks. A move is to the nearest site that can take the block.
- Makeup time is a short block that tops up missing hours. No weeks are held back for absences that haven't happened.
- A block is marked as makeup if it's shorter than `block_weeks` and doesn't hold the whole requirement. If it's under way, its past weeks count in full toward both, whatever days were missed. Blocks that follow each other at one site are shown as one.
- Extra places are asked for only at existing sites within the student's travel limit. Where there's a choice, they're spread out, and in weeks that already have a supervisor.
- The plan that goes with a request may move the unbooked blocks of a student who's short, but puts back those whose move gains nothing. A gain is more hours, fewer extra places, less crowded ones, fewer makeup blocks or fewer long-commute weeks, in that order of importance.
- Places are also asked for a student who can't finish, where they leave that student fewer hours short over all specialties together. That may trade hours in one unfinished specialty for more in another.
- If the plan that goes with a request makes more students ready with no extra place at all, the request says so.
- Names are matched without regard to case. A name that's listed twice is refused, and so are two rows of earned hours for one student and specialty, and a supervisor who's counted twice in a week at one site.
- A site can't be called "home", since that's another column of travel.csv. Two columns with one name are refused, even if they'd be ignored.
- Coming booked weeks have to keep rules 1, 2, 4 and 5 by themselves, with earned and worked hours and the lab sessions before them, or they're refused. Booked and published weeks before the start earn nothing, and aren't printed.
- A supervisor whose rows at one site overlap only in past weeks isn't refused, and counts once there, for the larger number of students.
- Two rows of booked.csv that give one student the same week are refused, even if it's past.
- A published row that runs past the exam is refused, as it is in booked.csv.
- A prerequisite is finished when its hours are met and all its coming blocks are over. So a published week is dropped if a week of its prerequisite is kept or booked after it. A later lab session holds nothing back if the hours are met without it.
- Only a past, booked or kept week counts as being at a site the week before. A newly added one doesn't.
- Makeup goes ahead of other missing hours only where it saves a published week. Whoever is closest to finishing gets it first, but may be moved to other places for a classmate if that costs them no published week.
- The plan that goes with a request has every kept week, and may move the makeup before them. It doesn't try to win back dropped weeks.
- A lab session isn't a placement, so it counts even if its specialty's prerequisites aren't finished.
- A row of lab.csv has to be right even if a break or an absence covers its day, and it's still the student's one session for that day.
- A report doesn't say that a student waits for a session of a prerequisite whose hours aren't met even with it.
- A CSV file with any other name is ignored, with a warning.
