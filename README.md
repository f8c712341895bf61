# rotations

Plans up to two years of clinical placements for a class of nursing students. It gives everyone a sequence of blocks, scarcest specialties first, fits makeup time into the gaps, and shares out long commutes. It prints student calendars, site rosters and the extra places that the college should ask for.

## Running it
Build it with `stet build`, which writes tmp/main. The folder example/ has a class of twelve.

    tmp/main summary example                         # who is ready, and what is scarce
    tmp/main calendars example --student "Grace Kim" # leave out --student for everyone
    tmp/main rosters example --site "General ICU"    # leave out --site for every site
    tmp/main requests example                        # the extra places to ask for
    tmp/main report example                          # all four
    tmp/main blocks example                          # every block, as CSV
    tmp/main changes FOLDER                          # what differs from published.csv, as CSV

The same files always give the same plan. A class of 200 takes a few seconds, and one of 1,000 up to a minute, or about twice as long with a lab session for everyone on every weekend day. With one-week blocks, a class of 1,000 that's short of places can take three minutes. The exit code is 0 if a plan was printed, even if some students aren't ready, 1 for a mistake in the files, 2 for one in the command, and 3 if output was lost.

## The files
A folder holds these CSV files, in UTF-8. Dates are written 2027-09-06, hours may have two decimals, and travel times are minutes one way. Other columns are ignored.

| File | Columns | Notes |
|-|-|-|
| college.csv | start, exam, long_commute_minutes, and optionally replan_from | One row. A commute is long if it takes more than those minutes. `replan_from` is the Monday of one of the term's weeks, and blank means the first. |
| specialties.csv | specialty, hours, block_weeks, prerequisites | `block_weeks` is a placement's usual length. Put `;` between prerequisites. |
| sites.csv | site, specialty, hours_per_week | A site teaches one specialty, so list each ward of a hospital. |
| supervisors.csv | site, supervisor, from, to, students | A site's places in a week are the sum of its supervisors' `students`. |
| students.csv | student, home, travel_limit_minutes | |
| travel.csv | home, and a column for each site | A home may be a district or one address. Leave a cell blank if there's no route. |
| earned.csv | student, specialty, hours | Optional. Hours earned before the start. |
| breaks.csv | from, to | Optional. Nobody is placed then. |
| absences.csv | student, from, to | Optional. |
| booked.csv | student, site, from, to | Optional. Agreed blocks, which the plan keeps. |
| published.csv | student, site, from, to | Optional. The plan that students were given. It may break the rules, but can't give a student the same week twice, or run past the exam. |
| lab.csv | student, specialty, date, hours | Optional. A row for each session in the skills lab, past or coming. See below. |

Any change to the files can move any block that isn't booked or published. A booking is never dropped, so the files are refused if its coming weeks break a rule.

To use extra places, save the plan that needs them **before** you change any file:

    tmp/main blocks example --if-granted > granted.csv

When the sites agree, add the places to supervisors.csv, and move granted.csv into the folder as booked.csv, or as published.csv. If they agreed late, first take out the weeks that weren't worked, since every past week in those files earns hours.

## Replanning in mid-course
When you give students their plan, publish it. Save it outside the folder first, since the command reads the file that it will replace.

    tmp/main blocks class > plan.csv && mv plan.csv class/published.csv

When something changes, such as a sick day, add it to the files, and set `replan_from` to the first Monday that can still be changed. Leave the start and earned.csv as they are, since worked hours are counted for you. Then see whom to tell, and publish again:

    tmp/main changes class
    tmp/main blocks class > plan.csv && mv plan.csv class/published.csv

**Past weeks** never change. Each one that's published or booked was worked, at the booked site if it's both. It earns a fifth of the site's weekly hours for each weekday outside breaks and absences, rounded down to a hundredth for the week. The four reports show those hours as earned, and cover only the coming weeks. `blocks` prints the past weeks too.

**The files can't tell who really worked,** so take any week that wasn't worked out of published.csv and booked.csv, or it can make a student look ready. Where more students earn hours at a site in a past week than it had places, every command warns on standard error, with a line for each such site and week:

    rotations: Ward A had 0 places in the week of 2027-09-06, but hours there count for Ann

The hours still count, and the output and exit code stay the same. A week that wasn't worked gets no warning if the site had room. Keep supervisors' past rows in supervisors.csv, since the places are counted from them.

**A coming published week** is kept unless one of these is true of the new plan. `changes` lists the weeks that are `dropped` and `added`, and gives the first reason that's true.

| Reason | Meaning |
|-|-|
| `away` | A break or an absence touches the week. |
| `too far` | The site is beyond the student's limit, or has no route. |
| `booked` | The student is booked elsewhere. |
| `prerequisite` | A prerequisite isn't finished by then. It's also given for a week of a prerequisite that would come after a booked block that needs it. |
| `no place` | Booked and kept weeks fill the site. Bookings go first, then those with a past, booked or kept week there the week before, and ties go by the order of students.csv. |

Missed hours of a prerequisite are made up in time to keep as many of that student's published weeks as the empty places allow, and may replace the weeks that need them. Whoever is closest to finishing goes first. Other missing hours get the places that are left. Trades, turns and requests leave kept weeks alone.

## The skills lab
Students can make up hours in the skills lab at weekends. List each session in lab.csv:

    student,specialty,date,hours
    Grace Kim,Children,2027-09-25,7.5

The date is a Saturday or a Sunday, on or after the start and before the exam. The hours are more than 0 and at most 12, and a student has one session a day at most. Anything else is refused.

- A session's hours count toward its specialty, so plans and requests cover only the hours that are still missing, and the summary's hours needed leave them out. Don't put them in earned.csv too.
- A session on a day that a break or the student's absence covers counts for nothing, and isn't shown.
- It takes no week, no commute and no site's place. A published week that it makes unnecessary is still kept.
- A calendar shows the sessions before the first coming week as earned hours, and the rest as planned, each with a line such as `Lab on 2027-09-25: 7.5 hours of Children`. They get no rows in rosters, `blocks` or `changes`.

**Hold a prerequisite's sessions early.** If its hours are met only with a coming session, whatever needs it waits until the Monday after. Published weeks before then are dropped as `prerequisite`, and a booking is refused. No ward week is added to finish it sooner.

## When a late row holds a student back
A specialty has to wait for its prerequisites' coming booked and kept weeks, and for the lab sessions that are needed to meet their hours. If a student who's short has an empty week before the last of those, and her empty weeks after it couldn't hold the missing hours at any site in her reach, the reports name it:

    waits for the Basics week of 2027-11-08
    waits for the Basics lab session on 2027-11-13

An empty week is a coming one in which she's neither away nor placed, and a week is named by its Monday. Move that row earlier, or take it out. This reason takes the place of "no place is free…" in a calendar, and of "too few free weeks…" in a request. A request goes by its own plan, and gives the latest such date over her specialties.

## What's proved, and what's tested
### Proved
The proofs start from dates and numbers. Reading those from the files, and passing them on for the right student, site and specialty, is only tested. The proofs also assume that Stet's libraries do what they say.

**Every plan** keeps these rules in its coming weeks. Past weeks stand as they were, even if they broke one. src/rules.stet has the exact words.
- No site has more students in any week than it has places. For the plan that goes with a request, that includes the places asked for.
- A prerequisite's hours are met, and all its blocks are over, before a block that needs it starts. Only the lab sessions before that block count.
- Nobody is in two places at once, beyond their travel limit, or placed in a week that they're away or that's outside the term.
- Every booked block is kept.

Each plan is also **checked on every run**, by a check that's proved to accept it exactly when it keeps those rules. The same check refuses bookings that break them.

**Turns are even** in the plan for the places that exist, in a class of any size. In a specialty that's nobody's prerequisite, nobody is two blocks or more behind a classmate who holds an unbooked week that they could take.

**No week is added that a student doesn't need,** in either plan. Without any one week that isn't booked or kept, they'd be shorter of hours, or a prerequisite wouldn't be met in time.

**A repaired plan** is one that's made around coming published weeks.
- It's checked on every run that nobody loses a published week, except for a listed reason that's true of the new plan. That check is proved exact, and the reason given is proved to be the first that's true. Whether better makeup could have saved the week is only tested.
- Turns, requests and reports then work from a copy of the class, in which the kept weeks are booked too. What's proved about them holds of that copy. That the copy is right, with every booking and kept week and no others, is only tested.

**The search**
- If the files are accepted and have no coming published weeks, the plan and the request always pass their check. Nor can the search crash, except perhaps in adding up hours and costs. Those sums are only tested, and so is the fact that the search comes to an end.
- If the program's own filling of the places by hand makes everyone ready, so does the plan, where no coming weeks are published. No later step takes that away. That it fills them just as described below is only tested.
- Reworking a plan for more hours or better commutes leaves nobody shorter of hours in any specialty, and nor does a trade of sites, a move to a near site or taking back a spare week. Two other steps can take hours away: evening out turns, and taking the pieces of a prerequisite from students who can't finish it, so that one more can.

**A request**
- A place is asked for only where a student would fill it. That doesn't prove that the student needs it.
- A student who's ready keeps their calendar exactly.
- Nobody loses a specialty that they had finished.
- Nobody is left more hours short over all specialties together.

**Dates, places and hours**
- The term is the whole weeks from the start until the day before the exam, and a block's dates are its first Monday and last Friday.
- A site's places in a week are the sum over the supervisors who are there on all five days. None counts twice at one site, but one who's listed at two sites counts at both.
- A student is free in a week exactly when no break or absence touches one of its five days.
- `replan_from` is accepted exactly when it's the Monday of one of the term's weeks.
- Each of a student's past weeks adds its hours once, for the weekdays outside breaks and absences.
- Every past week in which more students earn hours at a site than it had places is found. Counting those past places, and printing the warnings, is only tested.
- Each of a student's lab sessions counts once, in its own specialty, as either earned or planned, unless a break or an absence covers its day. It counts toward a prerequisite from the next Monday.
- A specialty's prerequisites are just those listed, and theirs in turn. No specialty is its own prerequisite.

**The reports**
- A student is called "ready" exactly when earned and planned hours, with their coming lab sessions, reach the requirement in every specialty separately. That's proved of a calendar's first line, and of the count of ready students.
- The students picked for a week of a roster are just those whom the plan has there.

### Only tested
- Reading the text of the files, and giving each row to the right site, student or specialty. Drawn files are compared with a day-by-day count.
- The rest of each report's text, such as its tables. Scripts audit the printed plans and requests of twelve classes of 80, the plan for 200 students from one home, and the report for a class of 1,000, against the files.
- That a plan gives anyone any hours beyond their bookings. Tests on drawn classes find no place left empty that a short student could take, and, without lab sessions, a request that makes everyone ready who has the time and a site in reach.
- That everyone is ready if filling the places by hand, as below, makes them so. A separate model of that is tried on about 280 drawn classes that only just fit, with and without some booked or published weeks.
- That a student isn't left short when moving just their own blocks to empty places would do, and that a prerequisite isn't left in pieces that would let one more student finish. Neither happens in thousands of small drawn colleges.
- That no two students are left with a trade of sites that would share their long commutes more evenly. The search ends only when it finds none. A separate search of every pair and week finds none either, in 500 drawn colleges and in the scripts' classes.
- That no long-commute block stays if it could move, for the same weeks, to empty places at a site that's no long commute, unless it has booked or kept weeks, or the move would break a rule, cost hours or add a makeup block. A separate search finds none in 350 drawn colleges, or in the scripts' classes.
- That a classmate who gives up a turn gives no more than a block at a time, and makes it up from empty places.
- That a request moves no block for nothing. In drawn colleges, a student whose new calendar would be no better keeps her own. Single blocks are put back by a random search, which misses none in 1,000 tiny colleges, but can in larger ones.
- That a repair comes to an end and passes its checks, that past weeks are read and printed unchanged, that the rows of `changes` are right, and that it lists nothing once the new plan is published. A script audits about 200 drawn classes against their files, and the plan and changes for a class of 1,000.
- That a report names a late row just when it holds the student back. Both reports are set against a separate model in 200 drawn classes.
- That the warnings about past weeks are right and complete. Drawn files are run through every command, and a script audits the warnings for about 300 drawn classes and one of 1,000.
- That lab.csv's mistakes are refused, that each session goes to the right student, that sessions are printed rightly, and that no week is planned for hours that they cover. A script audits about 100 drawn classes with sessions, and the plan for 1,000 students who have one on every weekend day.
- That makeup keeps as many published weeks as it could. No other calendar keeps more for any of 1,000 drawn students, with or without lab sessions. The search can miss the best for a student who lacks many weeks of several prerequisites at once, and more so in a large class. Who goes first has only example tests.
- That a request is needed. The proofs would allow one for places that a better plan could do without.
- The order of specialties, the rest of how wards and commutes are shared, and the size of a request.

### How good the plans are
The search doesn't always find the best plan. Tests set it against every possible plan, each on 1,000 drawn colleges of three students, four weeks and no lab sessions, and fail if it gets much worse than this:

| | The search misses the best | By how much |
|-|-|-|
| Hours of the worst-off student in one specialty | 9% of colleges, and none with equal access and one-week blocks | at most one block |
| Hours that would cost nobody else any | 1% of colleges | at most one week |
| Fewest makeup blocks, and then fewest and most even long commutes | 2% of colleges | |
| Fewest extra places for the hours that a request gives | 3% of colleges | 1% more places in all |
| Most hours that a request could give, while keeping finished specialties | 1% of students | |

Larger colleges can't be tried in that way, and **these limits don't hold for them**. The rules on turns, trades of sites, empty near places and needless weeks do. Two students who are never in one specialty at the same time have nothing to trade, so their long commutes can still differ by more than a block.

With nothing booked or published, a class of any size is ready if this simple method would make everyone so: go through the weeks in order, and in each the students in order. Give each an empty place in reach, in the first listed specialty that she lacks, may start and can get one in, at the first listed site with the longest hours. The plan still has whole blocks and fair commutes where the search finds that they cost no hours. The method is also tried around booked and kept weeks.

One test has 1,000 students and not a single place to spare. There the search makes over 99% of them ready, and asks for about 0.1% more places.
