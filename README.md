# Nursing placement rotations

This command plans up to two years of clinical placements for a class of nursing students. A coordinator describes the class and its sites in a folder of CSV files. The program gives every student a sequence of blocks, starting with the scarcest specialties, and shares out long commutes. It prints calendars, site rosters and the extra places that the college should ask for. NOTES.md has its rules in detail.

## Planning a class
Run `stet build`, which writes tmp/main. The folder example/ has a class of twelve.

    $ tmp/main calendars example --student "Grace Kim"
    Grace Kim: ready
      Weeks  From        To          Specialty       Site             Hours  Commute  Notes
      1      2027-09-06  2027-09-10  Fundamentals    Rowan House       37.5   15 min  makeup
      2-5    2027-09-13  2027-10-08  Medical         General Ward 3     150   10 min
    ...
      Specialty       Earned  Planned  Required  Result
      Fundamentals     202.5     37.5       225  met
      Medical              0      300       300  met
    ...

Each command takes the folder after its name.

| Command | What it does |
|-|-|
| `summary` | It shows who is ready, and what is scarce. |
| `calendars` | It shows each student's blocks and hours, or one student's with `--student`. |
| `rosters` | It shows who is at each site, or at one with `--site`. |
| `requests` | It lists the extra places to ask for. |
| `report` | It prints all four of those. |
| `blocks` | It lists every block, as CSV. |
| `changes` | It lists what differs from the published plan, as CSV. |

The same files always give the same plan, but any change to them can move any block that isn't booked or published. The exit code is 0 for a plan, even if some students aren't ready, 1 for a mistake in the files, 2 for one in the command, and 3 if output was lost.

A class of 200 takes a few seconds. One of 1,000 takes up to a minute, or two with a lab session for everyone on every weekend day, or three with one-week blocks and too few places.

## The files
The files are UTF-8. Dates are written 2027-09-06, hours may have two decimals, and travel times are minutes one way. The last six files are optional.

| File | Columns | Notes |
|-|-|-|
| college.csv | start, exam, long_commute_minutes, and optionally replan_from | It has one row. A commute is long if it takes more than those minutes. |
| specialties.csv | specialty, hours, block_weeks, prerequisites | `block_weeks` is a placement's usual length. Put `;` between prerequisites. |
| sites.csv | site, specialty, hours_per_week | A site teaches one specialty, so list each ward. |
| supervisors.csv | site, supervisor, from, to, students | A site's places are the sum of its supervisors' `students`. Someone who's listed at two sites counts at both. |
| students.csv | student, home, travel_limit_minutes | A home may be a district or one address. |
| travel.csv | home, and a column for each site | Leave a cell blank if there's no route. |
| earned.csv | student, specialty, hours | These hours were earned before the start. |
| breaks.csv | from, to | Nobody is placed then. |
| absences.csv | student, from, to | That student isn't placed then. |
| booked.csv | student, site, from, to | These blocks are agreed. They're never dropped, so the folder is refused if a coming one breaks a rule. |
| published.csv | student, site, from, to | Students were given this plan. It's repaired if it breaks a rule. |
| lab.csv | student, specialty, date, hours | Each row is a past or coming session in the skills lab. |

## Asking for extra places
    $ tmp/main requests example
    Students ready now: 8 of 12
    If every place below is granted: 12 of 12

    General ICU: Intensive care, 11 student-weeks more
      Weeks  From        To          Places now  Ask for
      73-76  2029-01-22  2029-02-16           1        1
      78     2029-02-26  2029-03-02           1        1
      84-87  2029-04-09  2029-05-04           1        1
      90-91  2029-05-21  2029-06-01           1        1

**Ask before you publish,** since a request can't move published weeks. In five tight classes of 80, a request made 7 to 10 fewer students ready after publishing than before. A request can also ask for a place while another site has an empty one that week.

Save the plan that needs the places before you change any file. When the sites agree, add the places and publish that plan:

    $ cp -R example tmp/class
    $ tmp/main blocks tmp/class --if-granted > tmp/granted.csv
    $ echo 'General ICU,A. Byrne,2029-01-22,2029-06-01,1' >> tmp/class/supervisors.csv
    $ mv tmp/granted.csv tmp/class/published.csv

You could make it booked.csv, but published.csv is safer. One absence in a prerequisite gets the whole folder refused if what needs it is booked. If the sites agreed late, first take out the weeks that weren't worked.

## Replanning in mid-course
When something changes, add it to the files, and set `replan_from` to the first Monday of the term that can still be changed. Leave the start and earned.csv alone, since worked hours are counted for you. Here one student misses a day:

    $ echo 'Amara Okafor,2027-09-08,2027-09-08' >> tmp/class/absences.csv
    $ printf 'start,exam,long_commute_minutes,replan_from\n2027-09-06,2029-06-18,45,2027-09-13\n' > tmp/class/college.csv
    $ tmp/main changes tmp/class
    student,change,site,from,to,reason
    Amara Okafor,dropped,Larch Unit,2027-10-18,2027-10-22,prerequisite
    Amara Okafor,added,Rowan House,2027-10-18,2027-10-22,
    Amara Okafor,added,Larch Unit,2027-12-13,2027-12-17,

Check the heading `replan_from`, because a misspelled one is ignored in silence, like any unknown column, and past weeks are then planned again.

To publish a plan, save it outside the folder first, since the command reads the file that it replaces:

    $ tmp/main blocks tmp/class > tmp/plan.csv && mv tmp/plan.csv tmp/class/published.csv

**A coming published week is kept** unless the student is `away`, the site is `too far`, they're `booked` elsewhere, a `prerequisite` isn't finished, or the site has `no place`. `changes` gives the first of those that's true. Missed prerequisites are made up in time to keep as many published weeks as the empty places allow. With a late lab session and sites of differing hours, that makeup can miss published weeks that it could keep.

**Every past week that's published or booked counts as worked,** apart from days in breaks and absences.
- The files can't tell who really worked, so take out any week that wasn't, or it can make a student look ready. Every command warns if more students earn hours at a site than it had places, but those hours still count, and there's no warning if it had room. Keep supervisors' past rows for that check.
- Changing a site's weekly hours changes the credit for past weeks there.
- Past long commutes don't count toward fair shares.
- The term's last week can never count as past.

## The skills lab
A lab session's hours count toward its specialty, so don't put them in earned.csv too. A session is on a Saturday or a Sunday, from the start until the day before the exam, and gives at most 12 hours. A student has at most one a day, and it counts for nothing in a break or an absence.

**Schedule a prerequisite's sessions early.** Whatever needs those hours waits until the Monday after, and no ward week is added to finish them sooner. If a late session, or a late booked or published week, leaves a student too little time, the reports say so, as in "waits for the Basics lab session on 2027-11-13". Move that row earlier, or take it out.

## What's proved
The proofs start from dates and numbers, and assume that Stet's libraries do what they say. src/rules.stet has the exact words. A week is *held* if it's booked, or published and kept.

**Every plan,** including a request's, is checked on every run, by a check that's proved to accept just those that keep these rules in their coming weeks:
- No site has more students than places, counting those that a request asks for.
- A prerequisite is finished before a block that needs it starts.
- Nobody is in two places at once, beyond their travel limit, or placed while away or outside the term.
- Every booked block is kept.

**The search**
- With no coming published weeks, the plan and the request always pass that check, and can't crash, except perhaps in adding up hours and costs. If the program can make everyone ready by simply filling the places week by week, so does that plan.
- In a specialty that's nobody's prerequisite, the plan for the existing places leaves nobody two blocks behind a classmate whose week they could take, unless it's held.
- Neither plan has a week that the student doesn't need, unless it's held.
- Reworking, trading sites, moving nearer and taking back needless weeks leave nobody shorter of hours. Evening out turns can, and so can gathering a prerequisite's pieces so that one more student finishes it.

**A repair** is checked on every run to drop a published week only for a true reason. That check is proved exact, and the reason that's given is the first true one. Turns, requests and reports then use a copy of the class that differs only in its held weeks. That those are just the booked and kept ones is only tested.

**A request** asks only for places that a student would fill, and leaves a ready student's calendar alone. Nobody loses a finished specialty, or is left more hours short in all.

**Dates and hours**
- The term's weeks, a block's dates, `replan_from`, each site's coming places, each student's free weeks and the chains of prerequisites all follow exactly from the rows.
- Each past week and each lab session counts once, in its own specialty, leaving out days away.
- Every past week that earns hours beyond a site's places is found. Counting those places is only tested.

**The reports** call a student "ready", in a calendar's first line and in the count, exactly when earned and planned hours reach the requirement in every specialty. A roster picks just the students whom the plan has there.

## What's only tested
Tests use drawn classes and separate slow models, and the scripts in test/ audit the printed text for classes of up to 1,000. These things rest on them alone:
- The files are read rightly, each row goes to the right student, site and specialty, and the rest of each report and warning is right.
- The search ends, its sums don't overflow, and a repair passes its checks. Past weeks are printed unchanged, and once a plan is published, `changes` lists nothing.
- Students get any hours beyond their bookings, and nobody is left short who could gain by moving only their own blocks. Without lab sessions, a request makes everyone ready who has the time and a site in reach.
- That simple filling is the one that NOTES.md calls filling by hand, and it works around held weeks too.
- No trade of sites or move to a near site is left that would improve the long commutes.
- Specialties, places, turns and makeup go out as NOTES.md says, and no prerequisite is left in pieces that would let one more student finish.
- Makeup keeps as many published weeks as it could. It can miss the best for a student who lacks many weeks of several prerequisites, and more so in a large class.
- A request is needed and small, and moves no block for nothing. It can miss a block that could have stayed, in all but tiny classes.

### How good the plans are
The search doesn't always find the best plan. Tests set it against every possible plan for 1,000 drawn colleges of three students, four weeks and no lab sessions, and fail if it gets much worse than this:

| Goal | How often it's missed | By how much |
|-|-|-|
| Hours of the worst-off student in one specialty | 9% of colleges, and none with equal access and one-week blocks | at most one block |
| Hours that would cost nobody else any | 1% of colleges | at most one week |
| Fewest makeup blocks, then fewest and most even long commutes | 2% of colleges | |
| Fewest extra places for a request's hours | 3% of colleges | 1% more places in all |
| Most hours that a request could give | 1% of students | |

**These limits don't hold for larger colleges.** Two students who are never in one specialty at the same time have nothing to trade, so their long commutes can differ by more than a block. In one test of 1,000 students with no place to spare, over 99% are made ready, and about 0.1% more places are asked for.
