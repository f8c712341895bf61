# Reviews

## 2027-01-09, of a87bb26
**Tried.** About 8,000 drawn classes of 1 to 30 students, each planned and then replanned three times, with sick days, lost places, bookings, lab sessions and sites of differing hours. A separate audit checked their plans and requests against the files. About 27,000 more were set against a search for calendars that keep more published weeks. Also: granting a request and booking its plan, each edge of lab.csv, odd names through `blocks` and back, files that are empty, cut short or a broken link, a full disk, and six classes of 1,000.

Nothing panicked or overfilled a site. No prerequisite was skipped, no "ready" was wrong, no past week changed, and `changes` was empty after each publishing.

### Bugs, worst first
Each input has these two files, and `/` separates the rows below a file's heading.

    students.csv     Ann,Town,60
    travel.csv       Town is 20 minutes from every site

**1. A lab session costs published weeks that the same amount of makeup would keep.**

    college.csv      2027-09-06,2027-12-20,45,2027-09-13
    specialties.csv  Basics,37.5,1, / Children,150,4,Basics
    sites.csv        Ward A,Basics,37.5 / Clinic,Basics,30 / Ward C,Children,37.5
    supervisors.csv  Ward A,Sam,2027-09-06,2027-09-10,1 / Ward A,Sam,2027-09-20,2027-12-17,1 /
                     Clinic,Kim,2027-09-06,2027-12-17,1 / Ward C,Pat,2027-09-06,2027-12-17,1
    published.csv    Ann,Ward A,2027-09-06,2027-09-10 / Ann,Ward C,2027-09-27,2027-10-22
    absences.csv     Ann,2027-09-06,2027-09-10
    lab.csv          Ann,Basics,2027-10-09,7.5

- Right: `changes` adds Ward A in the week of 2027-09-20, and drops nothing, as it does without lab.csv. README.md says that makeup keeps as many published weeks as the empty places allow. This isn't the open question in NOTES.md: Ann needs one ward week either way, and lacks just one prerequisite.
- Seen: it adds the Clinic in the week of 2027-09-13, drops Ward C from 2027-09-27 to 2027-10-08 as `prerequisite`, and adds two later weeks. Ward A stays empty.

**2. A student is given a whole week that she doesn't need, and places are asked for to do so.**

    college.csv      2027-09-06,2027-10-25,45
    specialties.csv  Medical,150,1,
    sites.csv        Ward A,Medical,37.5 / Clinic,Medical,30
    supervisors.csv  Ward A,Sam,2027-09-13,2027-10-22,1 / Clinic,Kim,2027-09-06,2027-09-10,1

- Right: weeks 2-5 at Ward A, which are the 150 hours. Plans and requests cover only missing hours, and NOTES.md lets just the last week go past the requirement.
- Seen: `calendars` has those four weeks and also week 1 at the Clinic, 180 hours in all.
- In a request: make `block_weeks` 2, take out Sam's row, and add lab.csv with `Ann,Medical,2027-09-11,7.5`. `requests` asks for three weeks of Ward A and a second week of the Clinic. She has her 150 hours without that second week.
- It happened in about 7% of the drawn plans for 8 to 30 students. In one, a student stayed NOT READY by 22.5 hours, while a classmate held a needless 22.5-hour week that she could have taken.

**3. When a late lab session leaves a student short, both reports give a false reason.**

    college.csv      2027-09-06,2027-11-15,45
    specialties.csv  Basics,45,1, / Children,75,2,Basics
    sites.csv        Ward A,Basics,37.5 / Ward B,Children,37.5
    supervisors.csv  Ward A,Sam,2027-09-06,2027-11-12,5 / Ward B,Pat,2027-09-06,2027-11-12,5
    lab.csv          Ann,Basics,2027-11-13,7.5

- Right: by today's rule Ann is not ready, because Children waits for her session on 2027-11-13. The reason should lead the coordinator to that session, since moving it or taking it out makes her ready.
- Seen: `calendars` says "no place is free in the weeks that are left", though Ward B has five empty places in all ten weeks. `requests` says "too few free weeks are left before the exam", though nine of her ten weeks are free. So she looks beyond help.

**4. A class of 1,000 with one-week blocks takes longer than README.md's minute.**
- Input: 104 weeks, and 8 specialties of 375 hours with `block_weeks` 1. All need the first, and the last two also need the second and third. Each has 12 sites of 30, 37.5 or 40 hours, with 19 places for the first specialty and 7 for the rest. Commutes are drawn from 5 to 79 minutes, and limits are 60 or 90. There are no lab sessions.
- Right: up to a minute. The class of test/large_class.py took 10 s on the same machine.
- Seen: `report` took 94 s. A like class with 16 specialties took 173 s.

### For the owner to decide
These follow README.md or NOTES.md, but could hurt someone. Each was tried.
1. **Adding a lab session can make a ready student not ready.** Without lab.csv, Ann in bug 3 is ready after week 4. With it she gets no week of Children at all. This is the open question in NOTES.md.
2. **A supervisor who's listed at two sites in one week counts in full at both,** with no warning. One person could be given more students than they can take.
3. **Changing a site's `hours_per_week` changes the hours of weeks already worked there.** From 37.5 to 30, a past week's credit fell to 30. A rise would credit hours that nobody worked.
4. **A misspelled `replan_from` heading is ignored in silence,** as other columns are. With `replan from`, `changes` added a week before that date, and publishing it would count that week as worked.
5. **One absence in a prerequisite gets the whole folder refused, if what needs it is booked.** README.md offers booked.csv as the first place for granted.csv. As published.csv, the same plan is repaired.
