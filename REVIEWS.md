# Reviews

## 2027-01-09, of a87bb26
**Tried.** About 8,000 drawn classes of 1 to 30 students, each planned and then replanned three times, with sick days, lost places, bookings, lab sessions and sites of differing hours. A separate audit checked their plans and requests against the files. About 27,000 more were set against a search for calendars that keep more published weeks. Also: granting a request and booking its plan, each edge of lab.csv, odd names through `blocks` and back, files that are empty, cut short or a broken link, a full disk, and six classes of 1,000.

Nothing panicked or overfilled a site. No prerequisite was skipped, no "ready" was wrong, no past week changed, and `changes` was empty after each publishing.

### Bugs, worst first
Each input has these two files, and `/` separates the rows below a file's heading.

    students.csv     Ann,Town,60
    travel.csv       Town is 20 minutes from every site

**1. A lab session costs published weeks that the same amount of makeup would keep.**

    college.csv      2027-09-06,2027-12-20,45,2027-09-13
    specialties.csv  Basics,37.5,1, / Children,150,4,Basics
    sites.csv        Ward A,Basics,37.5 / Clinic,Basics,30 / Ward C,Children,37.5
    supervisors.csv  Ward A,Sam,2027-09-06,2027-09-10,1 / Ward A,Sam,2027-09-20,2027-12-17,1 /
                     Clinic,Kim,2027-09-06,2027-12-17,1 / Ward C,Pat,2027-09-06,2027-12-17,1
    published.csv    Ann,Ward A,2027-09-06,2027-09-10 / Ann,Ward C,2027-09-27,2027-10-22
    absences.csv     Ann,2027-09-06,2027-09-10
    lab.csv          Ann,Basics,2027-10-09,7.5

- Right: `changes` adds Ward A in the week of 2027-09-20, and drops nothing, as it does without lab.csv. README.md says that makeup keeps as many published weeks as the empty places allow. This isn't the open question in NOTES.md: Ann needs one ward week either way, and lacks just one prerequisite.
- Seen: it adds the Clinic in the week of 2027-09-13, drops Ward C from 2027-09-27 to 2027-10-08 as `prerequisite`, and adds two later weeks. Ward A stays empty.

**2. A student is given a whole week that she doesn't need, and places are asked for to do so.**

    college.csv      2027-09-06,2027-10-25,45
    specialties.csv  Medical,150,1,
    sites.csv        Ward A,Medical,37.5 / Clinic,Medical,30
    supervisors.csv  Ward A,Sam,2027-09-13,2027-10-22,1 / Clinic,Kim,2027-09-06,2027-09-10,1

- Right: weeks 2-5 at Ward A, which are the 150 hours. Plans and requests cover only missing hours, and NOTES.md lets just the last week go past the requirement.
- Seen: `calendars` has those four weeks and also week 1 at the Clinic, 180 hours in all.
- In a request: make `block_weeks` 2, take out Sam's row, and add lab.csv with `Ann,Medical,2027-09-11,7.5`. `requests` asks for three weeks of Ward A and a second week of the Clinic. She has her 150 hours without that second week.
- It happened in about 7% of the drawn plans for 8 to 30 students. In one, a student stayed NOT READY by 22.5 hours, while a classmate held a needless 22.5-hour week that she could have taken.

**3. When a late lab session leaves a student short, both reports give a false reason.**

    college.csv      2027-09-06,2027-11-15,45
    specialties.csv  Basics,45,1, / Children,75,2,Basics
    sites.csv        Ward A,Basics,37.5 / Ward B,Children,37.5
    supervisors.csv  Ward A,Sam,2027-09-06,2027-11-12,5 / Ward B,Pat,2027-09-06,2027-11-12,5
    lab.csv          Ann,Basics,2027-11-13,7.5

- Right: by today's rule Ann is not ready, because Children waits for her session on 2027-11-13. The reason should lead the coordinator to that session, since moving it or taking it out makes her ready.
- Seen: `calendars` says "no place is free in the weeks that are left", though Ward B has five empty places in all ten weeks. `requests` says "too few free weeks are left before the exam", though nine of her ten weeks are free. So she looks beyond help.

**4. A class of 1,000 with one-week blocks takes longer than README.md's minute.**
- Input: 104 weeks, and 8 specialties of 375 hours with `block_weeks` 1. All need the first, and the last two also need the second and third. Each has 12 sites of 30, 37.5 or 40 hours, with 19 places for the first specialty and 7 for the rest. Commutes are drawn from 5 to 79 minutes, and limits are 60 or 90. There are no lab sessions.
- Right: up to a minute. The class of test/large_class.py took 10 s on the same machine.
- Seen: `report` took 94 s. A like class with 16 specialties took 173 s.

### For the owner to decide
These follow README.md or NOTES.md, but could hurt someone. Each was tried.
1. **Adding a lab session can make a ready student not ready.** Without lab.csv, Ann in bug 3 is ready after week 4. With it she gets no week of Children at all. This is the open question in NOTES.md.
2. **A supervisor who's listed at two sites in one week counts in full at both,** with no warning. One person could be given more students than they can take.
3. **Changing a site's `hours_per_week` changes the hours of weeks already worked there.** From 37.5 to 30, a past week's credit fell to 30. A rise would credit hours that nobody worked.
4. **A misspelled `replan_from` heading is ignored in silence,** as other columns are. With `replan from`, `changes` added a week before that date, and publishing it would count that week as worked.
5. **One absence in a prerequisite gets the whole folder refused, if what needs it is booked.** README.md offers booked.csv as the first place for granted.csv. As published.csv, the same plan is repaired.

## 2027-01-09, second review, of d67957d
The code is the same as above, so those bugs stand, and aren't repeated.

**Tried.** Trades of sites and even turns, by a separate audit of 1,000 drawn classes, each also replanned, and 40,000 tiny ones. 533 classes and some plain rotations in which everyone is known to fit. A search of 600 classes for better moves to empty places. Twenty classes of 1,000, with scarce prerequisites, 200 sites, closed wards or a day that everyone missed. Granting a request late, and the term's last week. Files as spreadsheets save them, or doubled, nested or linked, and extreme dates and counts.

Nothing panicked or hung, and no trade or turn was missed. No student was found who could finish by moving only her own blocks. The classes of 1,000 took from 4 to 73 s, run four at a time.

### Bugs, worst first
`/` separates the rows below a file's heading. Every site gives 37.5 hours a week. Students live in Town and have a limit of 90, and a site is 20 minutes away, except Far, which is 60.

**5. Half a class is left not ready, while both wards stand empty for three weeks before a break.**

    students.csv     Ann / Bo
    college.csv      2027-09-06,2028-03-20,45
    breaks.csv       2027-12-20,2027-12-31
    specialties.csv  Basics,300,4, / Medical,300,4,Basics
    sites.csv        Ward A,Basics / Ward B,Medical
    supervisors.csv  Ward A,Sam,2027-09-06,2028-03-17,1 / Ward B,Pat,2027-09-06,2028-03-17,1

- Right: both are ready, with two weeks to spare. Ann has Ward A in weeks 1-8. In weeks 9-15 and 18, she has Ward B and Bo has Ward A. Bo has Ward B in weeks 19-26. The program accepts that as booked.csv, and NOTES.md puts more hours before fewer makeup blocks.
- Seen: nobody is placed in weeks 13-15. Bo is NOT READY by 37.5 hours, and `requests` asks for an extra place.
- It grows with the class. With 20 students and 10 places at each ward, 10 are ready and 27 student-weeks are asked for. With 80 and 40, it's 40 and 89. None is needed.
- It isn't rare where places are tight. In 533 drawn classes of 8 to 80, places were cut until a simple week-by-week fill only just made everyone ready. The program left someone not ready in 115, and a quarter of the class or more in 21. README.md says that the search can miss the best plan, but its figures give no hint of this.

**6. A student is sent on a long commute for four weeks, while the near ward is empty in those same weeks.**

    students.csv     Ann / Bo
    college.csv      2027-09-06,2027-12-13,45
    specialties.csv  Basics,112.5,4, / Medical,150,4,Basics / Theatre,37.5,4,Medical / ICU,187.5,4,Theatre
    sites.csv        Ward A,Basics / Near,Medical / Far,Medical / Ward T,Theatre / Ward I,ICU
    supervisors.csv  One place at each site from 2027-09-06 to 2027-12-10,
                     except at Ward A in the week of 2027-09-20

- Right: Bo's Medical block, in weeks 10-13, is at Near. That changes nothing else for anyone, and NOTES.md says that plans are reworked for fewer long-commute weeks.
- Seen: it's at Far, marked "long commute", and Near's roster shows "0 of 1" for weeks 9-14.
- In 32 of 600 drawn classes, a long-commute block could simply have moved to empty places at a near site. The worst, a class of 60, had 18 such weeks.

**7. The false reasons of bug 3 also appear with no lab session, when a prerequisite has a late published week.**

    students.csv     Ann
    college.csv      2027-09-06,2027-11-15,45
    specialties.csv  Basics,75,2, / Children,75,2,Basics
    sites.csv        Ward A,Basics / Ward B,Children
    supervisors.csv  Ward A,Sam,2027-09-06,2027-11-12,5 / Ward B,Pat,2027-09-06,2027-11-12,5
    published.csv    Ann,Ward A,2027-11-08,2027-11-12

- The program itself plans that week if Ward A at first has no other place.
- Right: by today's rules Ann is not ready, because Children waits for the kept week. The reason should point to that week, since she's ready once its row is taken out.
- Seen: `calendars` says "no place is free in the weeks that are left", though Ward B is empty throughout. `requests` says "too few free weeks are left before the exam", though eight of her ten are free.

### For the owner to decide
These follow README.md or NOTES.md, but could hurt someone. Each was tried, and the numbers go on from the list above.

6. **If the sites agree late, granted.csv credits weeks that nobody worked.** Ann needs 150 hours at a ward with no places, and granted.csv has her there in weeks 1-4. The ward agrees from week 3, so `replan_from` is week 3, and granted.csv is moved in as README.md says. Under either name, she's shown as **ready**, with 75 hours earned in weeks when the ward had no supervisor. There's no warning.
7. **Publishing a plan can put its short students beyond any request.** They get left-over weeks of a prerequisite late in the term, and once those are kept, what needs it can't come sooner. In one class of 200, the request made 198 ready. After publishing, with nothing else changed, it made 141 ready.
8. **Past long commutes don't count toward fair shares.** Ann and Bo each need two blocks of four weeks, and Near and Far have one place each. Only the first block is published, with Bo at Far. With `replan_from` at week 5, Bo gets Far again, for eight long weeks to Ann's none. With it blank, they change over.
9. **The term's last week can never count as past.** Ann needs 75 hours, works both weeks of a two-week term but for the last Wednesday, and makes up 7.5 hours in the lab that Saturday. She has her 75, but is NOT READY by 30, and `blocks` leaves that week out. `replan_from` on the next Monday is refused, though the exam is that Thursday.
10. **A request can ask for a place when the student could take an empty one in the same week,** at another site in reach with the same hours. That was so in 51 of 600 drawn classes, for up to 8 student-weeks.
