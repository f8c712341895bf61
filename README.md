# rotations

Plans up to two years of clinical placements for a class of nursing students. It gives everyone a sequence of blocks, scarcest specialties first, fits makeup time into the gaps, and shares out long commutes. It prints student calendars, site rosters and the extra places that the college should ask for.

## Running it
Build it with `stet build`, which writes tmp/main. The folder example/ has a class of twelve.

    tmp/main summary example                         # who is ready, and what is scarce
    tmp/main calendars example --student "Grace Kim" # leave out --student for everyone
    tmp/main rosters example --site "General ICU"    # leave out --site for every site
    tmp/main requests example                        # the extra places to ask for
    tmp/main report example                          # all four
    tmp/main blocks example                          # every block, as CSV

The same files always give the same plan. A class of 200 takes a few seconds, and one of 1,000 up to a minute. The exit code is 0 if a plan was printed, even if some students aren't ready, 1 for a mistake in the files, 2 for one in the command, and 3 if output was lost.

## The files
A folder holds these CSV files, in UTF-8. Dates are written 2027-09-06, hours may have two decimals, and travel times are minutes one way. Other columns are ignored.

| File | Columns | Notes |
|-|-|-|
| college.csv | start, exam, long_commute_minutes | One row. A commute is long if it takes more than this. |
| specialties.csv | specialty, hours, block_weeks, prerequisites | `block_weeks` is a placement's usual length. Put `;` between prerequisites. |
| sites.csv | site, specialty, hours_per_week | A site teaches one specialty, so list each ward of a hospital. |
| supervisors.csv | site, supervisor, from, to, students | A site's places in a week are the sum of its supervisors' `students`. |
| students.csv | student, home, travel_limit_minutes | |
| travel.csv | home, and a column for each site | A home may be a district or one address. Leave a cell blank if there's no route. |
| earned.csv | student, specialty, hours | Optional. Hours earned before the start. |
| breaks.csv | from, to | Optional. Nobody is placed then. |
| absences.csv | student, from, to | Optional. |
| booked.csv | student, site, from, to | Optional. Agreed blocks, which the plan keeps. |

Any change to the files can move any block that isn't booked. To fix a plan, save what `blocks` prints, and then move that file into the folder as booked.csv. Later, update earned.csv and move the start on, and missed hours are fitted around the booked blocks. If they were hours of a prerequisite, first remove that student's bookings that depend on it.

To use extra places, save the plan that needs them **before** you change any file:

    tmp/main blocks example --if-granted > granted.csv

When the sites agree, add the places to supervisors.csv, and move granted.csv into the folder as booked.csv.

## What's proved, and what's tested
Every plan, including the one that goes with a request, is **checked on every run** before it's printed, and the program stops if the check fails. The check is **proved** to accept a plan exactly when:
- No site has more students in any week than it has places.
- A prerequisite's hours are met, and all its blocks are over, before a block that needs it starts.
- Nobody is in two places at once, beyond their travel limit, or placed in a week that they're away or that's outside the term.
- Every booked block is kept.

It's also **proved** that:
- The word "ready" is chosen for a student exactly when earned and planned hours reach the requirement in every specialty separately.
- The places worked out for a site under a request hold everyone in the plan that goes with it, and one is added only where a student would fill it.

These are **only tested**: that the search always finds a plan and a request that pass the check, however many students can't finish; reading the files, which includes turning dates into weeks, adding up supervisors and following chains of prerequisites; laying out the reports; the order of specialties; and the fair sharing of wards and commutes.

The search doesn't always find the best plan, so it may ask for places that a perfect plan would do without. One test has 1,000 students and not a single place to spare. There it makes over 99% of them ready, and asks for about 0.1% more places.
