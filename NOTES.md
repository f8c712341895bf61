# Notes

## Open questions
- **What is fair when a ward can't take everyone?** The spec doesn't say. Students take turns, so a shortage is spread over the class. Giving the last places to whoever is nearly ready would make more students ready, and leave the others further behind.
- **What is makeup time?** It's taken to be a short block that tops up missing hours. No weeks are held back for absences that haven't happened yet.

## Rules that must always hold
1. No site has more students in any week than its supervisors can take.
2. A student's prerequisites are finished before the placement that needs them starts.
3. A student is shown as ready only when earned and planned hours reach the requirement in every specialty separately.
4. Nobody is sent to two places in one week, or anywhere during a break, an absence or after the exam.
5. Nobody is sent further than their travel limit.
6. The college asks for just the extra places that it would fill, and they count for nothing until they're granted.
