# rotations

Plans two years of clinical placements for a class of nursing students. SPEC.md has the brief.
