# epaper

A refresh planner for electronic paper. SPEC.md says what it's for.
