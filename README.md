# Scrap Sorted Into Grades

An HTTP service on Postgres that follows a yard's mixed scrap through sorting. SPEC.md describes it.
