# Mission paper author lists

An HTTP service on Postgres that keeps the credits of a science team's papers. SPEC.md describes it.
