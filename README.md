# Shared Formation Book

An HTTP service on Postgres in which dance teams keep their formations. SPEC.md says what it's for.
