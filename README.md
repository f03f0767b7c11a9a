# Spring Thaw Limits

An HTTP service on Postgres that declares thaw load restrictions and reissues overweight permits.
SPEC.md describes it, and NOTES.md lists its rules.
