# Plant Substitution Approvals

An HTTP service on Postgres, where landscape designers approve contractors' plant substitutions.
SPEC.md describes it, and NOTES.md has the rules that it keeps.
