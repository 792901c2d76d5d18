# Unwinding an account takeover

A bank's security service that records which credentials authorized each new one, so that staff can
remove everything that an intruder added. SPEC.md has the brief, and NOTES.md has the rules.
