# lowfat
A heap in which any offset reveals its block's start and length by arithmetic. SPEC.md describes it, and NOTES.md lists its rules.
