# What the Islanders Know

A deduction game for three to six players, served over TCP. See SPEC.md.
