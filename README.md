# Dental mill tool changer

A simulated overnight milling machine, which takes its jobs over TCP. SPEC.md describes it.
