# fairmap
A map with one weight budget that many owners share. SPEC.md describes it.
