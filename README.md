# Budget totals that spread

A TCP server where finance staff edit a budget at any level. SPEC.md describes it.
