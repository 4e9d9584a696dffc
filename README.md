# moveaudit
A Stet package that audits the moves of a local search or a sampler. SPEC.md describes it.
