# Platform Display Page Planner

An HTTP service that gives each railway display a timed cycle of pages. SPEC.md is the brief.
