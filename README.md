# fairqueue

A scheduler core that shares one simulated processor by weight. SPEC.md describes it.
