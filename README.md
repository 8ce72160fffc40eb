# Tomorrow's Load

A power station league, as an HTTP service. SPEC.md is the brief.
