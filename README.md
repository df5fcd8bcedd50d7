# Dataflow Tide Machine

A simulated tagged-token processor, as a Stet package. SPEC.md says what it's for.
