# waiting

Random waiting times, made of stages that each end at a constant rate. SPEC.md says what the package is for.
