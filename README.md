# callchain
A kernel for calls between objects in simulated processes. SPEC.md says what it will do.
