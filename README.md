# outrun

Multiplies integer matrices on simulated workers, without waiting for the slowest. See SPEC.md.
