# Write Conflict Certifier
A TCP server that gives the transactions of several writable database replicas one order. SPEC.md says what it's for.
