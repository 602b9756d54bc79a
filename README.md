# Spare Parts Swap Floor
A TCP server where mechanics call out the parts that they have and need. SPEC.md describes it.
