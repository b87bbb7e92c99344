# Trace sampling budget

A UDP server that tells each service what share of its requests to record. See SPEC.md.
