# copycheck

A Stet package that verifies a migration or a replica without reading both stores in full.
