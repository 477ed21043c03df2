# Batch queue with backfill

An HTTP batch queue that holds machines for the oldest blocked job, and lets later jobs use the gaps
when they won't delay it.
