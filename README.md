# slim-dump

Cuts a streaming database dump down to a sample of customers and their dependent rows. See SPEC.md.
