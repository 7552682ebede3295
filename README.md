# Release Notes That Follow

An HTTP service, on Postgres, that keeps each release note attached to the right browser version.
