# Burn-in failure review queues

An HTTP service that logs a burn-in lab's slot readings in Postgres, and routes each failing slot to
one queue of reviewers by saved rules.
