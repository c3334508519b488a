# Rights Subscription Portal

An HTTP service on Postgres, where shareholders exercise, sell or lapse their rights before a deadline.
