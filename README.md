# Print job page quotas

An HTTP service on Postgres that holds print jobs against each user's page quota.
