# Repairs Before Closing Day

An HTTP service on Postgres that follows a home inspection's repair requests to closing day.
