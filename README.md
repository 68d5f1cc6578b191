# Reseller Deal Claims

An HTTP service on Postgres that checks resellers' claims on sales prospects against customers' corporate family trees.
