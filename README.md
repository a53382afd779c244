# Who Pays for Retakes

An animation studio's HTTP service, on Postgres. It matches outside vendors' shot deliveries to their bids, and decides which rounds of changes are included, free or chargeable.
