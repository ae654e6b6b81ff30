# Fertilizer Before Planting

An HTTP service on Postgres that divides late, partial fertilizer lots among a district's cooperatives.
