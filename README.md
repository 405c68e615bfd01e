# Tram component swaps

An HTTP service on Postgres that follows numbered parts from tram to tram, totals their mileage, and
blocks the release of trams that carry expired parts.
