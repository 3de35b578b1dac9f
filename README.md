# Anywhere but the Briars

A bluffing game for rabbits, played over TCP with a plain line-by-line client.
