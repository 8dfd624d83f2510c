# The Kite Catching Tree

Prune one tree over sixty years to snag passing kites.
