# Banknote wear and replacement

An HTTP service on Postgres that follows banknotes out to banks and back to the shredder.
