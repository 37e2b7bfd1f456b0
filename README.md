# Some Files From the Set

A TCP server that delivers chosen files from a collection that's checked in fixed pieces.
