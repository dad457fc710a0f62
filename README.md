# Studio Asset Reference Keeper
A TCP server that tracks which of a studio's frames and set scans are still in use.
