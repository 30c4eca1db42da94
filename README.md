# safeload

A library, called from Go, that directs load trials to find how much traffic a service can sustain.
