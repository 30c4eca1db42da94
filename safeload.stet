// Directs a series of load trials, to find how much traffic a service can sustain.
