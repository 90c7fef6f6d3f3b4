// What someone who has gone from a trip may still read of it.
