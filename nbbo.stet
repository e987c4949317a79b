// Builds the best bid and offer for an instrument from the quotes of several venues.
