# Crescent Witness Interview

An HTTP service that takes moon sighting testimony without leading the witness, and sets each
account beside the expected sky for a committee to weigh.
