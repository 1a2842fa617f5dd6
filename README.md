# composition

Shares of a whole, with their own addition, scaling and distance based on ratios, so that averages
and trends never leave the range of valid shares.
