// Shares of a whole, with an arithmetic of their own that's based on ratios.

pub module
