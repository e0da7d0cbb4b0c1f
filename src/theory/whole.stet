// A whole number of any size, for claims that range over more than an Int holds.
pub spec data Whole { value: Int }
