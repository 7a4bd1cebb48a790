// The turns on which a win may come.

// Turns count from 1, and both ends are included.
pub data Stretch { earliest: Size, latest: Size }
