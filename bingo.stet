// Deals bingo-style cards over any items, and plans calling orders that have one first winner.

pub module

import ./game/grid

pub type Grid = grid.Grid
pub type GridError = grid.GridError
pub type Pattern = grid.Pattern
pub type Place = grid.Place
