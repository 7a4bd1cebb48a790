// Deals bingo-style cards over any items, and plans calling orders that have one first winner.

pub module

import ./game/card
import ./game/deck
import ./game/grid

pub type Grid = grid.Grid
pub type GridError = grid.GridError
pub type Pattern = grid.Pattern
pub type Place = grid.Place

pub type Card<Item> = card.Card<Item>
pub type Deck<Item: Key + Copy + Owned> = deck.Deck<Item>
pub type SetupError = deck.SetupError
pub type CardError = deck.CardError
pub type NoSuchCard = deck.NoSuchCard
