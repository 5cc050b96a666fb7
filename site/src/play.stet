// The game in hand.
import ./board { Board }
import ./setter { Level, set_puzzle }

pub var level = Level.ramble
pub var board = Board(set_puzzle(:ramble, 1).dots)
