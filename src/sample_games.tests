// Games for the tests that play without a server.
import ./game { Game, Season }
import ./railway/line

pub const players: List<Text> = ["ann", "bo", "cy", "di", "ed", "flo"]

// Its first night is 24 hours after the epoch.
pub fn season() -> Season { Season.new(30, 0, Moment.epoch()) }

pub fn anns_game() -> Game {
  Game.new("Hills", line.the_hills, season(), 0, "ann", "Ann & Co")
}
