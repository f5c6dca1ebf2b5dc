// A site is a place where a shortcut can start: a rule, and the side of it that has the chain or
// the tree. The left side is 0.
import ./board { Board }

pub type Site { pub readonly number: u32 }

pub fn Site.new(rule: u32, side: Size) -> Site { Site { number: 2 * rule + u32(side) } }

pub fn Site.rule(self) -> u32 { @number / 2 }

// Every site's number is below this.
pub fn site_count(board: Board) -> Size { 2 * board.rules.size }
