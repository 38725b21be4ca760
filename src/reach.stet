// How far the window lets bytes move.
import ./update { Window }

// The shifts that some number of passes can add up to. Bytes that move later are read from behind
// where they're written, and bytes that move earlier from ahead.
pub data Reach { behind: Size, ahead: Size }

pub fn Reach.of(window: Window, pass_count: Size) -> Reach {
  Reach { behind: pass_count * (window / 2), ahead: pass_count * ((window - 1) / 2) }
}

pub fn Reach.has(self, shift: Int) -> Bool { -@behind <= shift <= @ahead }
