// The icons for exits and moves.
import icons
import ../../share/roundabout { Exit, Move }

pub table exit_icon(exit: Exit) -> icons.Drawing {
  :beach   => icons.tree_palm
  :harbor  => icons.anchor
  :airport => icons.plane
  :stadium => icons.volleyball
  :castle  => icons.castle
  :forest  => icons.trees
  :zoo     => icons.paw_print
  :funfair => icons.ferris_wheel
}

// The island is on a driver's left.
pub table move_icon(move: Move) -> icons.Drawing {
  :move_in  => icons.arrow_big_left
  :stay     => icons.arrow_big_up
  :move_out => icons.arrow_big_right
}
