// Puts the whole picture together, from the back to the front.
import browser
import ../rules/game { Game }
import ./camera
import ./cups
import ./paint { Pen, fit }
import ./potter
import ./stream
import ./studio
import ./table
import ./teapot

pub fn draw(pen: Pen, game: Game) {
  pixels = fit(pen)
  if pixels.x == 0.0 or pixels.y == 0.0 { return }

  shot = camera.close_up(game.round, pixels)
  pen.scale(shot.zoom, shot.zoom)
  pen.translate(-shot.corner.x, -shot.corner.y)
  studio.draw(pen, shot)
  table.draw(pen, shot)
  (pot, tea) = (game.round.pot, game.round.tea)
  for stain in tea.cloth.stains { table.draw_stain(pen, stain) }
  for cup in tea.cups { cups.draw_inside(pen, cup) }
  potter.draw_arm(pen, pot)
  teapot.draw_pouring(pen, pot, game.glaze(), tea.in_pot)
  potter.draw_hand(pen, pot)
  stream.draw(pen, pot, tea.air)
  for cup in tea.cups { cups.draw_front(pen, cup) }
}
