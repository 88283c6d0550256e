// Puts the whole picture together, from the back to the front.
import browser
import ../rules/game { Game }
import ./camera
import ./cups
import ./paint { Pen, fit }
import ./studio
import ./table

pub fn draw(pen: Pen, game: Game) {
  pixels = fit(pen)
  if pixels.x == 0.0 or pixels.y == 0.0 { return }

  shot = camera.close_up(game.round, pixels)
  pen.scale(shot.zoom, shot.zoom)
  pen.translate(-shot.corner.x, -shot.corner.y)
  studio.draw(pen, shot)
  table.draw(pen, shot)
  for cup in game.round.tea.cups { cups.draw_inside(pen, cup) }
  for cup in game.round.tea.cups { cups.draw_front(pen, cup) }
}
