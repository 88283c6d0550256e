// Puts the whole picture together, from the back to the front.
import browser
import ../rules/game { Game }
import ./camera { Camera }
import ./cups
import ./loupe
import ./notes
import ./paint { Pen, fit, layer }
import ./potter
import ./stream
import ./studio
import ./table
import ./teapot

pub fn draw(pen: Pen, game: Game, seconds: F64) {
  pixels = fit(pen)
  if pixels.x == 0.0 or pixels.y == 0.0 { return }

  shot = camera.close_up(game.round, pixels)
  layer(pen, () => {
    pen.scale(shot.zoom, shot.zoom)
    pen.translate(-shot.corner.x, -shot.corner.y)
    studio.draw(pen, shot)
    table.draw(pen, shot)
    draw_pour(pen, game, seconds)
  })

  draw_notes(pen, shot, game)
  loupe.draw(pen, shot, game)
}

fn draw_pour(pen: Pen, game: Game, seconds: F64) {
  (pot, tea) = (game.round.pot, game.round.tea)
  for stain in tea.cloth.stains { table.draw_stain(pen, stain) }
  for cup in tea.cups {
    cups.draw_steam(pen, cup, seconds)
    cups.draw_inside(pen, cup)
  }

  if game.forecast() is some(drops) { cups.draw_forecast(pen, game.round.cup(), drops) }
  potter.draw_arm(pen, pot)
  teapot.draw_pouring(pen, pot, game.glaze(), tea.in_pot)
  potter.draw_hand(pen, pot)
  stream.draw(pen, pot, tea.air)
  for cup in tea.cups { cups.draw_front(pen, cup) }
}

fn draw_notes(pen: Pen, shot: Camera, game: Game) {
  if game.round.stage is :admiring(_) | :moving(_) {
    notes.draw_verdict(pen, shot, game.round.cup())
  }
}
