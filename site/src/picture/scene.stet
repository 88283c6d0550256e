// Puts the whole picture together, from the back to the front.
import browser
import ../rules/round { Round }
import ../rules/session { Session }
import ./camera { Camera }
import ./cups
import ./loupe
import ./notes
import ./paint { Pen, fit, gently, layer }
import ./potter
import ./rack
import ./stream
import ./studio
import ./table
import ./teapot

// `pull_back` goes from 0, for a close view of the pour, to 1, when the potter has taken the pot
// away and the whole cloth shows.
pub fn draw(pen: Pen, session: Session, pull_back: F64, seconds: F64) {
  // The picture and the magnifier both show the pot that's pouring, and its tea.
  claim before teapot.draw_pouring(_, pot, _, drops) {
    identical(pot, session.round().pot) and drops == session.round().tea.in_pot
  }

  claim before stream.draw(_, pot, air) {
    identical(pot, session.round().pot) and identical(air, session.round().tea.air)
  }

  // Unless the canvas has no size, it shows the cloth, the air and the cups.
  claim fit called
  claim after fit(_) returned size {
    if size.x != 0.0 and size.y != 0.0 {
      draw_table(session: session) called and draw_poured_tea(round: session.round()) called
    }
  }

  pixels = fit(pen)
  if pixels.x == 0.0 or pixels.y == 0.0 { return }

  (round, away) = (session.round(), gently(pull_back))
  shot = camera.close_up(round, pixels).toward(camera.overview(round, pixels), away)
  layer(pen, () => {
    pen.scale(shot.zoom, shot.zoom)
    pen.translate(-shot.corner.x, -shot.corner.y)
    studio.draw(pen, shot)
    layer(pen, () => {
      pen.global_alpha = away
      if away > 0.0 { rack.draw(pen, session.game) }
    })

    draw_table(pen, shot, session, seconds)
    if away < 1.0 { draw_pot(pen, session, away * away * shot.size().y) }
    draw_poured_tea(pen, round)
  })

  notes.draw(pen, shot, round)
  if away == 0.0 { loupe.draw(pen, shot, session) }
  if away == 1.0 { rack.draw_points(pen, shot, session.game) }
}

fn draw_table(pen: Pen, shot: Camera, session: Session, seconds: F64) {
  claim every stain in session.round().tea.cloth.stains { table.draw_stain(stain: stain) called }

  table.draw(pen, shot)
  for stain in session.round().tea.cloth.stains { table.draw_stain(pen, stain) }
  for cup in session.round().tea.cups {
    cups.draw_steam(pen, cup, seconds)
    cups.draw_inside(pen, cup)
  }

  if session.forecast() is some(drops) { cups.draw_forecast(pen, session.round().cup(), drops) }
}

fn draw_poured_tea(pen: Pen, round: Round) {
  claim stream.draw(air: round.tea.air) called
  claim every cup in round.tea.cups { cups.draw_front(cup: cup) called }

  stream.draw(pen, round.pot, round.tea.air)
  for cup in round.tea.cups { cups.draw_front(pen, cup) }
}

fn draw_pot(pen: Pen, session: Session, lift: F64) {
  claim before teapot.trace_spout(_, shape) { identical(shape, session.round().pot.outline) }

  pot = session.round().pot
  layer(pen, () => {
    pen.translate(0, -lift)
    potter.draw_arm(pen, pot)
    teapot.draw_pouring(pen, pot, session.glaze(), session.round().tea.in_pot)
    potter.draw_hand(pen, pot)
  })
}
