// A magnified view of the lip, where the stream either clings or breaks away.
import browser
import ../rules/pot { Pot }
import ../rules/session { Session }
import ../rules/vector { Vector }
import ./camera { Camera }
import ./paint { Pen, fill, label, layer, oval, stroke }
import ./stream
import ./teapot

// How much of the scene the glass takes in, from its middle to its edge.
const field = 44.0

pub fn draw(pen: Pen, shot: Camera, session: Session) {
  claim before teapot.trace_spout(_, shape) { identical(shape, session.round().pot.outline) }

  (pot, tea) = (session.round().pot, session.round().tea)
  radius = (shot.zoom * 84.0).clamp(44.0, 110.0)
  beside_spout = shot.to_pixels(Vector(pot.x + 290.0, 0.0)).x
  center = Vector(min(beside_spout, shot.pixels.x - radius * 1.2), radius * 1.2)
  focus = pot.place(pot.outline.tip()) + Vector(-2.0, 12.0)
  layer(pen, () => {
    oval(pen, center, radius, radius)
    fill(pen, "#122224")
    pen.clip()
    pen.translate(center.x, center.y)
    pen.scale(radius / field, radius / field)
    pen.translate(-focus.x, -focus.y)
    teapot.draw_pouring(pen, pot, session.glaze(), tea.in_pot)
    stream.draw(pen, pot, tea.air)
  })

  (caption, color) = state_of(pot)
  oval(pen, center, radius, radius)
  stroke(pen, 4.0, color)
  label(pen, caption, center + Vector(0.0, radius), color)
}

fn state_of(pot: Pot) -> (Text, Text) {
  if pot.head == 0.0 { return ("The lip", "#d9cdb2") }
  if pot.cling_percent() == 0 { return ("Running clear", "#8fc9ad") }
  ("{pot.cling_percent()}% clinging", "#f2837a")
}
