// The panels that cover the canvas. Each is registered as it appears, so that it can be measured.
import browser
import shading { Vec2, vec2 }
import ../life/layout { Area }
import ./camera { Panels }

var header: HTMLElement? = none
var toolbar: HTMLElement? = none
var footer: HTMLElement? = none
var card: HTMLElement? = none

pub fn set_header(element: HTMLElement) { @header = element }

pub fn set_toolbar(element: HTMLElement) { @toolbar = element }

pub fn set_footer(element: HTMLElement) { @footer = element }

pub fn set_card(element: HTMLElement) { @card = element }

pub fn measure(window: Vec2) -> Panels {
  Panels {
    header: area_of(@header)?.to.y else 0,
    toolbar: window.y - (area_of(@toolbar)?.from.y else window.y),
    footer: window.y - (area_of(@footer)?.from.y else window.y),
    card: area_of(@card),
  }
}

fn area_of(element: HTMLElement?) -> Area? {
  panel = try element
  if not panel.is_connected { return none }

  box = panel.get_bounding_client_rect()
  Area { from: vec2(F32(box.left), F32(box.top)), to: vec2(F32(box.right), F32(box.bottom)) }
}
